const secret: Secret = List.filled(16, u8(7))
const start = Moment.from_seconds(1_800_000_000)

// Her first check is due at `start`, and the others follow a minute apart.
fn new_climber() -> Climber { Climber(secret, 1m, start) }

test "each step comes exactly at its deadline, and only once" {
  var ann = new_climber()
  for (wait, stage) in [(30s, Stage.overdue), (90s, Stage.warning), (150s, Stage.emergency)] {
    expect ann.escalate(start + wait - 1us) == []
    expect ann.escalate(start + wait) == [stage]
    expect ann.escalate(start + wait) == []
  }

  expect ann.escalate(start + 8760h) == [] and ann.stage is :emergency
}

test "no step is skipped when several deadlines have passed" {
  var ann = new_climber()
  expect ann.escalate(start + 1h) == [:overdue, :warning, :emergency]
}

test "an earlier time doesn't undo a step" {
  var ann = new_climber()
  _ = ann.escalate(start + 100s)
  expect ann.escalate(start - 1h) == [] and ann.stage is :warning
}

fn nonce(number: Int) -> Nonce { concat([u64(number).be_bytes(), [u8(0); 8]]) }

fn answer(number: Int) -> Packet { packet.signed(:answer, nonce(number), "ann", secret) }

fn challenged_climber() -> Climber {
  var ann = new_climber()
  ann.issue_challenge(nonce(1), start)
  ann
}

test "an answer counts once, and gains the same time however late it comes" {
  var ann = challenged_climber()
  now = start + each(0s, 29s, 1m - 1us)
  expect ann.check_in_or_start_rest(answer(1), now)
    and not ann.check_in_or_start_rest(answer(1), now)
  expect ann.deadline(:emergency) == start + 210s
  expect not ann.needs_challenge(start + 1m - 1us) and ann.needs_challenge(start + 1m)
}

test "an answer is stale once its interval is over, even before the next challenge" {
  var ann = challenged_climber()
  expect not ann.check_in_or_start_rest(answer(1), start + 1m)
  ann.issue_challenge(nonce(2), start + 1m)
  expect not ann.check_in_or_start_rest(answer(1), start + 1m)
  expect ann.deadline(:emergency) == start + 150s
}

test "a wrong call doesn't count, and doesn't use up the challenge" {
  var ann = challenged_climber()
  wrong = each(
    answer(2),
    packet.signed(:answer, nonce(1), "ann", List.filled(16, u8(8))),
    packet.signed(:hello, nonce(1), "ann", secret),
    packet.signed(:challenge, nonce(1), "ann", secret),
    Packet { ..packet.signed(:challenge, nonce(1), "ann", secret), kind: :answer },
    Packet { ..answer(2), nonce: nonce(1) },
  )
  expect not ann.check_in_or_start_rest(wrong, start) and ann == challenged_climber()
  expect ann.check_in_or_start_rest(answer(1), start)
}

type Seconds = u8 where it <= 70
type Step = pass(Seconds) | answer_latest | replay(u8)

// The model keeps every check that there has been, and counts the missed ones from the last.
data Check { at: Moment, is_answered: Bool = false }

test "a climber's stage is the number of replies missed since the last answer" (steps: List<Step>) {
  var ann = challenged_climber(), now = start, checks: List<Check> = [Check { at: start }]
  for step in steps {
    latest = checks.size
    match step {
      :pass(seconds) => for _ in 0..seconds {
        now += 1s
        if ann.needs_challenge(now) { ann.issue_challenge(nonce(checks.size + 1), now) }
        if (now - start) % 1m == 0s { checks.push(Check { at: now }) }
      }
      :answer_latest => {
        expect ann.check_in_or_start_rest(answer(latest), now) == not checks[latest - 1].is_answered
        checks[latest - 1].is_answered = true
      }
      :replay(number) => expect not ann.check_in_or_start_rest(answer(Int(number) % latest), now)
    }

    _ = ann.escalate(now)
    unanswered = checks[(checks.find_last_where(check => check.is_answered) else -1) + 1..]
    expect ann.stage.missed_replies == min(3, unanswered.count(check => now >= check.at + 30s))
  }
}

fn request(number: Int, seconds: u32) -> Packet {
  packet.signed(:request(seconds), nonce(number), "ann", secret)
}

test "a grant is the smaller of the request and the allowance, if that's over the interval" {
  (wanted, allowance, granted) = each(
    (61, 600, 61),
    (600, 61, 61),
    (4_294_967_295, 86_400, 86_400),
    (60, 600, 0),
    (600, 60, 0),
    (0, 600, 0),
    (600, 0, 0),
  )
  var ann = challenged_climber()
  ann.allow(u32(allowance))
  expect ann.check_in_or_start_rest(request(1, u32(wanted)), start + each(0s, 1m - 1us))
  expect ann.grant?.seconds == u32(granted) and (ann.stage is :resting) == (granted > 0)
  expect ann.due == start + 1s * max(granted, 60)
}

fn resting_climber() -> Climber {
  var ann = challenged_climber()
  ann.allow(600)
  expect ann.check_in_or_start_rest(request(1, 600), start)
  ann
}

test "a rest ends exactly on time, and so does each step after it" {
  var ann = resting_climber()
  end = start + 10m
  expect ann.escalate(end - 1us) == [] and ann.stage is :resting
  expect not ann.needs_challenge(end - 1us)
  expect ann.escalate(end) == [] and ann.stage is :ok and ann.needs_challenge(end)
  for (wait, stage) in [(30s, Stage.overdue), (90s, Stage.warning), (150s, Stage.emergency)] {
    expect ann.escalate(end + wait - 1us) == [] and ann.escalate(end + wait) == [stage]
  }
}

test "a rest that has run out can't be ended, even before that's been noticed" {
  var ann = resting_climber()
  expect not ann.bring_check_forward(start + each(10m, 11m)) and ann == resting_climber()
  expect ann.bring_check_forward(start + 10m - 1us) and ann.due == start + 10m - 1us
}

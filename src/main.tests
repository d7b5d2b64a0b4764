// The whole server against a plain model, which follows README.md and shares no code with it.
import server/scenarios { wait }
import ./packet { Kind, Nonce }
import ./scenes {
  ask, call, connect_coordinators, events_in, hello, news, restart_after, secret, signed,
  with_server,
}

with scenarios

type Who = ann | bo

// A device gets its nonce in one action and uses it in another, so its call may be fresh, stale or
// a replay by then.
type Action =
  | register(Who)
  | remove(Who)
  | allow(Who, Pauses)
  | wake(Who)
  | check(Who)
  | prepare(Who)
  | deliver(Who)
  | request(Who, Pauses)
  | end_rest(Who)
  | replay_earlier(Who)  // A request and a wake, with the nonce before the latest.
  | pass(Pauses)
  | crash

type Pauses = u8 where 1 <= it <= 5
type Actions = List<Action> where it.size <= 16

// The model's time, in seconds, moves only in pauses. Every deadline then falls 20 seconds from the
// nearest action, and an action takes under a second, so all of them together can't cross one.
const interval = 120
const pause = 40
const stages = ["ok", "overdue", "warning", "emergency"]

data Expected {
  due: Int,
  issued: Int? = none,
  missed: Int = 0,
  has_answer: Bool = false,
  was_found_waiting: Bool = false,  // Whether a `check` came while this challenge was waiting.
  allowance: Int = 0,
  is_resting: Bool = false,
  granted: Int? = none,
}

fn Expected.stage(self) -> Str {
  if @is_resting { "resting" } else { stages[@missed] }
}

data Model { now: Int = 0, climbers: Map<Who, Expected> = Map(), news: List<Text> = [] }

fn Model.catch_up(edit self) {
  for who, edit climber in @climbers {
    if @now >= climber.due {
      if climber.is_resting { @news.push("{who.name} rest_over") }
      climber.is_resting = false
      climber.granted = none
    }

    while climber.missed < 3 and @now >= climber.due + interval / 2 + interval * climber.missed {
      climber.missed += 1
      @news.push("{who.name} {stages[climber.missed]}")
    }

    next_check = climber.issued.map(issued => issued + interval) else climber.due
    if @now >= next_check {
      climber.issued = @now
      climber.has_answer = false
      climber.was_found_waiting = false
    }
  }
}

// A plain answer wants no rest, and gets no grant.
fn Model.answer(edit self, who: Who, wanted: Int?) {
  edit climber = @climbers.get(who) else return
  if not climber.has_answer { return }
  if climber.missed > 0 { @news.push("{who.name} recovered") }

  seconds = if climber.was_found_waiting { 0 } else { min(wanted else 0, climber.allowance) }
  is_resting = seconds > interval
  if is_resting { @news.push("{who.name} resting") }
  climber = Expected {
    due: (climber.issued else panic("it was answered")) + max(seconds, interval),
    allowance: climber.allowance,
    is_resting,
    granted: wanted.map(_ => if is_resting { seconds } else { 0 }),
  }
}

fn Model.apply(edit self, action: Action) {
  match action {
    :register(who) => if not @climbers.has(who) {
      @climbers[who] = Expected { due: @now }
      @news.push("{who.name} registered")
    }
    :remove(who) => if @climbers.swap_remove(who) is not none { @news.push("{who.name} removed") }
    :prepare(who) => if edit @climbers.get(who) is some(climber) {
      climber.has_answer = climber.issued is not none
    }
    :deliver(who) => @answer(who, none)
    :request(who, pauses) => @answer(who, pause * pauses)
    :allow(who, pauses) => if edit @climbers.get(who) is some(climber) {
      climber.allowance = pause * pauses
    }
    :wake(who) | :end_rest(who) => if edit @climbers.get(who) is some(climber) {
      if climber.is_resting { climber.due = @now }
    }
    :check(who) => if edit @climbers.get(who) is some(climber) {
      climber.due = min(climber.due, @now)
      climber.was_found_waiting = climber.issued is not none
    }
    :replay_earlier(_) => {}
    :pass(pauses) => for _ in 0..pauses {
      @now += pause
      @catch_up()
    }
    :crash => for who, edit climber in @climbers {
      climber = Expected { ..climber, issued: none, missed: 0, has_answer: false }
      if climber.is_resting { @news.push("{who.name} resting") }
    }
  }

  @catch_up()
}

// Two climbers' steps may be due together, and then either may come first.
fn by_climber(events: [Text]) -> List<Text> { events.sorted_by(event => event[0]) }

// Each call comes from a new address, so that a challenge that's sent again isn't taken for a
// reply.
fn check_against_model(actions: [Action]) {
  var model = Model {}, nonces = Map<Who, List<Nonce>>()
  _ = connect_coordinators()
  for at, action in actions {
    var heard = List<Text>()
    before = copy model.climbers
    model.apply(action)
    match action {
      :register(who) => expect ask("register {who.name} {interval} {secret}") == "ok\n"
      :remove(who) => _ = ask("remove {who.name}")
      :prepare(who) => {
        challenge = call("device-{at}", hello(who.name))
        expect (challenge is none) == (model.climbers.get(who)?.issued is none)
        if challenge is some(sent) { _ = nonces.get_or_insert(who, []).push_unique(sent.nonce) }
      }
      :deliver(who) => if nonces.get(who)?.last() is some(nonce) {
        expect call("device-{at}", signed(:answer, nonce, who.name)) is none
      }
      :request(who, pauses) => if nonces.get(who)?.last() is some(nonce) {
        reply = call("device-{at}", signed(:request(u32(pause * pauses)), nonce, who.name))
        granted = model.climbers.get(who)?.granted
        expect reply?.bytes()
          == granted.map(seconds => signed(:grant(u32(seconds)), nonce, who.name))
      }
      :end_rest(who) => if nonces.get(who)?.last() is some(nonce) {
        expect call("device-{at}", signed(:wake, nonce, who.name)) is none
      }
      :replay_earlier(who) => if nonces.get(who)?.last_items(2) is some([earlier, _]) {
        for kind in [Kind.request(200), Kind.wake] {
          expect call("device-{at}", signed(kind, earlier, who.name)) is none
        }
      }
      :allow(who, pauses) => expect ask("allow {who.name} {pause * pauses}")
        == if before.has(who) { "ok\n" } else { "error unknown_name\n" }
      :wake(who) => expect ask("wake {who.name}") == match before.get(who)?.is_resting {
        some(true) => "ok\n"
        some(false) => "error not_resting\n"
        none => "error unknown_name\n"
      }
      :check(who) => expect ask("check {who.name}")
        == if before.has(who) { "ok\n" } else { "error unknown_name\n" }
      :pass(pauses) => wait(1s * (pause * pauses))
      :crash => {
        _ = restart_after(:crash)
        heard = events_in(ask("history"))
      }
    }

    expect by_climber(heard + news("desk")) == by_climber(replace(edit model.news, []))
    listed = ask("status").lines().map(line => line.words().list().first_items(3).join(" "))
    expected = model.climbers.map((who, climber) => "climber {who.name} {climber.stage()}")
    expect listed == expected.sorted() + ["ok"]
  }
}

test "the server announces and lists just what the model does" (actions: Actions) {
  set_time_limit(120s)

  // Starting with an answer in hand lets a short list reach a replay.
  opening: List<Action> = [:register(:ann), :prepare(:ann)]
  with_server(() => check_against_model(opening + actions))
}

const second_rest: List<Action> = [
  :register(:ann),
  :allow(:ann, 5),
  :prepare(:ann),
  :request(:ann, 4),
  :end_rest(:ann),
  :prepare(:ann),
  :request(:ann, 5),
]

test "the server follows the model from the middle of a second rest" (actions: Actions) {
  set_time_limit(120s)
  with_server(() => check_against_model(second_rest + actions))
}

test "the server follows the model from a spot check that finds a check due" (actions: Actions) {
  set_time_limit(120s)
  opening: List<Action> = [:register(:ann), :allow(:ann, 5), :prepare(:ann), :check(:ann)]
  with_server(() => check_against_model(opening + actions + [:request(:ann, 5)]))
}

test "a long night: rests that run out, are repeated, are ended and meet a crash" {
  with_server(() => check_against_model([
    :register(:ann),
    :allow(:ann, 4),
    :pass(5),
    :prepare(:ann),
    :request(:ann, 5),
    :request(:ann, 1),
    :crash,
    :request(:ann, 5),
    :pass(2),
    :end_rest(:ann),
    :prepare(:ann),
    :request(:ann, 4),
    :replay_earlier(:ann),
    :pass(1),
    :wake(:ann),
    :request(:ann, 4),
    :prepare(:ann),
    :request(:ann, 3),
    :wake(:ann),
    :pass(5),
  ]))
}

test "a long day: replays, a recovery, a crash in an emergency and a name that's used again" {
  with_server(() => check_against_model([
    :register(:ann),
    :register(:bo),
    :prepare(:ann),
    :deliver(:ann),
    :pass(5),
    :deliver(:ann),
    :prepare(:bo),
    :deliver(:bo),
    :deliver(:bo),
    :pass(5),
    :pass(1),
    :prepare(:ann),
    :crash,
    :deliver(:ann),
    :prepare(:ann),
    :remove(:ann),
    :register(:ann),
    :deliver(:ann),
    :pass(2),
  ]))
}

test "an avalanche: spot checks that come early, twice, in an alarm and in a rest" {
  with_server(() => check_against_model([
    :register(:ann),
    :register(:bo),
    :allow(:bo, 5),
    :prepare(:ann),
    :deliver(:ann),
    :prepare(:bo),
    :request(:bo, 5),
    :pass(1),
    :check(:ann),
    :deliver(:ann),
    :prepare(:ann),
    :pass(1),
    :check(:ann),
    :deliver(:ann),
    :check(:bo),
    :request(:bo, 5),
    :crash,
    :pass(2),
    :check(:bo),
    :pass(5),
    :pass(1),
  ]))
}

test "the slowest actions, as many as are generated, stay in step with the model" {
  first_check: List<Action> = [:register(:ann), :pass(4)]
  opening = each(first_check, second_rest + [:pass(5), :pass(1)])
  with_server(() => check_against_model(opening + List.filled(16, Action.crash)))
}

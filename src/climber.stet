// One climber, and the rules for checking on them. Nothing here reads a clock or the network.
must not panic

import sha256
import ./packet { Nonce, Packet }
import ./terms { Allowance, Interval, Name, Secret }

pub table Stage | missed_replies: Int {
  ok            | 0
  resting       | 0
  overdue       | 1
  warning       | 2
  emergency     | 3
}

pub data Challenge { nonce: Nonce, issued: Moment, can_start_rest: Bool }

// What came of a request for a rest. With 0 seconds, it was a plain answer.
pub data Grant { nonce: Nonce, seconds: u32 }

pub type Climber {
  secret: Secret,
  pub readonly interval: Interval,
  pub readonly allowance: Allowance = 0,
  pub readonly due: Moment,  // When the first unanswered check falls due. Deadlines count from it.
  pub readonly stage: Stage = :ok,
  pub readonly challenge: Challenge? = none,  // The latest one, until it's answered.
  pub readonly grant: Grant? = none,  // There's one if the last counted answer was a request.
}
  // A rest lasts until `due`. It has no challenge, so no call can count during it.
  claim if @stage is :resting {
    @challenge is none and @grant is some(grant) and grant.seconds > 0
  }

  // No check starts early, so its challenge outlasts the half interval that there is to answer it.
  claim if @challenge is some(challenge) { challenge.issued >= @due }
  claim every method except [issue_challenge, rule_out_rest] {
    @challenge is none or @challenge == old @challenge
  }

pub fn Climber.new(take secret: Secret, interval: Interval, due: Moment) -> Climber {
  Climber { secret, interval, due }
}

pub fn Climber.has_terms(self, secret: Secret, interval: Interval) -> Bool {
  claim result == (@secret == secret and @interval == interval)

  // With `==`, the time that a refusal takes could show how much of a guess was right.
  sha256.constant_time_eq(@secret, secret) and @interval == interval
}

pub spec fn Climber.has_terms_of(self, other: Climber) -> Bool {
  @secret == other.secret and @interval == other.interval and @allowance == other.allowance
}

pub fn Climber.allow(edit self, allowance: Allowance) { @allowance = allowance }

pub spec fn Climber.with_allowance(self, allowance: Allowance) -> Climber {
  Climber { ..self, allowance }
}

pub spec fn Climber.differs_only_in_secret(self, other: Climber) -> Bool {
  other == Climber { ..self, secret: other.secret }
}

// What's saved of a climber. The stage follows from `due` and the grant. The challenge is left out,
// so that no answer from before a restart can count after it.
pub data Record {
  secret: Secret,
  interval: Interval,
  due: Moment,
  allowance: Allowance = 0,
  grant: Grant? = none,
}

pub fn Record.is_resting(self, now: Moment) -> Bool {
  claim result == (@grant is some(grant) and grant.seconds > 0 and now < @due)

  (@grant?.seconds else 0) > 0 and now < @due
}

pub fn Climber.record(self) -> Record {
  Record { secret: @secret, interval: @interval, due: @due, allowance: @allowance, grant: @grant }
}

pub fn Climber.restore(record: Record, now: Moment) -> Climber {
  Record { secret, interval, due, allowance, grant } = record
  stage = if record.is_resting(now) { Stage.resting } else { Stage.ok }
  Climber { secret, interval, due, allowance, grant, stage }
}

pub fn Climber.resting_until(self) -> Moment? {
  if @stage is :resting { @due } else { none }
}

// A rest that has run out is over, even while the stage is still `resting`.
pub fn Climber.is_resting(self, now: Moment) -> Bool { @stage is :resting and now < @due }

// ## Escalation

// Checks are an interval apart, and a reply is missed half an interval after its check fell due.
pub fn Climber.deadline(self, stage: Stage) -> Moment {
  claim if stage is :overdue { result == @due + @interval / 2 }
  claim if stage is :warning { result == @due + @interval * 3 / 2 }
  claim if stage is :emergency { result == @due + @interval * 5 / 2 }

  @due + (@interval * (stage.missed_replies - 1) + @interval / 2)
}

// Every step whose deadline has come has been taken, and no rest has run over.
pub spec fn Climber.is_up_to_date(self, now: Moment) -> Bool {
  (now < @due or @stage is not :resting)
    and (now < @deadline(:overdue) or @stage is :overdue | :warning | :emergency)
    and (now < @deadline(:warning) or @stage is :warning | :emergency)
    and (now < @deadline(:emergency) or @stage is :emergency)
}

// The climber as time alone leaves them at `now`: at the last stage whose deadline has come, unless
// they were already past it. A rest ends when the next check falls due.
pub spec fn Climber.as_of(self, now: Moment) -> Climber {
  reached = if now >= @deadline(:emergency) {
    Stage.emergency
  } else if now >= @deadline(:warning) {
    Stage.warning
  } else if now >= @deadline(:overdue) {
    Stage.overdue
  } else {
    Stage.ok
  }

  if reached.missed_replies > @stage.missed_replies or (@stage is :resting and now >= @due) {
    Climber { ..self, stage: reached }
  } else {
    self
  }
}

// Moves the climber to the stage that they've reached by `now`, and returns each step on the way.
pub fn Climber.escalate(edit self, now: Moment) -> List<Stage> {
  // No step is late, and none is early.
  claim @is_up_to_date(now)
  claim @stage == old @stage or now >= @deadline(@stage)

  // The steps are the stages after the old one, up to the new one, in order.
  claim result.size == @stage.missed_replies - old @stage.missed_replies
  claim every at, step in result { step.missed_replies == old @stage.missed_replies + 1 + at }
  claim self == Climber { ..old self, stage: @stage }
  claim self == (old self).as_of(now)

  if @stage is :resting and now >= @due { @stage = :ok }
  var steps = List<Stage>()
  for stage in Stage.all {
    if stage.missed_replies > @stage.missed_replies and now >= @deadline(stage) {
      @stage = stage
      steps.push(stage)
    }
  }

  steps
}

// ## Challenges

// A challenge lasts one interval, whether or not the next has been issued by then.
pub fn Climber.current_challenge(self, now: Moment) -> Challenge? {
  claim result is none or result == @challenge
  claim (result is not none) == (@challenge is some(latest) and now < latest.issued + @interval)

  challenge = try @challenge
  if now < challenge.issued + @interval { challenge } else { none }
}

pub fn Climber.needs_challenge(self, now: Moment) -> Bool {
  now >= @due and @stage is not :resting and @current_challenge(now) is none
}

pub spec fn Climber.has_new_challenge(self, now: Moment) -> Bool {
  @challenge is some(challenge) and challenge.issued == now and challenge.can_start_rest
}

// The nonce has to be unpredictable, and never used before.
pub fn Climber.issue_challenge(edit self, take nonce: Nonce, now: Moment) {
  proved require @needs_challenge(now)
  claim @challenge?.nonce == nonce

  @challenge = Challenge { nonce, issued: now, can_start_rest: true }
}

// What a tick at `now` makes of a climber. A challenge that's current is left alone, so that an
// answer on its way still counts. Otherwise there's a new one as soon as a check is due.
pub spec fn Climber.is_ticked(self, before: Climber, now: Moment) -> Bool {
  @record() == before.record()
    and @stage == before.as_of(now).stage
    and if before.current_challenge(now) is none and now >= before.due {
      @has_new_challenge(now)
    } else {
      @challenge == before.challenge
    }
}

pub fn Climber.challenge_packet(self, name: Name, challenge: Challenge) -> Packet {
  claim result.kind is :challenge and result.nonce == challenge.nonce and result.name == name
  claim @has_signed(result)

  packet.signed(:challenge, challenge.nonce, name, @secret)
}

pub fn Climber.grant_packet(self, name: Name, grant: Grant) -> Packet {
  claim result.kind == :grant(grant.seconds) and result.nonce == grant.nonce and result.name == name
  claim @has_signed(result)

  packet.signed(:grant(grant.seconds), grant.nonce, name, @secret)
}

// ## Answers and requests for a rest

pub fn Climber.has_signed(self, call: Packet) -> Bool { call.is_signed_with(@secret) }

pub spec fn Climber.is_answered_by(self, call: Packet, now: Moment) -> Bool {
  @challenge is some(challenge)
    and now < challenge.issued + @interval
    and call.kind is :answer | :request(_)
    and call.nonce == challenge.nonce
    and call.is_signed_with(@secret)
}

// The seconds of rest that a call gets if it counts, which for a plain answer is 0.
pub spec fn Climber.rest_for(self, call: Packet) -> u32 {
  :request(wanted) = call.kind else return 0
  if @challenge is some(challenge) and not challenge.can_start_rest { return 0 }
  if 1s * wanted <= @interval or 1s * @allowance <= @interval { return 0 }
  if wanted <= @allowance { wanted } else { @allowance }
}

// What a call that counts makes of a climber. None of it depends on when the call arrived.
pub spec fn Climber.has_answered(self, before: Climber, call: Packet) -> Bool {
  seconds = before.rest_for(call)
  @has_terms_of(before)
    and @challenge is none
    and before.challenge is some(challenge)
    and if seconds > 0 {
      @stage is :resting and @due == challenge.issued + 1s * seconds
    } else {
      @stage is :ok and @due == challenge.issued + @interval
    }
    and if call.kind is :request(_) {
      @grant == Grant { nonce: call.nonce, seconds }
    } else {
      @grant is none
    }
}

// What a request in answer to this challenge is granted. A plain answer has no grant.
fn Climber.grant_for(self, call: Packet, challenge: Challenge) -> Grant? {
  :request(wanted) = call.kind else return none
  seconds = min(wanted, @allowance)
  is_rest = challenge.can_start_rest and 1s * seconds > @interval
  Grant { nonce: call.nonce, seconds: if is_rest { seconds } else { 0 } }
}

// Takes an answer or a request as a sign of life, and starts the rest if a request is granted one.
// Returns false if the call doesn't count.
pub fn Climber.check_in_or_start_rest(edit self, call: Packet, now: Moment) -> Bool {
  // The correct answer to the current challenge counts, and any other call changes nothing.
  claim result == (old self).is_answered_by(call, now)
  claim if not result { self == old self }

  // It counts once: nothing at all counts after it, until there's a new challenge.
  claim if result {
    every later: Packet {
      every at: Moment { not @is_answered_by(later, at) }
    }
  }

  // Holding an answer back gains nothing, since the deadlines don't depend on when it arrives.
  claim if result { @has_answered(old self, call) }

  // A rest is never longer than the climber asked, or was allowed.
  claim if result and @stage is :resting {
    call.kind is :request(wanted)
      and old @challenge is some(challenge)
      and @due <= challenge.issued + 1s * wanted
      and @due <= challenge.issued + 1s * @allowance
  }

  // A climber who has just answered isn't missing.
  claim if result { @stage is :ok | :resting and now < @due }

  challenge = @current_challenge(now) else return false
  if call.kind is not :answer | :request(_) or call.nonce != challenge.nonce { return false }
  if not @has_signed(call) { return false }

  grant = @grant_for(call, challenge)
  rest_seconds = grant?.seconds else 0

  // An answer shows only that the climber was there at some time since the challenge was issued.
  // Counting from its arrival would let anyone who holds it back put off the emergency.
  @due = challenge.issued + if rest_seconds > 0 { 1s * rest_seconds } else { @interval }
  @stage = if rest_seconds > 0 { :resting } else { :ok }
  @challenge = none
  @grant = grant
  true
}

// ## Checks that come early

// Makes the next check due now, which ends any rest. Returns false if one is already due.
pub fn Climber.bring_check_forward(edit self, now: Moment) -> Bool {
  claim result == (now < old @due)

  // Ending a rest isn't a sign of life, so no other stage changes.
  claim self
    == if not result {
      old self
    } else if old @stage is :resting {
      Climber { ..old self, stage: :ok, due: now, grant: none }
    } else {
      Climber { ..old self, due: now, grant: none }
    }

  // Moving a check that's already due, as after a rest that has run out, would put off the steps.
  if now >= @due { return false }
  if @stage is :resting { @stage = :ok }
  @due = now
  @grant = none  // It only lasts until the next check is due.
  true
}

// The nonce is the one that began this rest, so a call from an earlier rest can't end it.
pub fn Climber.is_woken_by(self, call: Packet) -> Bool {
  claim result
    == (call.kind is :wake
      and @grant is some(grant)
      and grant.nonce == call.nonce
      and call.is_signed_with(@secret))

  call.kind is :wake and @grant?.nonce == call.nonce and @has_signed(call)
}

// What a spot check at `now` makes of a climber. A check is due, and has a challenge, which is
// new unless there was a current one. That one can no longer start a rest. They aren't resting, and
// no step is taken early.
pub spec fn Climber.is_spot_checked(self, before: Climber, now: Moment) -> Bool {
  @has_terms_of(before)
    and @due == min(before.due, now)
    and @grant == (if now < before.due { none } else { before.grant })
    and @stage
      == (if before.as_of(now).stage is :resting { Stage.ok } else { before.as_of(now).stage })
    and match before.current_challenge(now) {
      some(waiting) => @challenge == Challenge { ..waiting, can_start_rest: false }
      none => @has_new_challenge(now)
    }
}

// From now on, a request in answer to the waiting challenge is a plain answer.
pub fn Climber.rule_out_rest(edit self) {
  claim self == Climber { ..old self, challenge: @challenge }
  claim @challenge
    == (old @challenge).map(waiting => Challenge { ..waiting, can_start_rest: false })

  if edit @challenge is some(waiting) { waiting.can_start_rest = false }
}

// One climber, and the rules for checking on them. Nothing here reads a clock or the network.
must not panic

import ./terms { Interval, Secret }

pub table Stage | missed_replies: Int {
  ok            | 0
  overdue       | 1
  warning       | 2
  emergency     | 3
}

pub type Climber {
  secret: Secret,
  pub readonly interval: Interval,
  pub readonly due: Moment,  // When the first unanswered check falls due. Deadlines count from it.
  pub readonly stage: Stage = :ok,
}

pub fn Climber.new(take secret: Secret, interval: Interval, due: Moment) -> Climber {
  Climber { secret, interval, due }
}

pub fn Climber.has_terms(self, secret: Secret, interval: Interval) -> Bool {
  @secret == secret and @interval == interval
}

// ## Escalation

// Checks are an interval apart, and a reply is missed half an interval after its check fell due.
pub fn Climber.deadline(self, stage: Stage) -> Moment {
  @due + (@interval * (stage.missed_replies - 1) + @interval / 2)
}

// Moves the climber to the stage that they've reached by `now`, and returns each step on the way.
pub fn Climber.escalate(edit self, now: Moment) -> List<Stage> {
  var steps = List<Stage>()
  for stage in Stage.all {
    if stage.missed_replies > @stage.missed_replies and now >= @deadline(stage) {
      @stage = stage
      steps.push(stage)
    }
  }

  steps
}

// One climber, and the rules for checking on them. Nothing here reads a clock or the network.
must not panic

import ./terms { Interval, Secret }

pub type Climber { secret: Secret, pub readonly interval: Interval }

pub fn Climber.new(take secret: Secret, interval: Interval) -> Climber {
  Climber { secret, interval }
}

pub fn Climber.has_terms(self, secret: Secret, interval: Interval) -> Bool {
  @secret == secret and @interval == interval
}

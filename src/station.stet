// The state that the server's tasks share. No method waits, so each one sees and leaves it whole.
// A panic in one would end the process, and so the module has to be proved free of them.
must only panic explicitly

import ./climber { Climber, Stage }
import ./terms { Interval, Name, Secret }

const max_climbers = 10_000

pub shared port Base = Station { register, remove, standings, escalate }

pub type Station { climbers: Map<Name, Climber> = Map() }

pub fn Station.new() -> Station { Station {} }

pub type Refusal = name_taken | full | unknown_name

// What a coordinator is shown of a climber.
pub data Standing { name: Name, stage: Stage, interval: Interval, emergency_at: Moment }

// The first check is due at once. Repeating a registration changes nothing, so a coordinator who
// got no reply can send it again.
pub fn Station.register(
  edit self,
  name: Name,
  secret: Secret,
  interval: Interval,
  now: Moment,
) -> Refusal? {
  if @climbers.get(name) is some(known) {
    return if known.has_terms(secret, interval) { none } else { :name_taken }
  }

  if @climbers.size >= max_climbers { return :full }
  @climbers[name] = Climber(secret, interval, due: now)
  none
}

pub fn Station.remove(edit self, name: Name) -> Refusal? {
  if @climbers.swap_remove(name) is none { return :unknown_name }
  none
}

pub fn Station.standings(self) -> List<Standing> {
  @climbers.map((name, climber) => Standing {
    name,
    stage: climber.stage,
    interval: climber.interval,
    emergency_at: climber.deadline(:emergency),
  })
}

pub fn Station.escalate(edit self, now: Moment) {
  for _, edit climber in @climbers { _ = climber.escalate(now) }
}

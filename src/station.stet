// The state that the server's tasks share. No method waits, so each one sees and leaves it whole.
// A panic in one would end the process, and so the module has to be proved free of them.
must only panic explicitly

import tasks
import ./climber { Climber, Stage }
import ./feed { Announcement, Batch, Event, Feed }
import ./terms { Interval, Name, Secret }

const max_climbers = 10_000
const max_announcements = 10 * max_climbers  // Several times what one tick can make.
const batch_size = 500

pub const announced = tasks.Notify.new()

pub shared port Base = Station {
  register,
  remove,
  standings,
  escalate,
  next_announcement,
  announcements_from,
}

pub type Station { climbers: Map<Name, Climber> = Map(), feed: Feed = Feed(max_announcements) }

pub fn Station.new() -> Station { Station {} }

pub type Refusal = name_taken | full | unknown_name

// What a coordinator is shown of a climber.
pub data Standing { name: Name, stage: Stage, interval: Interval, emergency_at: Moment }

// The first check is due at once. Repeating a registration changes nothing, so a coordinator who
// got no reply can send it again.
pub fn Station.register(
  edit self,
  name: Name,
  secret: Secret,
  interval: Interval,
  now: Moment,
) -> Refusal? {
  if @climbers.get(name) is some(known) {
    return if known.has_terms(secret, interval) { none } else { :name_taken }
  }

  if @climbers.size >= max_climbers { return :full }
  @climbers[name] = Climber(secret, interval, due: now)
  announce(edit @feed, now, name, :registered)
  none
}

pub fn Station.remove(edit self, name: Name, now: Moment) -> Refusal? {
  if @climbers.swap_remove(name) is none { return :unknown_name }
  announce(edit @feed, now, name, :removed)
  none
}

pub fn Station.standings(self) -> List<Standing> {
  @climbers.map((name, climber) => Standing {
    name,
    stage: climber.stage,
    interval: climber.interval,
    emergency_at: climber.deadline(:emergency),
  })
}

pub fn Station.escalate(edit self, now: Moment) {
  for name, edit climber in @climbers {
    for stage in climber.escalate(now) { announce(edit @feed, now, name, :escalated(stage)) }
  }
}

// ## Announcements

fn announce(edit feed: Feed, at: Moment, name: Name, event: Event) {
  feed.add(Announcement { at, name, event })
  announced.wake_all()
}

pub fn Station.next_announcement(self) -> Int { @feed.next }

pub fn Station.announcements_from(self, number: Int) -> Batch {
  @feed.read_from(number, batch_size)
}

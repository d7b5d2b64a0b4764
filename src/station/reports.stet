// What the coordinators and the log can read.
part of station

const batch_size = 500

// ## Standings

// What a coordinator is shown of a climber.
pub data Standing {
  name: Name,
  stage: Stage,
  interval: Interval,
  emergency_at: Moment,
  resting_until: Moment?,
}

// Where everyone stands, and the number of the first announcement that isn't reflected in that.
pub data Standings { climbers: List<Standing>, next: Int }

pub fn Station.standings(self) -> Standings {
  // Everyone is listed once, as they stand.
  claim result.climbers.map(standing => standing.name) == @climbers.keys()
  claim every standing in result.climbers {
    @climbers.get(standing.name) is some(climber)
      and standing.stage == climber.stage
      and standing.interval == climber.interval
      and standing.emergency_at == climber.deadline(:emergency)
      and if climber.stage is :resting {
        standing.resting_until == climber.due
      } else {
        standing.resting_until is none
      }
  }

  claim result.next == @feed.history.size

  climbers = @climbers.map((name, climber) => Standing {
    name,
    stage: climber.stage,
    interval: climber.interval,
    emergency_at: climber.deadline(:emergency),
    resting_until: climber.resting_until(),
  })

  Standings { climbers, next: @feed.next }
}

// ## Announcements

pub fn Station.next_announcement(self) -> Int { @feed.next }

pub fn Station.announcements_from(self, number: Int) -> Batch {
  // A reader gets what follows their number, unless they're more than 100,000 behind.
  claim result.lost == max(@feed.next - number - 100_000, 0)
  claim result.announcements == @feed.history[number + result.lost..result.next]
  claim number == @feed.next or not result.announcements.is_empty()

  if not 0 <= number <= @feed.next { panic("a reader's number comes from the feed") }
  @feed.read_from(number, batch_size)
}

// ## Secrets

// If everyone had other secrets, all that a coordinator can read would be the same. The claims on
// the methods that change the station say that a secret decides just two things: whether a call is
// signed, and whether a repeated registration has the very same one.
pub proof fn secrets_are_hidden(station: Station, other: Station, number: Int, name: Name) {
  require identical(other.feed, station.feed) and identical(other.unsaved, station.unsaved)
  require other.climbers.keys() == station.climbers.keys()
  require every each, climber in station.climbers {
    other.climbers.get(each) is some(twin) and climber.differs_only_in_secret(twin)
  }

  claim other.standings() == station.standings()
  claim other.next_announcement() == station.next_announcement()
  claim if 0 <= number <= station.feed.next {
    other.announcements_from(number) == station.announcements_from(number)
  }

  claim other.is_saved(name) == station.is_saved(name)
  claim other.allowance_of(name) == station.allowance_of(name)
}

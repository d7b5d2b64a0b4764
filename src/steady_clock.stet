// The clock that deadlines are measured on. The machine's own can be set back, which would put off
// every emergency. This one follows it forward, but never runs slower than real time.
must not panic

pub locked port Time = SteadyClock { read }

// This clock's time and the machine's, at one instant. They differ only if the machine's has been
// set back.
pub data Reading { now: Moment, wall: Moment }

// Converts a time on this clock to the machine's, which is the one that people are shown.
pub fn Reading.to_wall(self, moment: Moment) -> Moment { moment - (@now - @wall) }

// The two clocks aren't read at quite the same instant, so a smaller step doesn't count.
const min_shift = 100ms

// Whether the gap between the two clocks has changed: the machine's was set back, or put right.
pub fn Reading.has_shifted_since(self, earlier: Reading) -> Bool {
  ((@now - @wall) - (earlier.now - earlier.wall)).abs() >= min_shift
}

pub type SteadyClock { latest: Reading, monotonic: MonotonicTime }

// Carries on from the last reading that was saved. Only the machine's clock can tell how long the
// server was down, and if that has gone back, it's taken to be no time.
pub fn SteadyClock.start(saved: Reading?) -> SteadyClock {
  // It never starts before the saved reading, and adds all the downtime that the machine's clock
  // shows.
  claim last Clock.now returned wall and result.latest.wall == wall
  claim match saved {
    some(before) => result.latest.now >= before.now
      and result.latest.now >= before.now + (result.latest.wall - before.wall)
    none => result.latest.now == result.latest.wall
  }

  wall = Clock.now()
  now = if saved is some(last) { last.now + max(wall - last.wall, 0s) } else { wall }
  SteadyClock { latest: Reading { now, wall }, monotonic: Clock.monotonic() }
}

fn SteadyClock.advance(edit self, wall: Moment, monotonic: MonotonicTime) {
  // Whatever the machine's clock says, this one moves on by at least the time that has passed.
  claim @latest.now >= old @latest.now + (monotonic - old @monotonic) and @monotonic == monotonic

  @latest = Reading { now: max(@latest.now + (monotonic - @monotonic), wall), wall }
  @monotonic = monotonic
}

pub fn SteadyClock.read(edit self) -> Reading {
  claim result == @latest and last Clock.monotonic returned monotonic and @monotonic == monotonic
  claim result.now >= old @latest.now + (@monotonic - old @monotonic)

  // In the other order, a pause between the two readings would be counted twice.
  wall = Clock.now()
  @advance(wall, Clock.monotonic())
  @latest
}

pub fn now() -> Moment { Time.read().now }

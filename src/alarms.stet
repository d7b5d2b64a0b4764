// The tasks that start checks, raise alarms and log them.
import tasks
import ./station { Base }
import ./steady_clock { Time }

const tick = 100ms

// This waits for nothing but its timer, so neither the network nor a coordinator can hold it up.
pub fn keep_ticking() {
  var previous = Time.read()
  while tasks.sleep(tick) is :woke {
    clock = Time.read()
    Base.tick(clock.now)

    // The clock has to be saved.
    if clock.has_shifted_since(previous) { station.changed.wake_all() }
    previous = clock
  }
}

// The log keeps a record even when no coordinator is watching.
pub fn keep_logging() {
  // It reads from the first announcement on, and skips no batch.
  claim before Base.announcements_from(number) {
    if last Base.announcements_from returned batch { number == batch.next } else { number == 0 }
  }

  var next = 0
  while station.announced.wait_until(() => Base.next_announcement() > next or Base.has_stopped()) {
    if Base.has_stopped() and Base.next_announcement() == next { return }
    batch = Base.announcements_from(next)
    if batch.lost > 0 { Log.line("{batch.lost} announcements weren't logged") }
    for announcement in batch.announcements {
      Log.line("climber {announcement.name}: {announcement.event.word()}")
    }

    next = batch.next
  }
}

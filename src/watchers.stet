// A coordinator's connection after `watch`. It carries announcements, and takes no more commands.
import tasks
import server/listener
import ./listings { send_batch, send_standings }
import ./station { Base }

// With no news for this long, `alive` is sent, so that a dead link can't pass for good news.
const heartbeat_gap = 15s

// A watcher who sends anything is reminded that they're watching, but no more often than this.
const reminder_gap = 1s

// A real pause, and not just a yield, lets TCP hold a fast sender back. This one allows each a
// thousand reads a second, so that ten take under a tenth of the core. It's also a hundredth of a
// tick, so it hardly delays their own news.
const pause_after_input = 1ms

// Sends where everyone stands, and returns the number of the announcement that follows.
fn start_watching(edit connection: listener.Connection) -> Int {
  standings = Base.standings()
  send_standings(edit connection, standings)
  standings.next
}

// A wait for input that has already arrived lets no other task run, not even the timer's. So
// without this, a watcher who never stops sending would hold up every alarm.
fn pause_so_alarms_run() { _ = tasks.sleep(pause_after_input) }

type Reminder { last_sent: MonotonicTime? = none }

fn Reminder.send_unless_recent(edit self, edit connection: listener.Connection) {
  if @last_sent is some(sent) and Clock.monotonic() < sent + reminder_gap { return }
  connection.send("error watching\n")
  @last_sent = Clock.monotonic()
}

type Activity = news | input | silence

// Waits until there's an announcement numbered `next`, the watcher sends something, or `deadline`.
fn wait_for_activity(
  edit connection: listener.Connection,
  next: Int,
  deadline: MonotonicTime,
) -> Activity {
  while Base.next_announcement() <= next {
    connection.mark_idle()
    time_left = deadline - Clock.monotonic()
    if time_left <= 0s { return :silence }
    woken_by = connection.wait_for_input_or(
      station.announced,
      time_left,
      () => Base.next_announcement() > next,
    )
    if woken_by is :input { return :input }
  }

  :news
}

// Sends where everyone stands, and then each announcement, until the connection ends.
pub fn keep_informed(edit connection: listener.Connection) {
  // Each read carries on from the batch or the standings that were just sent, so nothing is skipped
  // or repeated.
  claim before Base.announcements_from(number) {
    if last Base.announcements_from returned batch and batch.lost <= 0 {
      last send_batch(batch: batch) returned _ and number == batch.next
    } else {
      last send_standings(_, standings) returned _ and number == standings.next
    }
  }

  var next = start_watching(edit connection)
  var reminder = Reminder {}
  var heartbeat_at = Clock.monotonic() + heartbeat_gap

  loop {
    match wait_for_activity(edit connection, next, heartbeat_at) {
      :news => {}
      :silence => connection.send("alive\n")
      :input => {
        // A send is held back while there's unread input, so that's dropped first.
        connection.skip(connection.buffered_size())
        reminder.send_unless_recent(edit connection)
        pause_so_alarms_run()
        continue  // Input doesn't put off the heartbeat.
      }
    }

    batch = Base.announcements_from(next)
    if batch.lost > 0 {
      // The lost ones may include an emergency, so start again from where everyone stands.
      connection.send("lost {batch.lost}\n")
      next = start_watching(edit connection)
    } else {
      send_batch(edit connection, batch)
      next = batch.next
    }

    heartbeat_at = Clock.monotonic() + heartbeat_gap
  }
}

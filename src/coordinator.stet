// Handles one coordinator's connection. It starts with a login, and then each line is a command.
import net
import tasks
import server/auth_throttle
import server/config
import server/listener
import server/saved_state
import ./commands { Command }
import ./feed { Batch }
import ./saving
import ./station { Base, Refusal, Standings }
import ./steady_clock { Time }
import ./terms { Name }

const max_line_size = 1_024
const heartbeat_gap = 15s
const refusal_gap = 1s
const watcher_read_gap = 1ms

pub const options: listener.Options = listener.Options {
  files_per_connection: 0,
  idle_timeout: 5m,
  request_read_timeout: 30s,
  shutdown_timeout: 4s,
}

pub fn handle_connection(edit connection: listener.Connection, tokens: config.Tokens) {
  // Nothing is read from the station or changed in it until this connection has logged in.
  claim never uses Base except [run]
  claim before run(_, _) { check_login(tokens: tokens) returned true }

  if not check_login(edit connection, tokens) { return }

  loop {
    connection.mark_idle()
    command = commands.parse(connection.read_line(max_line_size)) catch commands.Mistake(mistake) {
      connection.send("error {mistake.name}\n")
      if mistake is :bad_command { return }  // The client may be speaking some other protocol.
      continue
    }

    run(edit connection, command)
  }
}

fn check_login(edit connection: listener.Connection, tokens: config.Tokens) -> Bool {
  claim if succeeds {
    result == (auth_throttle.verify_token_text(tokens: tokens) returned :valid(_))
  }

  connection.mark_idle()
  token = commands.parse_login(connection.read_line(max_line_size)) else {
    connection.send("error login_first\n")
    return false
  }

  outcome = auth_throttle.verify_token_text(connection.socket, token, tokens)
  connection.send(match outcome {
    :valid(_) => "ok\n"
    :invalid => "error bad_token\n"
    :try_later => "error try_later\n"
  })

  outcome is :valid(_)
}

fn run(edit connection: listener.Connection, command: Command) {
  // A reply is made from these alone, and `station.secrets_are_hidden` says what they can show.
  claim never uses Base except [
    Base.register,
    Base.remove,
    Base.allow,
    Base.allowance_of,
    Base.wake,
    Base.spot_check,
    Base.standings,
    Base.next_announcement,
    Base.announcements_from,
    Base.is_saved,
  ]
  claim never uses saved_state.Store
  claim never uses files

  // A change waits for the disk, and earlier replies mustn't wait with it.
  connection.flush()

  match command {
    :register(name, interval, secret) => connection.send(
      reply_to_change(name, Base.register(name, secret, interval, steady_clock.now()))
    )
    :remove(name) => connection.send(reply_to_change(name, Base.remove(name, steady_clock.now())))
    :allow(name, allowance) => connection.send(reply_to_change(name, Base.allow(name, allowance)))
    :show_allowance(name) => connection.send(match Base.allowance_of(name) {
      some(seconds) => "allowance {seconds}\nok\n"
      none => "error unknown_name\n"
    })
    :wake(name) => connection.send(reply_to_change(name, Base.wake(name, steady_clock.now())))
    :check(name) =>
      connection.send(reply_to_change(name, Base.spot_check(name, steady_clock.now())))
    :status => send_standings(edit connection, Base.standings())
    :history => send_history(edit connection)
    :watch => watch(edit connection)
  }
}

// After "unsaved", the change is in effect, but a restart may undo it.
fn reply_to_change(name: Name, refusal: Refusal?) -> Text {
  claim if result == "ok\n" { refusal is none and Base.is_saved(name) returned true }

  if refusal is some(reason) { return "error {reason.name}\n" }
  if saving.wait_until_saved(name) { "ok\n" } else { "unsaved\n" }
}

fn send_standings(edit connection: listener.Connection, standings: Standings) {
  clock = Time.read()
  for standing in standings.climbers.sorted_by(standing => standing.name) {
    connection.send(commands.standing_line(standing, clock))
  }

  connection.send("ok\n")
}

fn send_batch(edit connection: listener.Connection, batch: Batch) {
  clock = Time.read()
  for announcement in batch.announcements {
    connection.send(commands.announcement_line(announcement, clock))
  }
}

fn send_history(edit connection: listener.Connection) {
  claim before Base.announcements_from(number) {
    if last Base.announcements_from returned batch {
      last send_batch(batch: batch) returned _ and number == batch.next
    } else {
      number == 0
    }
  }

  end = Base.next_announcement()
  var next = 0
  while next < end {
    batch = Base.announcements_from(next)
    if batch.lost > 0 { connection.send("lost {batch.lost}\n") }
    send_batch(edit connection, batch)
    next = batch.next
  }

  connection.send("ok\n")
}

// Sends where everyone stands, and returns the number of the announcement that follows.
fn start_watching(edit connection: listener.Connection) -> Int {
  standings = Base.standings()
  send_standings(edit connection, standings)
  standings.next
}

// Drops what a watcher has sent, and tells them so, unless they've only just been told.
fn refuse_input(edit connection: listener.Connection, edit last_refused: MonotonicTime?) {
  connection.skip(connection.buffered_size())
  was_just_told = last_refused is some(told) and Clock.monotonic() < told + refusal_gap
  if not was_just_told {
    connection.send("error watching\n")
    last_refused = Clock.monotonic()
  }

  // A wait for input that has already arrived lets no other task run, not even the timer's.
  _ = tasks.sleep(watcher_read_gap)
}

// Returns false if it's time for a heartbeat. Refusing what the watcher sends doesn't put that off.
fn wait_for_news(
  edit connection: listener.Connection,
  next: Int,
  edit last_refused: MonotonicTime?,
) -> Bool {
  heartbeat_at = Clock.monotonic() + heartbeat_gap
  while Base.next_announcement() <= next {
    connection.mark_idle()
    time_left = heartbeat_at - Clock.monotonic()
    if time_left <= 0s { return false }
    woken_by = connection.wait_for_input_or(
      station.announced,
      time_left,
      () => Base.next_announcement() > next,
    )
    if woken_by is :input { refuse_input(edit connection, edit last_refused) }
  }

  true
}

// Sends where everyone stands, and then each announcement, until the connection ends.
fn watch(edit connection: listener.Connection) {
  // Each read carries on from the batch or the standings that were just sent, so nothing is skipped
  // or repeated.
  claim before Base.announcements_from(number) {
    if last Base.announcements_from returned batch and batch.lost <= 0 {
      last send_batch(batch: batch) returned _ and number == batch.next
    } else {
      last send_standings(_, standings) returned _ and number == standings.next
    }
  }

  var next = start_watching(edit connection)
  var last_refused: MonotonicTime? = none

  loop {
    // A heartbeat, so that a dead link can't pass for good news.
    if not wait_for_news(edit connection, next, edit last_refused) { connection.send("alive\n") }

    batch = Base.announcements_from(next)
    if batch.lost > 0 {
      // The lost ones may include an emergency, so start again from where everyone stands.
      connection.send("lost {batch.lost}\n")
      next = start_watching(edit connection)
    } else {
      send_batch(edit connection, batch)
      next = batch.next
    }
  }
}

pub fn send_goodbye(socket: net.Conn, reason: listener.EndReason) {
  match reason {
    :full => _ = Net.write(socket, "error try_later\n")
    :too_long => _ = Net.write(socket, "error bad_command\n")
    :draining | :idle | :stopped(_) | :closed | :aborted => {}
  }
}

// Handles one coordinator's connection. It starts with a login, and then each line is a command.
import net
import server/auth_throttle
import server/config
import server/listener
import server/saved_state
import ./commands { Command }
import ./listings
import ./saving
import ./station { Base, Refusal }
import ./steady_clock
import ./terms { Name }
import ./watchers

const max_line_size = 1_024

pub const options: listener.Options = listener.Options {
  files_per_connection: 0,
  idle_timeout: 5m,
  request_read_timeout: 30s,
  shutdown_timeout: 4s,
}

pub fn handle_connection(edit connection: listener.Connection, tokens: config.Tokens) {
  // Nothing is read from the station or changed in it until this connection has logged in.
  claim never uses Base except [run]
  claim before run(_, _) { check_login(tokens: tokens) returned true }

  if not check_login(edit connection, tokens) { return }

  loop {
    connection.mark_idle()
    command = commands.parse(connection.read_line(max_line_size)) catch commands.Mistake(mistake) {
      connection.send("error {mistake.name}\n")
      if mistake is :bad_command { return }  // The client may be speaking some other protocol.
      continue
    }

    run(edit connection, command)
  }
}

fn check_login(edit connection: listener.Connection, tokens: config.Tokens) -> Bool {
  claim if succeeds {
    result == (auth_throttle.verify_token_text(tokens: tokens) returned :valid(_))
  }

  connection.mark_idle()
  token = commands.parse_login(connection.read_line(max_line_size)) else {
    connection.send("error login_first\n")
    return false
  }

  outcome = auth_throttle.verify_token_text(connection.socket, token, tokens)
  connection.send(match outcome {
    :valid(_) => "ok\n"
    :invalid => "error bad_token\n"
    :try_later => "error try_later\n"
  })

  outcome is :valid(_)
}

fn run(edit connection: listener.Connection, command: Command) {
  // A reply is made from these alone, and `station.secrets_are_hidden` says what they can show.
  claim never uses Base except [
    Base.register,
    Base.remove,
    Base.allow,
    Base.allowance_of,
    Base.wake,
    Base.spot_check,
    Base.standings,
    Base.next_announcement,
    Base.announcements_from,
    Base.is_saved,
  ]
  claim never uses saved_state.Store
  claim never uses files

  // A change waits for the disk, and earlier replies mustn't wait with it.
  connection.flush()

  match command {
    :register(name, interval, secret) => connection.send(
      reply_to_change(name, Base.register(name, secret, interval, steady_clock.now()))
    )
    :remove(name) => connection.send(reply_to_change(name, Base.remove(name, steady_clock.now())))
    :allow(name, allowance) => connection.send(reply_to_change(name, Base.allow(name, allowance)))
    :show_allowance(name) => connection.send(match Base.allowance_of(name) {
      some(seconds) => "allowance {seconds}\nok\n"
      none => "error unknown_name\n"
    })
    :wake(name) => connection.send(reply_to_change(name, Base.wake(name, steady_clock.now())))
    :check(name) =>
      connection.send(reply_to_change(name, Base.spot_check(name, steady_clock.now())))
    :status => listings.send_standings(edit connection, Base.standings())
    :history => listings.send_history(edit connection)
    :watch => watchers.keep_informed(edit connection)
  }
}

// After "unsaved", the change is in effect, but a restart may undo it.
fn reply_to_change(name: Name, refusal: Refusal?) -> Text {
  claim if result == "ok\n" { refusal is none and Base.is_saved(name) returned true }

  if refusal is some(reason) { return "error {reason.name}\n" }
  if saving.wait_until_saved(name) { "ok\n" } else { "unsaved\n" }
}

pub fn send_goodbye(socket: net.Conn, reason: listener.EndReason) {
  match reason {
    :full => _ = Net.write(socket, "error try_later\n")
    :too_long => _ = Net.write(socket, "error bad_command\n")
    :draining | :idle | :stopped(_) | :closed | :aborted => {}
  }
}

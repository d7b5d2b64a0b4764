// What a watcher hears besides announcements: heartbeats, and the reminder for anything they send.
// Times count from the registration, as in `at(3)`.
import server/scenarios { checkpoint, wait, write_bytes }
import ./scenes {
  ask, call, check_in, connect_coordinators, events_in, exchange, hello, log_in, register, secret,
  send, watch, with_server,
}
import ./timeline { at, set_out, wait_until }

with scenarios

const reminder = "error watching\n"
const alive = "alive\n"

// Vic has answered, and "console" is a second watcher.
fn set_out_and_watch() {
  _ = set_out("vic", 3600, allowance: 0)
  _ = check_in("vic")
  _ = watch("console")
}

test "a command that's sent after `watch` gets only a reminder, and the announcements go on" {
  with_server(() => {
    set_out_and_watch()
    wait_until(1s)
    expect exchange("console", "check vic\n") == reminder
    expect call("vic", hello("vic")) is none
    wait_until(3s)
    expect exchange("console", "remove vic\n") == reminder
    expect ask("status") == "climber vic ok 3600 {at(12_600)}\nok\n"

    expect send("office", "remove vic\n") == "ok\n"
    for watcher in ["desk", "console"] {
      expect exchange(watcher, "") == "event vic removed {at(3)}\n"
    }
  })
}

test "a command that arrives together with `watch` gets one too" {
  with_server(() => {
    log_in("console")
    expect send("console", "watch\ncheck vic\n") == "ok\n{reminder}"
  })
}

test "a watcher is reminded again only once a second has passed" {
  with_server(() => {
    set_out_and_watch()
    wait_until(1s)
    expect exchange("console", "\n") == reminder
    (moment, reply) = each((1.99s, ""), (2.01s, reminder))
    wait_until(moment)
    expect exchange("console", "\n") == reply
    wait_until(10s)
    expect exchange("console", "") == ""
  })
}

type Input = nothing | bytes(List<u8>) | command | long_line
type Inputs = List<Input> where it.size <= 16

test "whatever a watcher sends gets a reminder, unless they've just had one" (inputs: Inputs) {
  with_server(() => {
    set_out_and_watch()
    var reminders = List<Duration>()
    for turn, input in inputs {
      sent: List<u8> = match input {
        :nothing => []
        :bytes(bytes) => bytes
        :command => copy "check vic\n".bytes
        :long_line => List.filled(10_000, 'y')
      }

      moment = 1s + 300ms * turn
      wait_until(moment)
      is_reminded = not sent.is_empty() and reminders.all(earlier => moment - earlier > 1s)
      if is_reminded { reminders.push(moment) }
      reply = write_bytes("console", sent, 100ms)
      expect reply.bytes() == (if is_reminded { reminder } else { "" }) and not reply.is_closed()
    }

    expect call("vic", hello("vic")) is none and exchange("desk", "") == ""
  })
}

// ## Heartbeats

test "a watcher hears from the server when there's no news, and can't run commands" {
  with_server(() => {
    expect watch("desk") == "ok\n"
    expect send("desk", "status\n") == reminder
    wait(6m)
    expect send("desk", "") == alive.repeat(24)
  })
}

test "a watcher who sends keep-alives of their own still hears from the server" {
  with_server(() => {
    _ = watch("desk")
    var heard = ""
    for _ in 0..5 {
      wait(10s)
      heard += exchange("desk", "\n")
    }

    expect heard == [reminder, alive, reminder, alive, reminder, reminder, alive, reminder].join("")
  })
}

type Turn = listen | send_line | send_part_of_line | news
type Turns = List<Turn> where it.size <= 14

// Turns start 7 seconds apart, so in so few of them no heartbeat is due just as one starts.
test "whatever a watcher sends, they get `alive` after each 15 seconds of silence" (turns: Turns) {
  with_server(() => {
    _ = watch("desk")
    start = checkpoint().at
    var silent_for = 0
    for at, turn in turns {
      match turn {
        :listen => {}
        :send_line => expect exchange("desk", "status\n") == reminder
        :send_part_of_line => expect exchange("desk", "x") == reminder
        :news => expect ask("register climber-{at} 3600 {secret}") == "ok\n"
      }

      wait(Duration.from_ms(start + 7_000 * at + 6_500 - checkpoint().at))
      heard = exchange("desk", "")
      wait(Duration.from_ms(start + 7_000 * (at + 1) - checkpoint().at))

      silent_for = if turn is :news { 7 } else { silent_for + 7 }
      if turn is :news {
        expect heard.lines().size == 1 and events_in(heard) == ["climber-{at} registered"]
      } else if silent_for > 15 {
        expect heard == alive
        silent_for -= 15
      } else {
        expect heard == ""
      }
    }
  })
}

test "five minutes of silence close a coordinator's connection, but not a watcher's" {
  with_server(() => {
    wait_until(0s)
    _ = connect_coordinators()
    wait_until(299.9s)
    early = write_bytes("office", "", 100ms)
    expect early.bytes() == "" and not early.is_closed()
    late = write_bytes("office", "", 500ms)
    expect late.bytes() == "" and late.is_closed()

    wait_until(301s)
    expect exchange("desk", "") == alive.repeat(20)
    register("bea")
    expect exchange("desk", "") == "event bea registered {at(301)}\n"
  })
}

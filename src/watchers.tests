// What a watcher is told when they send something. Times count from the registration.
import server/scenarios
import ./scenes { ask, call, check_in, exchange, hello, log_in, send, watch, with_server }
import ./timeline { at, set_out, wait_until }

with scenarios

const refusal = "error watching\n"

// Vic has answered, and "console" is a second watcher.
fn set_out_and_watch() {
  _ = set_out("vic", 3600, allowance: 0)
  _ = check_in("vic")
  _ = watch("console")
}

test "a command that's sent after `watch` is refused, and the announcements go on" {
  with_server(() => {
    set_out_and_watch()
    wait_until(1s)
    expect exchange("console", "check vic\n") == refusal
    expect call("vic", hello("vic")) is none
    wait_until(3s)
    expect exchange("console", "remove vic\n") == refusal
    expect ask("status") == "climber vic ok 3600 {at(12_600)}\nok\n"

    expect send("office", "remove vic\n") == "ok\n"
    for watcher in ["desk", "console"] {
      expect exchange(watcher, "") == "event vic removed {at(3)}\n"
    }
  })
}

test "a command that arrives together with `watch` is refused too" {
  with_server(() => {
    log_in("console")
    expect send("console", "watch\ncheck vic\n") == "ok\n{refusal}"
  })
}

test "a watcher is refused again only once a second has passed" {
  with_server(() => {
    set_out_and_watch()
    wait_until(1s)
    expect exchange("console", "\n") == refusal
    (moment, reply) = each((1.99s, ""), (2.01s, refusal))
    wait_until(moment)
    expect exchange("console", "\n") == reply
    wait_until(10s)
    expect exchange("console", "") == ""
  })
}

type Input = nothing | bytes(List<u8>) | command | long_line
type Inputs = List<Input> where it.size <= 16

test "whatever a watcher sends is refused, unless they were in the last second" (inputs: Inputs) {
  with_server(() => {
    set_out_and_watch()
    var refusals = List<Duration>()
    for turn, input in inputs {
      sent: List<u8> = match input {
        :nothing => []
        :bytes(bytes) => bytes
        :command => copy "check vic\n".bytes
        :long_line => List.filled(10_000, 'y')
      }

      moment = 1s + 300ms * turn
      wait_until(moment)
      is_refused = not sent.is_empty() and refusals.all(earlier => moment - earlier > 1s)
      if is_refused { refusals.push(moment) }
      reply = scenarios.write_bytes("console", sent, 100ms)
      expect reply.bytes() == (if is_refused { refusal } else { "" }) and not reply.is_closed()
    }

    expect call("vic", hello("vic")) is none and exchange("desk", "") == ""
  })
}

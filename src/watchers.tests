// What a watcher is told when they send something. Times count from the registration.
import server/scenarios
import ./scenes { ask, call, check_in, exchange, hello, log_in, send, watch, with_server }
import ./timeline { at, set_out, wait_until }

with scenarios

const refusal = "error watching\n"

// Vic has answered, and "console" is a second watcher.
fn set_out_and_watch() {
  _ = set_out("vic", 3600, allowance: 0)
  _ = check_in("vic")
  _ = watch("console")
}

test "a command that's sent after `watch` is refused, and the announcements go on" {
  with_server(() => {
    set_out_and_watch()
    wait_until(1s)
    expect exchange("console", "check vic\n") == refusal
    expect call("vic", hello("vic")) is none
    wait_until(3s)
    expect exchange("console", "remove vic\n") == refusal
    expect ask("status") == "climber vic ok 3600 {at(12_600)}\nok\n"

    expect send("office", "remove vic\n") == "ok\n"
    for watcher in ["desk", "console"] {
      expect exchange(watcher, "") == "event vic removed {at(3)}\n"
    }
  })
}

test "a command that arrives together with `watch` is refused too" {
  with_server(() => {
    log_in("console")
    expect send("console", "watch\ncheck vic\n") == "ok\n{refusal}"
  })
}

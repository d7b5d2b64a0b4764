// Rests, on the whole server. Times count from the registration, as in `at(3)`.
import time
import server/scenarios { checkpoint, kill, move_clock, power_loss, start, wait }
import ./packet { Nonce, Packet }
import ./scenes {
  ask, call, events_in, exchange, hello, log_in, news, secret, send, signed, watch, with_server,
}

with scenarios

fn origin() -> Moment {
  time.parse("2027-03-01T09:00:01Z") else panic("that's a time")
}

// A time as the lines show it.
fn at(seconds: Int) -> Text { time.Timestamp.of(origin() + 1s * seconds).format_fixed(0) }

fn wait_until(moment: Duration) {
  expect Clock.now() <= origin() + moment
  wait(origin() + moment - Clock.now())
}

// Registers a climber while the desk watches, and returns their first challenge's nonce.
fn set_out(name: Str, interval: Int, allowance: Int) -> Nonce {
  _ = watch("desk")
  log_in("office")
  wait_until(0s)
  expect send("office", "register {name} {interval} {secret}\n") == "ok\n"
  expect send("office", "allow {name} {allowance}\n") == "ok\n"
  expect news("desk") == ["{name} registered"]
  nonce_for(name)
}

fn nonce_for(name: Str) -> Nonce {
  (call("asker", hello(name)) else panic("{name} got no challenge")).nonce
}

fn request(name: Str, nonce: Nonce, seconds: u32) -> Packet? {
  call(name, signed(:request(seconds), nonce, name))
}

// Nothing is heard before that time, and just this event within a tick or so of it.
fn expect_event(event: Str, moment: Duration) {
  wait_until(moment - 120ms)
  expect news("desk") == []
  wait_until(moment + 150ms)
  expect news("desk") == [event]
}

test "a rest is announced and listed, has no challenge, and is followed by the usual steps" {
  with_server(() => {
    _ = request("ann", set_out("ann", 1, allowance: 60), 3)
    expect exchange("desk", "") == "event ann resting {at(0)} {at(3)}\n"
    expect ask("status") == "climber ann resting 1 {at(5)} {at(3)}\nok\n"
    expect watch("second") == "climber ann resting 1 {at(5)} {at(3)}\nok\n"
    wait_until(2s)
    expect call("ann", hello("ann"), limit: 800ms) is none

    expect_event("ann rest_over", 3s)
    expect call("ann", [])?.kind is some(:challenge)
    for (step, moment) in [("overdue", 3.5s), ("warning", 4.5s), ("emergency", 5.5s)] {
      expect_event("ann {step}", moment)
    }
  })
}

test "a rest counts from its challenge, and a new allowance doesn't affect it" {
  with_server(() => {
    nonce = set_out("bob", 2, allowance: 4)
    expect_event("bob overdue", 1s)
    wait_until(1.5s)
    _ = request("bob", nonce, 4_294_967_295)
    expect news("desk") == ["bob recovered", "bob resting"]
    wait_until(2s)
    expect ask("allow bob {each(0, 60)}") == "ok\n"
    expect_event("bob rest_over", 4s)
    expect ask("status") == "climber bob ok 2 {at(9)}\nok\n"
  })
}

test "an altered request doesn't count, and nor does one whose challenge is used up" {
  with_server(() => {
    nonce = set_out("di", 2, allowance: 60)
    var altered = signed(:request(30), nonce, "di")
    altered[24] = 60
    expect call("di", altered) is none
    expect call("di", signed(:answer, nonce, "di")) is none
    expect request("di", nonce, 30) is none
    expect_challenge("di", 2s)
    expect news("desk") == []
  })
}

// The device gets nothing before that time, and a challenge within a few ticks of it.
fn expect_challenge(name: Str, moment: Duration) {
  challenge = call(name, [], limit: origin() + moment + 350ms - Clock.now())
  expect challenge?.kind is some(:challenge) and Clock.now() >= origin() + moment
}

test "a restart announces a rest that's still running, and only the steps after one that isn't" {
  with_server(() => {
    _ = request("ann", set_out("ann", 10, allowance: 60), 60)
    (downtime, line, events) = each(
      (50s, "resting 10 {at(85)} {at(60)}", List<Text>() + ["ann resting"]),
      (61s, "ok 10 {at(85)}", List<Text>()),
      (76s, "warning 10 {at(85)}", List<Text>() + ["ann overdue", "ann warning"]),
    )
    power_loss()
    wait(downtime)
    start([])
    expect ask("status") == "climber ann {line}\nok\n"
    expect events_in(ask("history")) == events
  })
}

test "a rest's end is announced and logged before the steps that come due with it" {
  with_server(() => {
    nonce = set_out("ann", 10, allowance: 60)
    since = checkpoint()
    _ = request("ann", nonce, 60)
    move_clock(1h)
    wait(1s)
    events = ["resting", "rest_over", "overdue", "warning", "emergency"]
    expect news("desk") == events.map(event => "ann {event}")
    expect since.log_lines().filter(line => line.starts_with("climber "))
      == events.map(event => "climber ann: {event}")
  })
}

test "setting the clock back doesn't lengthen a rest, whose end is shown as the clock now reads" {
  with_server(() => {
    _ = request("ann", set_out("ann", 10, allowance: 60), 60)
    move_clock(-1h)
    wait(58s)
    expect ask("status") == "climber ann resting 10 {at(85 - 3600)} {at(60 - 3600)}\nok\n"
    expect ask("history").ends_with(" resting {at(-3600)} {at(60 - 3600)}\nok\n")
    wait(2s)
    expect news("desk") == ["ann resting", "ann rest_over"]
  })
}

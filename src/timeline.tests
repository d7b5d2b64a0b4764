// Helpers for scenes that follow a climber by the clock. Times count from the registration, as in
// `at(3)`. The connection "desk" watches, and "office" sends commands.
import time
import server/scenarios { wait }
import ./packet { Nonce, Packet }
import ./scenes {
  call, connect_coordinators, fetch_challenge, news, next_challenge, secret, send, signed,
}

fn origin() -> Moment {
  time.parse("2027-03-01T09:00:01Z") else panic("that's a time")
}

// A time as the lines show it.
pub fn at(seconds: Int) -> Text { time.Timestamp.of(origin() + 1s * seconds).format_fixed(0) }

pub fn wait_until(moment: Duration) {
  expect Clock.now() <= origin() + moment
  wait(origin() + moment - Clock.now() + 1ms)  // A wait is rounded down to a millisecond.
}

// Registers a climber while the desk watches, and returns their first challenge's nonce.
pub fn set_out(name: Str, interval: Int, allowance: Int) -> Nonce {
  _ = connect_coordinators()
  wait_until(0s)
  expect send("office", "register {name} {interval} {secret}\n") == "ok\n"
  expect send("office", "allow {name} {allowance}\n") == "ok\n"
  expect news("desk") == ["{name} registered"]
  fetch_challenge(name).nonce
}

// Returns the seconds in a grant, after checking the rest of it.
pub fn seconds_in(reply: Packet?, name: Str, nonce: Nonce) -> u32? {
  grant = try reply
  :grant(seconds) = grant.kind else panic("the reply isn't a grant")
  expect grant.bytes() == signed(:grant(seconds), nonce, name)
  seconds
}

// Asks for a rest from the climber's own device, and returns the seconds granted.
pub fn request(name: Str, nonce: Nonce, seconds: u32) -> u32? {
  var reply = call(name, signed(:request(seconds), nonce, name))

  // The challenge may have been sent again before the request arrived.
  while reply?.bytes() == signed(:challenge, nonce, name) { reply = call(name, []) }
  seconds_in(reply, name, nonce)
}

// Nothing is heard before that time, and just this event within a tick or so of it.
pub fn expect_event(event: Str, moment: Duration) {
  wait_until(moment - 120ms)
  expect news("desk") == []
  wait_until(moment + 150ms)
  expect news("desk") == [event]
}

// The climber takes each of the three steps at its time, and nothing else is heard.
pub fn expect_steps(name: Str, overdue: Duration, warning: Duration, emergency: Duration) {
  expect_event("{name} overdue", overdue)
  expect_event("{name} warning", warning)
  expect_event("{name} emergency", emergency)
}

// The device gets nothing before that time, and a challenge within a few ticks of it.
pub fn expect_challenge(name: Str, moment: Duration) {
  _ = next_challenge(name, limit: origin() + moment + 350ms - Clock.now())
  expect Clock.now() >= origin() + moment
}

// Helpers for the tests that run the real main on a simulated network, disk and clock.
import server/scenarios {
  close, kill, power_loss, send_sigterm, set_disk_fault, start, udp_connect_to, write_bytes,
}
import ./main
import ./packet { Kind, Nonce, Packet }
import ./terms

pub const token = "0123456789abcdef0123456789abcdef"
pub const secret = "000102030405060708090a0b0c0d0e0f"

pub fn with_server(scene: fn()) {
  scenarios.run(
    main.main,
    settings: [
      "--devices",
      "127.0.0.1:7000",
      "--coordinator",
      "127.0.0.1:8090",
      "TOKENS=base:{token}",
    ],
    scene,
  )
}

// ## Coordinators

// Sends text on the named connection, which stays open, and returns the reply.
pub fn send(connection: Str, text: Str) -> Text {
  write_bytes(connection, text, 10s).bytes().utf8_lossy()
}

// The same, where there may be no reply to wait for.
pub fn exchange(connection: Str, text: Str) -> Text {
  write_bytes(connection, text, 100ms).bytes().utf8_lossy()
}

pub fn log_in(connection: Str) { expect send(connection, "login {token}\n") == "ok\n" }

// Runs one command on a new connection.
pub fn ask(command: Str) -> Text {
  log_in("once")
  reply = send("once", "{command}\n")
  close("once")
  reply
}

// Registers a climber who's checked once a minute.
pub fn register(name: Str) { expect ask("register {name} 60 {secret}") == "ok\n" }

pub fn stage_of(name: Str) -> Text {
  line = ask("status").lines().first_where(line => line.starts_with("climber {name} "))
  (line else panic("{name} isn't listed")).words().get(2) else panic("the line has no stage")
}

// Starts to watch on the named connection, and returns where everyone stands.
pub fn watch(connection: Str) -> Text {
  log_in(connection)
  send(connection, "watch\n")
}

// Connects "desk" to watch and "office" to send commands, and returns where everyone stands.
pub fn connect_coordinators() -> Text {
  standings = watch("desk")
  log_in("office")
  standings
}

// Returns the announcements that have reached a watcher since they last read, as in "ann overdue".
pub fn news(connection: Str) -> List<Text> { events_in(exchange(connection, "")) }

pub fn events_in(text: Str) -> List<Text> {
  text.lines().filter_map(line => {
    ["event", name, event, ..] = line.words().list()[..] else return none
    "{name} {event}"
  })
}

// ## Devices

pub fn signed(kind: Kind, nonce: Nonce, name: Str) -> List<u8> {
  key = terms.parse_secret(secret) else panic("the tests' secret is valid")
  packet.signed(kind, nonce, name, key).bytes()
}

pub fn hello(name: Str) -> List<u8> { signed(:hello, List.filled(16, u8(0)), name) }

pub fn answer_to(challenge: Packet) -> List<u8> { signed(:answer, challenge.nonce, challenge.name) }

// Sends a datagram from the named device, unless it's empty, and returns the next that it gets.
pub fn call(device: Str, bytes: [u8], limit: Duration = 100ms) -> Packet? {
  udp_connect_to(device, 7000)
  reply = write_bytes(device, bytes, limit).bytes()
  if reply.is_empty() { return none }
  packet.parse(reply) else panic("the server sent a malformed packet")
}

fn expect_signed_challenge(received: Packet?, name: Str) -> Packet {
  challenge = received else panic("{name} got no challenge")
  expect challenge.bytes() == signed(:challenge, challenge.nonce, name)
  challenge
}

// Gets a climber's challenge by a hello. That comes from an address of its own, so that the reply
// can't be confused with a challenge that the server sends unasked.
pub fn fetch_challenge(name: Str) -> Packet {
  expect_signed_challenge(call("asker", hello(name)), name)
}

// Waits for a challenge that the server sends unasked, by default to the device of the same name.
// The default limit allows a tick or so.
pub fn next_challenge(name: Str, limit: Duration = 150ms, device: Str? = none) -> Packet {
  expect_signed_challenge(call(device else name, [], limit), name)
}

// Sends a correct answer from the device of the same name, and returns it.
pub fn check_in(name: Str) -> List<u8> {
  answer = answer_to(fetch_challenge(name))
  _ = call(name, answer)
  answer
}

// ## Restarts

// A shutdown is by a signal. A crash keeps all that was written, and a power cut only what was
// synced.
pub type Outage = shutdown | crash | power_cut

// For a scene that began with `connect_coordinators`. Stops the server, starts it on a healthy disk
// and connects them again. Returns where everyone stands.
pub fn restart_after(outage: Outage) -> Text {
  match outage {
    :shutdown => send_sigterm()
    :crash => kill()
    :power_cut => power_loss()
  }

  set_disk_fault(:ok)
  for connection in ["desk", "office"] { close(connection) }
  start([])
  connect_coordinators()
}

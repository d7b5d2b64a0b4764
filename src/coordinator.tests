import codec
import tasks
import server/scenarios { checkpoint, send_sigterm, set_disk_fault, wait, write_bytes }
import ./scenes { ask, exchange, log_in, register, secret, send, with_server }
import ./terms { Secret }

with scenarios

test "a climber is listed from registration until removal" {
  with_server(() => {
    for name in ["bo", "ann"] { register(name) }
    expect ask("status")
      == "climber ann ok 60 2027-03-01T09:02:30Z\nclimber bo ok 60 2027-03-01T09:02:30Z\nok\n"
    expect ask("remove ann") == "ok\n"
    expect ask("remove ann") == "error unknown_name\n"
    expect ask("status") == "climber bo ok 60 2027-03-01T09:02:30Z\nok\n"
  })
}

test "a registration can be repeated, but not changed" {
  with_server(() => {
    register("ann")
    register("ann")
    expect ask("register ann 61 {secret}") == "error name_taken\n"
    expect ask("register ann 60 {secret}ff") == "error name_taken\n"
  })
}

test "an allowance is up to a day, and lasts as long as its registration" {
  with_server(() => {
    register("ann")
    log_in("desk")
    for (command, reply) in [
      ("allow ann", "allowance 0\nok"),
      ("allow ann 86400", "ok"),
      ("allow ann 86401", "error bad_allowance"),
      ("allow ann -1", "error bad_allowance"),
      ("allow ann 1.5", "error bad_allowance"),
      ("allow zed 5", "error unknown_name"),
      ("allow zed", "error unknown_name"),
      ("allow Ann 5", "error bad_name"),
      ("allow Ann", "error bad_name"),
      ("register ann 60 {secret}", "ok"),
      ("allow ann", "allowance 86400\nok"),
      ("status", "climber ann ok 60 2027-03-01T09:02:30Z\nok"),
      ("remove ann", "ok"),
      ("register ann 60 {secret}", "ok"),
      ("allow ann", "allowance 0\nok"),
    ] {
      expect send("desk", "{command}\n") == "{reply}\n"
    }
  })
}

test "when two coordinators register one name at once, only one succeeds" {
  with_server(() => {
    for i in 0..2 { log_in("desk-{i}") }
    replies = simulate(
      only: [],
      () => tasks.map_index(2, i => send("desk-{i}", "register ann {60 + i} {secret}\n")),
    )
    expect replies.sorted() == ["error name_taken\n", "ok\n"]
  })
}

test "a reply isn't held back while a later command waits for the disk" {
  with_server(() => {
    register("ann")
    log_in("desk")
    set_disk_fault(:full)
    expect exchange(
      "desk",
      "status\nregister bo 60 {secret}\nremove ann\nregister cy 60 {secret}\n",
    ) == "climber ann ok 60 2027-03-01T09:02:30Z\nok\n"
    for _ in 0..3 {
      wait(5s)
      expect exchange("desk", "") == "unsaved\n"
    }
  })
}

test "nothing runs without a login" {
  with_server(() => {
    register("ann")
    (first_line, reason) = each(("status", "login_first"), ("login {secret}", "bad_token"))
    command = each(
      "remove ann",
      "register bo 60 {secret}",
      "allow ann 5",
      "allow ann",
      "wake ann",
      "check ann",
      "status",
      "history",
      "watch",
    )
    reply = write_bytes("stranger", "{first_line}\n{command}\n", 10s)
    expect reply.bytes() == "error {reason}\n" and reply.is_closed()
    expect ask("status") == "climber ann ok 60 2027-03-01T09:02:30Z\nok\n"
  })
}

test "a bad argument is named, and a line that isn't a command closes the connection" {
  with_server(() => {
    log_in("desk")
    expect send("desk", "register Ann 60 {secret}\n") == "error bad_name\n"
    expect send("desk", "wake Ann\n") == "error bad_name\n"
    expect send("desk", "wake zed\n") == "error unknown_name\n"
    expect send("desk", "register ann 0 {secret}\n") == "error bad_interval\n"
    expect send("desk", "register ann 60 abcd\n") == "error bad_secret\n"

    reply = write_bytes("desk", "{each("hello", "x".repeat(2_000))}\nstatus\n", 10s)
    expect reply.bytes() == "error bad_command\n" and reply.is_closed()
  })
}

test "a shutdown doesn't wait for a coordinator who's idle or watching" {
  with_server(() => {
    log_in("idle")
    _ = scenes.watch("watcher")
    since = checkpoint()
    send_sigterm()
    expect since.exit_codes() == [0] and checkpoint().at - since.at < 1000
  })
}

test "no reply or log line depends on a secret, or on how close a guess is" (key: Secret, at: u8) {
  var near_miss = copy key
  near_miss[Int(at) % key.size] ^= 1
  (right, wrong) = (codec.hex(key), codec.hex(near_miss))
  standings = "climber ann ok 60 2027-03-01T09:02:30Z\nok\n"

  with_server(() => {
    since = checkpoint()
    log_in("desk")
    for (command, reply) in [
      ("register ann 60 {right}", "ok\n"),
      ("register ann 60 {right}", "ok\n"),
      ("register ann 60 {wrong}", "error name_taken\n"),
      ("register ann 61 {right}", "error name_taken\n"),
      ("register ann 60 {right}0", "error bad_secret\n"),
      ("status", standings),
      ("history", "event ann registered 2027-03-01T09:00:00Z\nok\n"),
      ("watch", standings),
    ] {
      expect send("desk", "{command}\n") == reply
    }

    expect ask("remove ann") == "ok\n"
    logged = since.log_lines().filter(line => not line.starts_with("journal: state wasn't in data"))
    expect logged == ["climber ann: registered", "climber ann: removed"]
  })
}

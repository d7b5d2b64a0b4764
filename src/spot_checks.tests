// Spot checks, on the whole server. Times count from the registration, as in `at(3)`.
import tasks
import server/scenarios { kill, power_loss, set_disk_fault, start, write_bytes }
import ./packet { Nonce }
import ./scenes {
  ask, call, check_in, exchange, fetch_challenge, hello, log_in, news, next_challenge,
  restart_after, secret, send, signed, with_server,
}
import ./timeline { at, expect_challenge, expect_event, expect_steps, request, set_out, wait_until }

with scenarios

fn answer(name: Str, nonce: Nonce) { expect call(name, signed(:answer, nonce, name)) is none }

// Registers a climber whose device answers at once, and returns that challenge's nonce.
fn set_out_and_answer(name: Str, interval: Int, allowance: Int = 0) -> Nonce {
  nonce = set_out(name, interval, allowance)
  answer(name, nonce)
  nonce
}

fn spot_check(name: Str) -> Nonce {
  expect send("office", "check {name}\n") == "ok\n"
  next_challenge(name).nonce
}

test "a spot check is sent at once, and the usual steps follow" {
  with_server(() => {
    first = set_out_and_answer("hal", 2)
    expect ask("status") == "climber hal ok 2 {at(7)}\nok\n"
    wait_until(1s)
    nonce = spot_check("hal")
    expect nonce != first and fetch_challenge("hal").nonce == nonce

    expect call("relay", signed(:answer, first, "hal")) is none
    expect ask("status") == "climber hal ok 2 {at(6)}\nok\n"
    expect_steps("hal", overdue: 2s, warning: 4s, emergency: 6s)
  })
}

test "after an answer, the next check is due an interval after the spot check" {
  with_server(() => {
    _ = set_out_and_answer("ida", 4)
    expect ask("status") == "climber ida ok 4 {at(14)}\nok\n"
    wait_until(1s)
    nonce = spot_check("ida")
    expect ask("status") == "climber ida ok 4 {at(11)}\nok\n"

    wait_until(2s)
    _ = call("ida", signed(:answer, nonce, "ida"))
    while call("ida", []) is some(resent) { expect resent.nonce == nonce }
    expect ask("status") == "climber ida ok 4 {at(15)}\nok\n"
    expect_challenge("ida", 5s)
    expect ask("history") == "event ida registered {at(0)}\nok\n"
  })
}

test "a spot check can be answered with a request for a rest" {
  with_server(() => {
    _ = set_out_and_answer("jo", 2, allowance: 60)
    wait_until(1s)
    expect request("jo", spot_check("jo"), 4) == 4
    expect news("desk") == ["jo resting"]
    expect_event("jo rest_over", 5s)
    expect ask("allow jo") == "allowance 60\nok\n"
  })
}

test "a spot check outlasts a crash" {
  with_server(() => {
    _ = set_out_and_answer("kit", 3600)
    expect ask("status") == "climber kit ok 3600 {at(12_600)}\nok\n"
    wait_until(1s)
    expect send("office", "check kit\n") == "ok\n"
    if each(false, true) { power_loss() } else { kill() }
    start([])
    expect ask("status") == "climber kit ok 3600 {at(9001)}\nok\n"
    _ = fetch_challenge("kit")
  })
}

test "a spot check on someone else changes nothing for me" {
  with_server(() => {
    _ = set_out_and_answer("lee", 3600)
    expect send("office", "register max 3600 {secret}\n") == "ok\n"
    _ = check_in("max")
    wait_until(1s)
    expect spot_check("lee") == fetch_challenge("lee").nonce
    expect call("max", hello("max"), limit: 1s) is none
    expect ask("status") == "climber lee ok 3600 {at(9001)}\nclimber max ok 3600 {at(12_600)}\nok\n"
  })
}

test "a spot check needs a login and one known name" {
  with_server(() => {
    _ = set_out_and_answer("max", 3600)
    expect send("office", "check zed\n") == "error unknown_name\n"
    expect send("office", "check Lee\n") == "error bad_name\n"
    for (connection, line, reason) in [
      ("office", each("check", "check max max"), "bad_command"),
      ("stranger", "check max", "login_first"),
    ] {
      reply = write_bytes(connection, "{line}\n", 10s)
      expect reply.bytes() == "error {reason}\n" and reply.is_closed()
    }

    expect call("max", hello("max"), limit: 1s) is none
  })
}

test "a spot check that can't be saved is sent at once all the same, and a crash undoes it" {
  with_server(() => {
    first = set_out_and_answer("ned", 3600)
    wait_until(1s)
    set_disk_fault(:full)
    expect exchange("office", "check ned\n") == ""
    expect next_challenge("ned").nonce != first
    wait_until(5.8s)
    expect exchange("office", "") == ""
    wait_until(6s)
    expect exchange("office", "") == "unsaved\n"
    expect ask("status") == "climber ned ok 3600 {at(9001)}\nok\n"

    // Nothing more changes, but the first spot check still isn't on disk.
    expect ask("check ned") == "unsaved\n"
    _ = restart_after(:power_cut)
    expect ask("status") == "climber ned ok 3600 {at(12_600)}\nok\n"
  })
}

test "whatever fails, a spot check that got `ok` is kept" {
  with_server(() => {
    _ = set_out_and_answer("ann", 3600)
    reply = simulate(() => send("office", "check ann\n"))
    power_loss()
    start([])
    if reply == "ok\n" { _ = fetch_challenge("ann") }
  })
}

test "a grant of 0 isn't repeated after a spot check" {
  with_server(() => {
    first = set_out("ann", 60, allowance: 0)
    expect request("ann", first, 600) == 0
    expect spot_check("ann") != first
    expect call("relay", signed(:request(600), first, "ann")) is none
  })
}

test "after a restart, a spot check is only sent once the device has answered again" {
  with_server(() => {
    _ = set_out_and_answer("zoe", 3600)
    _ = restart_after(:shutdown)
    expect send("office", "check zoe\n") == "ok\n"
    expect call("zoe", [], limit: 1s) is none

    nonce = fetch_challenge("zoe").nonce
    answer("zoe", nonce)
    expect spot_check("zoe") != nonce
  })
}

test "a spot check is sent again each minute, however long the interval" {
  with_server(() => {
    _ = set_out_and_answer("abe", 3600)
    wait_until(1s)
    nonce = spot_check("abe")
    for moment in [61s, 121s] {
      wait_until(moment - 10ms)
      expect call("abe", [], limit: 10ms) is none
      expect next_challenge("abe", 500ms).nonce == nonce
    }
  })
}

// ## A check that's already due

test "a second spot check sends the same challenge again, and an answer on its way still counts" {
  with_server(() => {
    _ = set_out_and_answer("ann", 3600)
    wait_until(1s)
    nonce = spot_check("ann")
    wait_until(10s)
    expect call("ann", []) is none
    expect spot_check("ann") == nonce
    expect call("ann", [], limit: 5s) is none
    expect ask("status") == "climber ann ok 3600 {at(9001)}\nok\n"

    answer("ann", nonce)
    expect ask("status") == "climber ann ok 3600 {at(12_601)}\nok\n"
    expect news("desk") == []
  })
}

test "repeated spot checks on a silent climber put off no step, and end no alarm" {
  with_server(() => {
    _ = set_out("ann", 2, allowance: 0)
    for (step, moment) in [("overdue", 1s), ("warning", 3s), ("emergency", 5s)] {
      wait_until(moment - 500ms)
      expect send("office", "check ann\n") == "ok\n"
      expect_event("ann {step}", moment)
      expect send("office", "check ann\n") == "ok\n"
      expect ask("status") == "climber ann {step} 2 {at(5)}\nok\n"
    }

    expect news("desk") == []
    _ = restart_after(:power_cut)
    expect ask("status") == "climber ann emergency 2 {at(5)}\nok\n"
  })
}

test "when two coordinators order a spot check as the device answers, that answer counts" {
  with_server(() => {
    first = set_out("ann", 60, allowance: 0)
    log_in("second")
    wait_until(10s)
    (one, other, _) = simulate(
      only: [],
      () => tasks.all(
        () => send("office", "check ann\n"),
        () => send("second", "check ann\n"),
        () => call("ann", signed(:answer, first, "ann")),
      ),
    )
    expect one == "ok\n" and other == "ok\n"

    // There's a new check only if a spot check came after the answer.
    challenge = call("asker", hello("ann"))
    expect challenge?.nonce != first
    emergency_at = if challenge is none { at(210) } else { at(160) }
    expect ask("status") == "climber ann ok 60 {emergency_at}\nok\n"
    expect news("desk") == []
  })
}

// ## A request from before the spot check

// The climber's request for eight hours is held up until after a spot check.
fn hold_up_request(name: Str) -> Nonce {
  first = set_out(name, 4, allowance: 28_800)
  wait_until(1s)
  expect send("office", "check {name}\n") == "ok\n"
  wait_until(1.5s)
  expect request(name, first, 28_800) == 0
  first
}

test "a request to a challenge that a spot check found waiting is a plain answer" {
  with_server(() => {
    first = hold_up_request("rae")
    wait_until(2s)
    expect request("rae", first, 28_800) == 0
    expect ask("allow rae") == "allowance 28800\nok\n"
    expect_challenge("rae", 4s)
    expect_steps("rae", overdue: 6s, warning: 10s, emergency: 14s)
  })
}

test "a later challenge can start a rest, and so can a spot check's, until another finds it" {
  with_server(() => {
    _ = hold_up_request("sam")
    expect_challenge("sam", 4s)
    expect request("sam", fetch_challenge("sam").nonce, 60) == 60
    wait_until(5s)
    expect request("sam", spot_check("sam"), 60) == 60
    expect news("desk") == ["sam resting", "sam rest_over", "sam resting"]

    wait_until(6s)
    nonce = spot_check("sam")
    wait_until(6.5s)
    expect spot_check("sam") == nonce
    wait_until(7s)
    expect request("sam", nonce, 60) == 0
    expect_challenge("sam", 10s)
    expect news("desk") == ["sam rest_over"]
  })
}

test "once the challenge that a spot check found has expired, the next can start a rest" {
  with_server(() => {
    first = set_out("yan", 4, allowance: 60)
    wait_until(1s)
    expect send("office", "check yan\n") == "ok\n"
    expect_event("yan overdue", 2s)
    wait_until(4.5s)
    expect request("yan", first, 60) is none

    wait_until(5s)
    second = fetch_challenge("yan").nonce
    expect second != first and request("yan", second, 60) == 60
    expect news("desk") == ["yan recovered", "yan resting"]
  })
}

test "when a request and a spot check race, the climber isn't left resting" {
  with_server(() => {
    first = set_out("ann", 60, allowance: 600)
    (reply, _) = simulate(
      only: [],
      () => tasks.all(
        () => send("office", "check ann\n"),
        () => call("ann", signed(:request(600), first, "ann")),
      ),
    )
    expect reply == "ok\n" and ask("status").starts_with("climber ann ok ")
  })
}

// ## A climber who's resting

test "a spot check ends a rest, whose end is announced, and the steps count from then" {
  with_server(() => {
    first = set_out("ann", 2, allowance: 60)
    expect request("ann", first, 30) == 30
    expect news("desk") == ["ann resting"]
    wait_until(10s)
    expect spot_check("ann") != first
    expect exchange("desk", "") == "event ann rest_over {at(10)}\n"
    expect ask("status") == "climber ann ok 2 {at(15)}\nok\n"
    expect call("relay", signed(:request(30), first, "ann")) is none

    expect_event("ann overdue", 11s)
    _ = restart_after(:power_cut)
    expect_event("ann warning", 13s)
    expect_event("ann emergency", 15s)
    expect ask("allow ann") == "allowance 60\nok\n"
  })
}

test "a grant that's still unsaved at a spot check is never sent" {
  with_server(() => {
    first = set_out("ann", 60, allowance: each(0, 600))
    set_disk_fault(:full)
    expect request("ann", first, 600) is none
    expect exchange("office", "check ann\n") == ""
    set_disk_fault(:ok)
    for _ in 0..3 { _ = next_challenge("ann", 7s) }
    expect exchange("office", "") == "ok\n"
  })
}

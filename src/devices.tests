import server/scenarios { checkpoint, move_clock, wait }
import ./packet { Nonce, Packet }
import ./scenes {
  answer_to, ask, call, check_in, fetch_challenge, hello, news, next_challenge, register, signed,
  stage_of, watch, with_server,
}

with scenarios

test "a device that answers is sent a new challenge for each check, and raises no alarm" {
  with_server(() => {
    register("ann")
    _ = watch("desk")
    _ = check_in("ann")

    var nonces = Set<Nonce>()
    for _ in 0..5 {
      expect call("ann", [], limit: 58s) is none
      challenge = next_challenge("ann", 3s)
      expect nonces.add(challenge.nonce)
      expect call("ann", answer_to(challenge)) is none
    }

    expect news("desk") == []
  })
}

test "a challenge is sent ten times, and then a new one takes its place" {
  with_server(() => {
    register("ann")
    _ = check_in("ann")
    first = next_challenge("ann", 61s)
    for _ in 1..10 { expect next_challenge("ann", 7s) == first }
    expect next_challenge("ann", 7s).nonce != first.nonce
  })
}

test "replayed, stale and junk calls don't put off any step" {
  with_server(() => {
    register("ann")
    used = check_in("ann")
    wait(1m)
    held_back = answer_to(fetch_challenge("ann"))
    _ = watch("desk")

    since = checkpoint()
    for _ in 0..32 {
      for bytes in [used, hello("ann"), used[..40], "junk".bytes, "x".repeat(2_000).bytes] {
        _ = call("attacker", bytes)
      }

      if checkpoint().at - since.at > 60_000 { _ = call("attacker", held_back) }
      wait(5s)
    }

    expect scenes.send("desk", "").lines().filter(line => line != "alive") == [
      "event ann overdue 2027-03-01T09:01:30Z",
      "event ann warning 2027-03-01T09:02:30Z",
      "event ann emergency 2027-03-01T09:03:30Z",
    ]
  })
}

test "an answer that's held back gains no time" {
  with_server(() => {
    register("ann")
    answer = answer_to(fetch_challenge("ann"))
    wait(each(0s, 58s))
    _ = call("ann", answer)
    expect ask("status") == "climber ann ok 60 2027-03-01T09:03:30Z\nok\n"
  })
}

test "copies of an answer that arrive together end an emergency once" {
  with_server(() => {
    register("ann")
    move_clock(160s)  // Waiting would leave time to try fewer orders.
    wait(200ms)
    _ = watch("desk")
    answer = answer_to(fetch_challenge("ann"))
    simulate(only: [], () => { _ = tasks.map_index(3, i => call("relay-{i}", answer)) })
    expect news("desk") == ["ann recovered"]
    expect ask("status") == "climber ann ok 60 2027-03-01T09:06:10Z\nok\n"
  })
}

test "a replay can't divert the challenges, but a device can move" {
  with_server(() => {
    register("ann")
    used = check_in("ann")
    for bytes in [used, hello("ann")] { expect call("attacker", bytes) is none }

    challenge = next_challenge("ann", 61s)
    expect call("attacker", [], limit: 10s) is none
    expect call("moved", hello("ann")) == challenge
    _ = call("moved", answer_to(challenge))
    expect next_challenge("ann", 61s, device: "moved").nonce != challenge.nonce
  })
}

test "an answer is only good for its own climber and registration, even with the same secret" {
  with_server(() => {
    for name in ["ann", "bo"] { register(name) }
    challenge = fetch_challenge("ann")
    _ = call("ann", signed(:answer, challenge.nonce, "bo"))
    expect ask("remove ann") == "ok\n"
    register("ann")
    _ = call("ann", answer_to(challenge))

    wait(31s)
    expect stage_of("ann") == "overdue" and stage_of("bo") == "overdue"
  })
}

test "a stranger gets no reply, and nor does a challenge that's sent back" {
  with_server(() => {
    register("ann")
    var forged = hello("ann")
    forged[5] ^= 1
    challenge = fetch_challenge("ann")
    for bytes in [forged, hello("nobody"), challenge.bytes()] {
      expect call("stranger", bytes) is none
    }

    wait(31s)
    expect stage_of("ann") == "overdue"
  })
}

test "a removed climber's device is sent nothing more" {
  with_server(() => {
    register("ann")
    _ = check_in("ann")
    expect ask("remove ann") == "ok\n"
    expect call("ann", hello("ann"), limit: 2m) is none
  })
}

test "a reply whose wait runs out is tried once more, and then dropped" {
  with_server(() => {
    register("ann")
    timeouts = each(1, 2)
    for _ in 0..timeouts { Udp.reply.answer_next(:timed_out) }
    expect (call("ann", hello("ann")) is none) == (timeouts == 2)
    _ = fetch_challenge("ann")
  })
}

// Rests, on the whole server. Times count from the registration, as in `at(3)`.
import tasks
import server/scenarios { checkpoint, kill, move_clock, power_loss, set_disk_fault, start, wait }
import ./scenes {
  ask, call, events_in, exchange, fetch_challenge, hello, log_in, news, next_challenge,
  restart_after, secret, send, signed, watch, with_server,
}
import ./timeline {
  at, expect_challenge, expect_event, expect_steps, request, seconds_in, set_out, wait_until,
}

with scenarios

test "a rest is announced and listed, has no challenge, and is followed by the usual steps" {
  with_server(() => {
    expect request("ann", set_out("ann", 1, allowance: 60), 3) == 3
    expect exchange("desk", "") == "event ann resting {at(0)} {at(3)}\n"
    expect ask("status") == "climber ann resting 1 {at(5)} {at(3)}\nok\n"
    expect watch("second") == "climber ann resting 1 {at(5)} {at(3)}\nok\n"
    wait_until(2s)
    expect call("ann", hello("ann"), limit: 800ms) is none

    expect_event("ann rest_over", 3s)
    _ = next_challenge("ann", 100ms)
    expect_steps("ann", overdue: 3.5s, warning: 4.5s, emergency: 5.5s)
  })
}

test "a rest counts from its challenge, and a new allowance doesn't affect it" {
  with_server(() => {
    nonce = set_out("bob", 2, allowance: 4)
    expect_event("bob overdue", 1s)
    wait_until(1.5s)
    expect request("bob", nonce, 4_294_967_295) == 4
    expect news("desk") == ["bob recovered", "bob resting"]
    wait_until(2s)
    expect ask("allow bob {each(0, 60)}") == "ok\n"
    expect_event("bob rest_over", 4s)
    expect ask("status") == "climber bob ok 2 {at(9)}\nok\n"
  })
}

test "an altered request doesn't count, and nor does one whose challenge is used up" {
  with_server(() => {
    nonce = set_out("di", 2, allowance: 60)
    var altered = signed(:request(30), nonce, "di")
    altered[24] = 60
    expect call("di", altered) is none
    expect call("di", signed(:answer, nonce, "di")) is none
    expect request("di", nonce, 30) is none
    expect_challenge("di", 2s)
    expect news("desk") == []
  })
}

test "a request for no more than the interval, or beyond the allowance, is a plain answer" {
  with_server(() => {
    first = set_out("cy", 2, allowance: 0)
    expect request("cy", first, 600) == 0 and request("cy", first, 600) == 0
    expect_challenge("cy", 2s)
    expect request("cy", first, 600) is none

    expect send("office", "allow cy 2\n") == "ok\n"
    expect request("cy", fetch_challenge("cy").nonce, 600) == 0
    expect_challenge("cy", 4s)
    expect news("desk") == []
  })
}

test "a repeat gets the same grant at its own address, and changes nothing" {
  with_server(() => {
    nonce = set_out("ann", 2, allowance: 60)
    expect request("ann", nonce, 30) == 30
    for seconds in [30, 60, 0] {
      reply = call("relay", signed(:request(u32(seconds)), nonce, "ann"))
      expect seconds_in(reply, "ann", nonce) == 30
    }

    var forged = signed(:request(30), nonce, "ann")
    forged[24] = 60
    other_nonce = signed(:request(30), List.filled(16, u8(0)), "ann")
    for bytes in [
      forged,
      other_nonce,
      signed(:answer, nonce, "ann"),
      signed(:grant(30), nonce, "ann"),
    ] {
      expect call("relay", bytes) is none
    }

    expect news("desk") == ["ann resting"]
    expect_challenge("ann", 30s)
    expect call("relay", signed(:request(30), nonce, "ann")) is none
  })
}

test "no grant is sent until it's on disk" {
  with_server(() => {
    nonce = set_out("gus", 2, allowance: 60)
    set_disk_fault(each(:full, :error))
    expect request("gus", nonce, 30) is none
    expect news("desk") == ["gus resting"]
    expect call("relay", signed(:request(30), nonce, "gus")) is none
    expect call("gus", [], limit: 2s) is none

    wait_until(3s)
    set_disk_fault(:ok)
    expect seconds_in(call("gus", [], limit: 1.2s), "gus", nonce) == 30
    expect call("gus", [], limit: 5s) is none and call("relay", []) is none
    power_loss()
    start([])
    expect ask("status") == "climber gus resting 2 {at(35)} {at(30)}\nok\n"
  })
}

test "a grant that's on disk is repeated while a later change can't be saved" {
  with_server(() => {
    nonce = set_out("ann", 2, allowance: 60)
    expect request("ann", nonce, 30) == 30
    set_disk_fault(:full)
    expect ask("allow ann 0") == "unsaved\n"
    expect request("ann", nonce, 30) == 30
  })
}

test "a grant isn't sent if its rest ran out before it was saved" {
  with_server(() => {
    nonce = set_out("ann", 10, allowance: 60)
    set_disk_fault(:full)
    expect request("ann", nonce, 20) is none
    expect_challenge("ann", 20s)
    set_disk_fault(:ok)
    for _ in 0..5 { _ = next_challenge("ann", 2s) }
  })
}

test "a grant outlasts a crash, even one of 0 seconds" {
  with_server(() => {
    granted = each(u32(0), u32(30))
    nonce = set_out("ann", 10, allowance: granted)
    expect request("ann", nonce, 30) == granted
    kill()
    start([])
    expect request("ann", nonce, 30) == granted
  })
}

test "a grant whose sync failed before a crash is only confirmed if it would outlast a power cut" {
  with_server(() => {
    nonce = set_out("ann", 10, allowance: 600)
    set_disk_fault(each(:error, :slow(5s)))
    expect request("ann", nonce, 600) is none
    kill()
    set_disk_fault(:ok)
    start([])
    granted = request("ann", nonce, 600)
    power_loss()
    start([])
    expect granted is none or ask("status").starts_with("climber ann resting ")
  })
}

test "whatever fails, a rest that was granted is kept" {
  with_server(() => {
    nonce = set_out("ann", 10, allowance: 86_400)
    reply = simulate(() => call("ann", signed(:request(86_400), nonce, "ann"), limit: 2s))
    power_loss()
    start([])
    if reply?.kind is some(:grant(_)) {
      expect seconds_in(reply, "ann", nonce) == 86_400
      expect events_in(ask("history")) == ["ann resting"]
    }
  })
}

test "a restart announces a rest that's still running, and only the steps after one that isn't" {
  with_server(() => {
    expect request("ann", set_out("ann", 10, allowance: 60), 60) == 60
    (downtime, line, events) = each(
      (50s, "resting 10 {at(85)} {at(60)}", List<Text>() + ["ann resting"]),
      (61s, "ok 10 {at(85)}", List<Text>()),
      (76s, "warning 10 {at(85)}", List<Text>() + ["ann overdue", "ann warning"]),
    )
    power_loss()
    wait(downtime)
    start([])
    expect ask("status") == "climber ann {line}\nok\n"
    expect events_in(ask("history")) == events
  })
}

test "a rest's end is announced and logged before the steps that come due with it" {
  with_server(() => {
    nonce = set_out("ann", 10, allowance: 60)
    since = checkpoint()
    _ = request("ann", nonce, 60)
    move_clock(1h)
    wait(1s)
    events = ["resting", "rest_over", "overdue", "warning", "emergency"]
    expect news("desk") == events.map(event => "ann {event}")
    expect since.log_lines().filter(line => line.starts_with("climber "))
      == events.map(event => "climber ann: {event}")
  })
}

test "setting the clock back doesn't lengthen a rest, whose end is shown as the clock now reads" {
  with_server(() => {
    _ = request("ann", set_out("ann", 10, allowance: 60), 60)
    move_clock(-1h)
    wait(58s)
    expect ask("status") == "climber ann resting 10 {at(85 - 3600)} {at(60 - 3600)}\nok\n"
    expect ask("history").ends_with(" resting {at(-3600)} {at(60 - 3600)}\nok\n")
    wait(2s)
    expect news("desk") == ["ann resting", "ann rest_over"]
  })
}

test "a climber who's removed and registered again has no rest, grant or allowance left" {
  with_server(() => {
    nonce = set_out("wes", 2, allowance: 60)
    expect request("wes", nonce, 60) == 60

    // Each exchange above took a tenth of a second, so the new deadlines count from 1 s.
    wait_until(1s)
    expect send("office", "remove wes\nregister wes 2 {secret}\n") == "ok\nok\n"
    expect send("office", "allow wes\n") == "allowance 0\nok\n"
    expect request("wes", nonce, 60) is none and call("wes", signed(:wake, nonce, "wes")) is none
    expect news("desk") == ["wes resting", "wes removed", "wes registered"]
    expect_steps("wes", overdue: 2s, warning: 4s, emergency: 6s)
  })
}

test "a registration that's repeated during a rest changes nothing, whether or not it matches" {
  with_server(() => {
    expect request("xia", set_out("xia", 2, allowance: 60), 4) == 4
    expect news("desk") == ["xia resting"]
    wait_until(1s)
    expect send("office", "register xia 2 {secret.upper_ascii()}\n") == "ok\n"
    expect send("office", "register xia 3 {secret}\n") == "error name_taken\n"
    expect ask("status") == "climber xia resting 2 {at(9)} {at(4)}\nok\n"
    expect_event("xia rest_over", 4s)
  })
}

// ## Ending a rest early

test "a device ends its rest, and no call from that one touches the next" {
  with_server(() => {
    name = "e".repeat(32)
    first = set_out(name, 2, allowance: 60)
    for seconds in [30, 30, 60] { expect request(name, first, u32(seconds)) == 30 }
    expect news("desk") == ["{name} resting"]

    wait_until(1s)
    challenge = call(name, signed(:wake, first, name), limit: 300ms) else panic("no challenge came")
    expect challenge.kind is :challenge and challenge.nonce != first
    expect request(name, challenge.nonce, 30) == 30
    expect exchange("desk", "")
      == "event {name} rest_over {at(1)}\nevent {name} resting {at(1)} {at(31)}\n"

    expect request(name, first, 30) is none and call(name, signed(:wake, first, name)) is none
    expect_event("{name} rest_over", 31s)
  })
}

test "a coordinator ends a rest after a crash, and the steps count from then" {
  with_server(() => {
    nonce = set_out("flo", 2, allowance: 60)
    expect request("flo", nonce, 30) == 30
    _ = restart_after(:power_cut)
    expect ask("status") == "climber flo resting 2 {at(35)} {at(30)}\nok\n"
    expect events_in(ask("history")) == ["flo resting"]
    expect ask("allow flo") == "allowance 60\nok\n"
    expect request("flo", nonce, 30) == 30

    wait_until(10s)
    expect send("office", "wake flo\n") == "ok\n"
    expect news("desk") == ["flo rest_over"]
    expect request("flo", nonce, 30) is none
    expect_event("flo overdue", 11s)
    expect ask("wake flo") == "error not_resting\n"
    expect_event("flo warning", 13s)
    expect_event("flo emergency", 15s)
  })
}

test "a device ends its rest after a crash, and that outlasts the next" {
  with_server(() => {
    nonce = set_out("ann", 10, allowance: 60)
    expect request("ann", nonce, 60) == 60
    _ = restart_after(:power_cut)
    wait_until(10s)
    expect call("ann", signed(:wake, nonce, "ann")) is none
    expect news("desk") == ["ann rest_over"]
    _ = restart_after(:power_cut)
    expect ask("status") == "climber ann ok 10 {at(35)}\nok\n"
    expect request("ann", nonce, 60) is none
  })
}

test "a wake that's forged, or isn't for a rest, does nothing" {
  with_server(() => {
    first = set_out("ann", 10, allowance: 60)
    expect call("ann", signed(:wake, first, "ann")) is none
    expect request("ann", first, 5) == 0
    expect call("ann", signed(:wake, first, "ann")) is none
    expect ask("wake ann") == "error not_resting\n"
    expect_challenge("ann", 10s)

    second = fetch_challenge("ann").nonce
    expect request("ann", second, 20) == 20
    var forged = signed(:answer, second, "ann")
    forged[4] = 'W'
    expect call("ann", forged) is none
    expect news("desk") == ["ann resting"]

    expect_event("ann rest_over", 30s)
    wait_until(34s)
    _ = call("ann", signed(:wake, second, "ann"))
    expect_event("ann overdue", 35s)
  })
}

test "a wake doesn't divert the challenges" {
  with_server(() => {
    nonce = set_out("ann", 10, allowance: 60)
    expect request("ann", nonce, 60) == 60
    expect call("relay", signed(:wake, nonce, "ann"), limit: 1s) is none
    _ = next_challenge("ann", 100ms)
  })
}

test "a device that gives up on its grant isn't sent it later" {
  with_server(() => {
    nonce = set_out("ann", 10, allowance: 60)
    set_disk_fault(each(:full, :slow(1s)))
    expect request("ann", nonce, 60) is none
    _ = call("ann", signed(:wake, nonce, "ann"))
    set_disk_fault(:ok)
    for _ in 0..5 { _ = next_challenge("ann", 2s) }
    expect news("desk").first_items(2) == ["ann resting", "ann rest_over"]
  })
}

test "an early ending that isn't saved says so, and a crash brings the rest back" {
  with_server(() => {
    expect request("ann", set_out("ann", 60, allowance: 90), 90) == 90
    set_disk_fault(:full)
    expect ask("wake ann") == "unsaved\n"
    expect news("desk") == ["ann resting", "ann rest_over"]
    _ = restart_after(:power_cut)
    expect ask("status") == "climber ann resting 60 {at(240)} {at(90)}\nok\n"
  })
}

test "when two coordinators and a device end one rest at once, it ends once" {
  with_server(() => {
    nonce = set_out("ann", 10, allowance: 60)
    expect request("ann", nonce, 60) == 60
    log_in("second")
    (first, second, _) = simulate(
      only: [],
      () => tasks.all(
        () => send("office", "wake ann\n"),
        () => send("second", "wake ann\n"),
        () => call("relay", signed(:wake, nonce, "ann")),
      ),
    )
    replies = [first, second].sorted()
    expect replies[0] == "error not_resting\n" and replies[1] is "ok\n" | "error not_resting\n"
    expect news("desk") == ["ann resting", "ann rest_over"]
  })
}

import server/scenarios { checkpoint, close, move_clock, wait }
import ./scenes {
  ask, events_in, exchange, news, register, secret, send, stage_of, watch, with_server,
}

with scenarios

test "a climber escalates with no traffic at all, and registering again doesn't put it off" {
  with_server(() => {
    register("ann")
    wait(28s)
    expect stage_of("ann") == "ok"
    for (gap, stage) in [(2s, "overdue"), (1m, "warning"), (1m, "emergency")] {
      register("ann")
      wait(gap)
      expect stage_of("ann") == stage
    }
  })
}

test "every watcher is told of each step on time, and so is the log" {
  with_server(() => {
    since = checkpoint()
    register("ann")
    for desk in ["first", "second"] { _ = watch(desk) }
    wait(3m)

    for desk in ["first", "second"] {
      expect send(desk, "").lines().filter(line => line != "alive") == [
        "event ann overdue 2027-03-01T09:00:30Z",
        "event ann warning 2027-03-01T09:01:30Z",
        "event ann emergency 2027-03-01T09:02:30Z",
      ]
    }

    expect since.was_logged("emergency")
  })
}

test "a coordinator who was away learns where everyone stands, and what they missed" {
  with_server(() => {
    _ = watch("desk")
    register("ann")
    expect news("desk") == ["ann registered"]
    close("desk")

    wait(2m)
    expect watch("desk") == "climber ann warning 60 2027-03-01T09:02:30Z\nok\n"
    expect events_in(ask("history")) == ["ann registered", "ann overdue", "ann warning"]
    wait(1m)
    expect news("desk") == ["ann emergency"]
  })
}

test "a removal is announced, and ends the checks" {
  with_server(() => {
    register("ann")
    _ = watch("desk")
    expect ask("remove ann") == "ok\n"
    wait(3m)
    expect news("desk") == ["ann removed"]
  })
}

test "a watcher hears from the server when there's no news, and can't run commands" {
  with_server(() => {
    expect watch("desk") == "ok\n"
    expect send("desk", "status\n") == "error watching\n"
    wait(6m)
    expect send("desk", "") == "alive\n".repeat(24)
  })
}

test "a watcher who sends keep-alives of their own still hears from the server" {
  with_server(() => {
    _ = watch("desk")
    var heard = ""
    for _ in 0..5 {
      wait(10s)
      heard += exchange("desk", "\n")
    }

    refusal = "error watching"
    expect heard.lines() == [refusal, "alive", refusal, "alive", refusal, refusal, "alive", refusal]
  })
}

type Turn = listen | send_line | send_part_of_line | news
type Turns = List<Turn> where it.size <= 14

// Turns start 7 seconds apart, so in so few of them no heartbeat is due just as one starts.
test "whatever a watcher sends, they get `alive` after each 15 seconds of silence" (turns: Turns) {
  with_server(() => {
    _ = watch("desk")
    start = checkpoint().at
    var silent_for = 0
    for at, turn in turns {
      match turn {
        :listen => {}
        :send_line => expect exchange("desk", "status\n") == "error watching\n"
        :send_part_of_line => expect exchange("desk", "x") == "error watching\n"
        :news => expect ask("register climber-{at} 3600 {secret}") == "ok\n"
      }

      wait(Duration.from_ms(start + 7_000 * at + 6_500 - checkpoint().at))
      heard = exchange("desk", "")
      wait(Duration.from_ms(start + 7_000 * (at + 1) - checkpoint().at))

      silent_for = if turn is :news { 7 } else { silent_for + 7 }
      if turn is :news {
        expect heard.lines().size == 1 and events_in(heard) == ["climber-{at} registered"]
      } else if silent_for > 15 {
        expect heard == "alive\n"
        silent_for -= 15
      } else {
        expect heard == ""
      }
    }
  })
}

test "steps that come due together are each sent and logged, and the history keeps their times" {
  with_server(() => {
    register("ann")
    _ = watch("desk")
    since = checkpoint()
    move_clock(1h)
    wait(1m)

    steps = ["overdue", "warning", "emergency"]
    expect news("desk") == steps.map(step => "ann {step}")
    expect since.log_lines().filter(line => line.starts_with("climber "))
      == steps.map(step => "climber ann: {step}")
    expect ask("history")
      == "event ann registered 2027-03-01T09:00:00Z\n"
        + steps.map(step => "event ann {step} 2027-03-01T10:00:00Z\n").join("")
        + "ok\n"
  })
}

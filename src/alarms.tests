import server/scenarios { checkpoint, close, move_clock, wait }
import ./scenes { ask, events_in, news, register, send, stage_of, watch, with_server }

with scenarios

test "a climber escalates with no traffic at all, and registering again doesn't put it off" {
  with_server(() => {
    register("ann")
    wait(28s)
    expect stage_of("ann") == "ok"
    for (gap, stage) in [(2s, "overdue"), (1m, "warning"), (1m, "emergency")] {
      register("ann")
      wait(gap)
      expect stage_of("ann") == stage
    }
  })
}

test "every watcher is told of each step on time, and so is the log" {
  with_server(() => {
    since = checkpoint()
    register("ann")
    for desk in ["first", "second"] { _ = watch(desk) }
    wait(3m)

    for desk in ["first", "second"] {
      expect send(desk, "").lines().filter(line => line != "alive") == [
        "event ann overdue 2027-03-01T09:00:30Z",
        "event ann warning 2027-03-01T09:01:30Z",
        "event ann emergency 2027-03-01T09:02:30Z",
      ]
    }

    expect since.was_logged("emergency")
  })
}

test "a coordinator who was away learns where everyone stands, and what they missed" {
  with_server(() => {
    _ = watch("desk")
    register("ann")
    expect news("desk") == ["ann registered"]
    close("desk")

    wait(2m)
    expect watch("desk") == "climber ann warning 60 2027-03-01T09:02:30Z\nok\n"
    expect events_in(ask("history")) == ["ann registered", "ann overdue", "ann warning"]
    wait(1m)
    expect news("desk") == ["ann emergency"]
  })
}

test "a removal is announced, and ends the checks" {
  with_server(() => {
    register("ann")
    _ = watch("desk")
    expect ask("remove ann") == "ok\n"
    wait(3m)
    expect news("desk") == ["ann removed"]
  })
}

test "steps that come due together are each sent and logged, and the history keeps their times" {
  with_server(() => {
    register("ann")
    _ = watch("desk")
    since = checkpoint()
    move_clock(1h)
    wait(1m)

    steps = ["overdue", "warning", "emergency"]
    expect news("desk") == steps.map(step => "ann {step}")
    expect since.log_lines().filter(line => line.starts_with("climber "))
      == steps.map(step => "climber ann: {step}")
    expect ask("history")
      == "event ann registered 2027-03-01T09:00:00Z\n"
        + steps.map(step => "event ann {step} 2027-03-01T10:00:00Z\n").join("")
        + "ok\n"
  })
}

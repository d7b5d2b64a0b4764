import server/scenarios { kill, move_clock, start, wait }
import ./scenes { answer_to, ask, call, check_in, fetch_challenge, register, stage_of, with_server }

with scenarios

test "setting the clock back puts nothing off, and times are shown as it now reads" {
  with_server(() => {
    register("ann")
    answer = answer_to(fetch_challenge("ann"))
    move_clock(-1h)
    wait(61s)
    _ = call("ann", answer)
    wait(90s)
    expect ask("status") == "climber ann emergency 60 2027-03-01T08:02:30Z\nok\n"
  })
}

test "setting the clock back and then right again raises no alarm" {
  with_server(() => {
    register("ann")
    move_clock(-1h)
    wait(1s)
    move_clock(1h)
    wait(1s)
    expect ask("status") == "climber ann ok 60 2027-03-01T09:02:30Z\nok\n"
  })
}

test "a crash just after the clock is put right raises no alarm" {
  with_server(() => {
    register("ann")
    move_clock(-1h)
    wait(1s)
    move_clock(1h)
    wait(5s)
    kill()
    start([])
    expect ask("status") == "climber ann ok 60 2027-03-01T09:02:30Z\nok\n"
  })
}

test "a jump forward counts as time that has passed, and a climber can recover from it" {
  with_server(() => {
    register("ann")
    move_clock(1h)
    wait(1s)
    expect stage_of("ann") == "emergency"
    _ = check_in("ann")
    expect stage_of("ann") == "ok"
  })
}

test "after the clock was set back, the time that the server is down still counts" {
  with_server(() => {
    register("ann")
    move_clock(-1h)
    uptime = each(11s, 500ms)  // The second is too soon for the regular save.
    wait(uptime)
    kill()
    wait(151s - uptime)
    start([])
    expect stage_of("ann") == "emergency"
  })
}

test "if the clock is set back while the server is down, it carries on from where it was" {
  with_server(() => {
    register("ann")
    wait(145s)
    kill()
    move_clock(-24h)
    start([])
    expect stage_of("ann") == "warning"
    wait(15s)
    expect stage_of("ann") == "emergency"
  })
}

test "after a start with the clock set back, the next time that the server is down counts" {
  with_server(() => {
    register("ann")
    kill()
    move_clock(-24h)
    start([])
    wait(500ms)
    kill()
    wait(150s)
    start([])
    expect stage_of("ann") == "emergency"
  })
}

type Hours = u8 where it <= 3
type Seconds = u8 where it <= 20
type Mishap = make_slow_by(Hours) | pass(Seconds) | crash_for(Seconds)
type Mishaps = List<Mishap> where it.size <= 8

// The clock is only set while the server is up to see it, and never ahead of the true time. So the
// server can always know how much time has really passed.
test "no mix of crashes and a clock that's slow or right moves a deadline either way" (
  mishaps: Mishaps,
) {
  set_time_limit(120s)
  with_server(() => {
    register("ann")
    var hours_slow = 0
    for mishap in mishaps {
      match mishap {
        :make_slow_by(hours) => {
          move_clock(1h * (hours_slow - hours))
          hours_slow = hours
          wait(500ms)
        }
        :pass(seconds) => wait(1s * seconds)
        :crash_for(seconds) => {
          kill()
          wait(1s * seconds)
          start([])
        }
      }

      expect ask("status").ends_with(" 60 2027-03-01T0{9 - hours_slow}:02:30Z\nok\n")
    }
  })
}

import server/scenarios {
  checkpoint, kill, move_clock, power_loss, send_sigterm, set_disk_fault, start, wait, write_file,
}
import ./scenes {
  answer_to, ask, call, check_in, events_in, fetch_challenge, log_in, news, register, secret, send,
  stage_of, watch, with_server,
}

with scenarios

test "registrations, removals and check-ins outlast a restart, which moves no deadline" {
  with_server(() => {
    for name in ["ann", "bo", "cy"] { register(name) }
    _ = check_in("ann")
    expect ask("remove cy") == "ok\n"
    before = ask("status")

    if each(true, false) { power_loss() } else { send_sigterm() }
    wait(10s)
    start([])
    expect ask("status") == before
  })
}

test "an allowance is confirmed only once it's saved, and then outlasts a power cut" {
  with_server(() => {
    register("ann")
    set_disk_fault(:full)
    for _ in 0..2 { expect ask("allow ann 600") == "unsaved\n" }
    expect ask("allow ann") == "allowance 600\nok\n"

    set_disk_fault(:ok)
    expect ask("allow ann 600") == "ok\n"
    power_loss()
    start([])
    expect ask("allow ann") == "allowance 600\nok\n"
  })
}

// The last build without rests wrote these, after registering Ann.
const data_before_rests = embed "../test/data_before_rests/"

test "data from before there were rests still opens, and allows none" {
  with_server(() => {
    kill()
    for (name, bytes) in data_before_rests { write_file("data/{name}", bytes) }
    start([])
    expect ask("status") == "climber ann ok 31536000 2029-07-06T21:19:47Z\nok\n"
    expect ask("allow ann") == "allowance 0\nok\n"
    _ = check_in("ann")
  })
}

test "time goes on while the server is down, and a device finds it again" {
  with_server(() => {
    register("ann")
    kill()
    wait(5m)
    start([])
    expect watch("desk") == "climber ann emergency 60 2027-03-01T09:02:30Z\nok\n"
    expect events_in(ask("history")) == ["ann overdue", "ann warning", "ann emergency"]

    _ = check_in("ann")
    expect news("desk") == ["ann recovered"]
  })
}

test "an answer from before a crash doesn't count after it" {
  with_server(() => {
    register("ann")
    answer = answer_to(fetch_challenge("ann"))
    if each(true, false) {
      set_disk_fault(:full)
      _ = call("ann", answer)  // It counts, but that's never saved.
    }

    kill()
    set_disk_fault(:ok)
    start([])
    _ = call("ann", answer)
    expect ask("status") == "climber ann ok 60 2027-03-01T09:02:30Z\nok\n"
  })
}

// A blocked write stops every core of a scene, so a disk that hangs is tried on the built program,
// by test/stalled_writes.py and slow/stalled_syncs.py.
test "a failing disk stops neither check-ins nor alarms, and saving resumes" {
  with_server(() => {
    register("ann")
    set_disk_fault(each(:full, :error, :slow(6s)))
    expect ask("register bo 60 {secret}") == "unsaved\n"
    _ = watch("desk")
    for _ in 0..3 {
      _ = check_in("bo")
      wait(1m)
    }

    expect news("desk") == ["ann overdue", "ann warning", "ann emergency"]

    set_disk_fault(:ok)
    wait(5m)
    before = ask("status")
    power_loss()
    start([])
    expect ask("status") == before
  })
}

test "a shutdown makes one last try at saving" {
  with_server(() => {
    set_disk_fault(:full)
    expect ask("register ann 60 {secret}") == "unsaved\n"
    set_disk_fault(:ok)
    send_sigterm()
    start([])
    expect ask("status") == "climber ann ok 60 2027-03-01T09:02:30Z\nok\n"
  })
}

test "a server that starts on a full disk still raises alarms" {
  with_server(() => {
    register("ann")
    kill()
    set_disk_fault(:full)
    start([])
    _ = watch("desk")
    wait(3m)
    expect news("desk") == ["ann overdue", "ann warning", "ann emergency"]
  })
}

test "a removal that's made while the registration is being saved is saved too" {
  with_server(() => {
    set_disk_fault(:slow(1s))
    log_in("first")
    _ = scenarios.write_bytes("first", "register ann 60 {secret}\n", 100ms)
    expect ask("remove ann") == "ok\n"
    power_loss()
    set_disk_fault(:ok)
    start([])
    expect ask("status") == "ok\n"
  })
}

test "whatever fails, a confirmed registration is kept, and no deadline is put off" {
  with_server(() => {
    register("ann")
    log_in("desk")
    reply = simulate(() => send("desk", "register bo 60 {secret}\n"))

    power_loss()
    start([])

    // Times are shown as the machine's clock reads, and a fault may have set that back. Once it has
    // caught up, they're shown as they were saved.
    move_clock(24h)
    lines = ask("status").lines().map(line => Text(line))
    expect lines[0].starts_with("climber ann ") and lines[0].ends_with(" 60 2027-03-01T09:02:30Z")
    expect reply != "ok\n" or lines[1].starts_with("climber bo ")
  })
}

test "a climber's secret isn't logged or shown" {
  with_server(() => {
    since = checkpoint()
    register("ann")
    _ = check_in("ann")
    expect not ask("status").contains(secret) and not ask("history").contains(secret)
    expect since.places_reached(secret) == [] and since.places_reached("ann") == [:log]
  })
}

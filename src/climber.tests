const secret: Secret = List.filled(16, u8(7))
const start = Moment.from_seconds(1_800_000_000)

// Her first check is due at `start`, and the others follow a minute apart.
fn new_climber() -> Climber { Climber(secret, 1m, start) }

test "each step comes exactly at its deadline, and only once" {
  var ann = new_climber()
  for (wait, stage) in [(30s, Stage.overdue), (90s, Stage.warning), (150s, Stage.emergency)] {
    expect ann.escalate(start + wait - 1us) == []
    expect ann.escalate(start + wait) == [stage]
    expect ann.escalate(start + wait) == []
  }

  expect ann.escalate(start + 8760h) == [] and ann.stage is :emergency
}

test "no step is skipped when several deadlines have passed" {
  var ann = new_climber()
  expect ann.escalate(start + 1h) == [:overdue, :warning, :emergency]
}

test "an earlier time doesn't undo a step" {
  var ann = new_climber()
  _ = ann.escalate(start + 100s)
  expect ann.escalate(start - 1h) == [] and ann.stage is :warning
}

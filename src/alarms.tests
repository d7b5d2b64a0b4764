import server/scenarios { wait }
import ./scenes { register, stage_of, with_server }

with scenarios

test "a climber escalates with no traffic at all, and registering again doesn't put it off" {
  with_server(() => {
    register("ann")
    wait(28s)
    expect stage_of("ann") == "ok"
    for (gap, stage) in [(2s, "overdue"), (1m, "warning"), (1m, "emergency")] {
      register("ann")
      wait(gap)
      expect stage_of("ann") == stage
    }
  })
}

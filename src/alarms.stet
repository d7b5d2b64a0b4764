// Escalates on a timer. This task waits for nothing else, so neither the network nor a
// coordinator can hold it up.
import tasks
import ./station { Base }

const tick = 100ms

pub fn keep_escalating() {
  while tasks.sleep(tick) is :woke { Base.escalate(Clock.now()) }
}

// README.md's rule for how a device ends a rest, played against the whole server. Times count from
// the registration, as in `at(3)`.
import server/scenarios { set_disk_fault, wait }
import ./packet { Nonce }
import ./scenes { call, fetch_challenge, hello, news, restart_after, signed, stage_of, with_server }
import ./timeline { request, set_out, wait_until }

with scenarios

// A device that has asked for a rest with this nonce. Its methods return what it sends.
data Device { name: Text, nonce: Nonce, is_waking: Bool = false }

fn Device.leave_rest(edit self) -> List<List<u8>> {
  @is_waking = true
  [signed(:wake, @nonce, @name)]
}

fn Device.hear_challenge(edit self, nonce: Nonce) -> List<List<u8>> {
  if nonce != @nonce and not @is_waking { @leave_rest() } else { [] }
}

fn Device.say_hello(self) -> List<List<u8>> {
  if @is_waking { [hello(@name), signed(:wake, @nonce, @name)] } else { [hello(@name)] }
}

// Each goes from a new address, since reading an earlier reply would take time.
fn deliver(datagrams: [List<u8>]) {
  for bytes in datagrams { _ = call("link-{Clock.now().ms()}", bytes, limit: 1ms) }
}

// The device says hello twice a second, and answers nothing. Its first, at `woke`, ends the rest.
fn expect_steps_from(woke: Duration, device: Device, interval: Duration) {
  events = [
    (woke, "rest_over"),
    (woke + interval / 2, "overdue"),
    (woke + interval * 3 / 2, "warning"),
    (woke + interval * 5 / 2, "emergency"),
  ]

  var moment = woke
  while moment < woke + interval * 3 {
    wait_until(moment - 120ms)
    expect news("desk") == []
    wait_until(moment)
    deliver(device.say_hello())
    wait_until(moment + 150ms)
    expect news("desk")
      == events.filter(((due, _)) => due == moment).map(((_, event)) => "{device.name} {event}")
    moment += 500ms
  }
}

// Pam answers her first challenge. Returns its nonce, and that of her second.
fn two_challenges(interval: Int) -> (Nonce, Nonce) {
  first = set_out("pam", interval, allowance: 28_800)
  deliver([signed(:answer, first, "pam")])
  wait_until(1s * interval + 150ms)
  (first, fetch_challenge("pam").nonce)
}

test "a device whose `W` is lost still ends its rest after an old challenge is replayed to it" {
  with_server(() => {
    (first, second) = two_challenges(2)
    expect request("pam", second, 28_800) == 28_800
    expect news("desk") == ["pam resting"]

    wait_until(3.2s)
    var device = Device { name: "pam", nonce: second }
    _ = device.leave_rest()
    deliver(device.hear_challenge(first))
    expect_steps_from(3.5s, device, interval: 2s)
  })
}

test "a device ends its rest again when a crash has brought it back" {
  with_server(() => {
    var device = Device { name: "quin", nonce: set_out("quin", 4, allowance: 28_800) }
    expect request("quin", device.nonce, 28_800) == 28_800
    set_disk_fault(:full)
    deliver(device.leave_rest())
    expect news("desk") == ["quin resting", "quin rest_over"]
    deliver(device.hear_challenge(fetch_challenge("quin").nonce))

    expect restart_after(:crash).starts_with("climber quin resting ")
    expect_steps_from(5s, device, interval: 4s)
  })
}

// README.md gives this as a limit, with the way round it.
test "a request in answer to a replayed challenge leaves the earlier rest to its own `W`" {
  with_server(() => {
    (first, second) = two_challenges(4)
    expect request("pam", second, 28_800) == 28_800
    expect request("pam", first, 28_800) is none
    for (nonce, stage) in [(first, "resting"), (second, "ok")] {
      var device = Device { name: "pam", nonce }
      deliver(device.leave_rest())
      expect stage_of("pam") == stage
    }
  })
}

// Why a device takes its rest to be over. One that gives up has had its request held up.
type Reason = wakes | gives_up | hears_old_challenge

type Mishap =
  | old_challenge
  | own_challenge
  | current_challenge
  | late_request
  | hello_gets_through
  | disk_fills
  | power_cut

type Mishaps = List<Mishap> where it.size <= 10

test "once a device has left a rest, its next hello to get through leaves the climber watched" (
  reason: Reason,
  mishaps: Mishaps,
) {
  with_server(() => {
    (first, second) = two_challenges(4)
    var device = Device { name: "pam", nonce: second }
    if reason is not :gives_up { expect request("pam", second, 28_800) == 28_800 }

    // All that the device sends is lost, unless it's delivered here.
    _ = if reason is :hears_old_challenge {
      device.hear_challenge(first)
    } else {
      device.leave_rest()
    }

    for mishap in mishaps {
      match mishap {
        :old_challenge => _ = device.hear_challenge(first)
        :own_challenge => _ = device.hear_challenge(second)
        :current_challenge => if call("asker", hello("pam")) is some(challenge) {
          _ = device.hear_challenge(challenge.nonce)
        }
        :late_request => deliver([signed(:request(28_800), second, "pam")])
        :hello_gets_through => deliver(device.say_hello())
        :disk_fills => set_disk_fault(:full)
        :power_cut => _ = restart_after(:power_cut)
      }
    }

    deliver(device.say_hello())
    wait(10.1s)
    expect stage_of("pam") == "emergency"
  })
}

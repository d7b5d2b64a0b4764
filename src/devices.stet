// The UDP side: one task takes the devices' calls, and others send them challenges and grants.
import net
import tasks
import ./packet { Packet }
import ./station { Base }
import ./steady_clock

const send_gap = 100ms

// A reply to a call is dropped if the link is this backed up, so that answers are still read.
const max_reply_wait = 5ms

// Junk is received whole, since the runtime would log that it had dropped it.
const max_datagram_size = 65_535

pub fn keep_receiving(socket: net.Socket) {
  var bytes = List<u8>()
  bytes.reserve(max_datagram_size + 1)  // A receive is twice as fast with room to spare.

  // In a flood a receive never has to wait, so this yields to let the timers run.
  while tasks.yield_now() {
    bytes.clear()
    match Udp.receive(socket, edit bytes, max_datagram_size) {
      :ok(_, sender) => handle_datagram(socket, bytes, sender)
      :refused | :timed_out => {}
      :canceled => return
      :closed | :malformed => {
        // Exiting would stop the alarms too, and nobody would be told.
        Log.line("can't receive from devices")
        _ = tasks.sleep(1s)
      }
    }
  }
}

// Only a signed call gets a reply, so a stranger learns nothing.
fn handle_datagram(socket: net.Socket, bytes: [u8], sender: net.Peer) {
  call = packet.parse(bytes) else return
  match call.kind {
    :hello => if Base.reply_to_hello(call, steady_clock.now()) is some(challenge) {
      reply(socket, sender, challenge)
    }
    :answer => Base.receive_answer(call, sender, steady_clock.now())
    :request(_) => match Base.repeat_grant(call, steady_clock.now()) {
      some(grant) => reply(socket, sender, grant)
      none => Base.receive_answer(call, sender, steady_clock.now())
    }
    :wake => Base.receive_wake(call, steady_clock.now())
    :challenge | :grant(_) => {}
  }
}

// On a busy machine the process can be paused for longer than the wait, which then runs out before
// the send is even tried. So it's split between two tries.
fn reply(socket: net.Socket, sender: net.Peer, sent: Packet) {
  for _ in 0..2 {
    outcome = tasks.limit_waits(max_reply_wait / 2, () => Udp.reply(socket, sender, sent.bytes()))
    if outcome is not :timed_out { return }
  }
}

// A send that fails is like one that's lost, and is made good by the next resend.
pub fn keep_sending(socket: net.Socket) {
  while tasks.sleep(send_gap) is :woke {
    for (address, challenge) in Base.challenges_to_send(steady_clock.now()) {
      _ = Udp.reply(socket, address, challenge.bytes())
      if not tasks.yield_now() { return }
    }
  }
}

// Each grant is sent once. If it's lost, the device repeats its request.
pub fn keep_confirming(socket: net.Socket) {
  while station.saved.wait_until(() => Base.has_grants_to_send()) {
    for (address, grant) in Base.grants_to_send(steady_clock.now()) {
      _ = Udp.reply(socket, address, grant.bytes())
      if not tasks.yield_now() { return }
    }
  }
}

// Getting a challenge to its device, in reply to a hello or unasked.
part of station

const sends_per_interval = 10
const max_resend_gap = 1m

// Where a climber's last counted answer came from, and when a challenge may next go there.
data Contact { address: net.Peer, pace: Pace = :at_once }

// After a send, the same challenge waits for a gap. An answer or a spot check ends that wait.
type Pace = at_once | after_gap(last_sent: Moment)

spec fn Station.is_current_challenge(self, sent: Packet, now: Moment) -> Bool {
  @climbers.get(sent.name) is some(climber)
    and climber.current_challenge(now) is some(challenge)
    and sent.kind is :challenge
    and sent.nonce == challenge.nonce
    and climber.has_signed(sent)
}

// A hello can be replayed, so it changes nothing, not even where the challenges are sent.
pub fn Station.reply_to_hello(self, hello: Packet, now: Moment) -> Packet? {
  // A climber's own device gets their current challenge, and anyone else gets nothing.
  claim (result is not none)
    == (@climbers.get(hello.name) is some(climber)
      and climber.has_signed(hello)
      and climber.current_challenge(now) is not none)
  claim if result is some(reply) {
    reply.name == hello.name and @is_current_challenge(reply, now)
  }

  climber = try @climbers.get(hello.name)
  challenge = try climber.current_challenge(now)
  if climber.has_signed(hello) { climber.challenge_packet(hello.name, challenge) } else { none }
}

// A current challenge goes out at once, and again after a tenth of an interval, or a minute if
// that's sooner.
spec fn needs_sending(climber: Climber, contact: Contact, now: Moment) -> Bool {
  challenge = climber.current_challenge(now) else return false
  :after_gap(sent) = contact.pace else return true
  sent < challenge.issued or now >= sent + min(climber.interval / 10, 1m)
}

// Returns the unanswered challenges that should be sent now, for the first time or again.
pub fn Station.challenges_to_send(edit self, now: Moment) -> List<(net.Peer, Packet)> {
  claim @climbers == old @climbers
  claim every name: Name {
    @contacts.get(name)?.address == (old @contacts).get(name)?.address
  }

  // Only current challenges are sent, each to where its climber's last counted answer came from.
  claim every (address, sent) in result {
    @is_current_challenge(sent, now) and @contacts.get(sent.name)?.address == address
  }

  // None that should go out is left out, and one that's held back keeps its turn.
  claim every name, contact in old @contacts {
    if needs_sending(@climbers[name], contact, now) {
      any (_, sent) in result { sent.name == name }
    } else {
      @contacts.get(name) == contact
    }
  }

  var outgoing = List<(net.Peer, Packet)>()
  for name, edit contact in @contacts {
    invariant every done, before in old @contacts {
      if not _rest.has(done) and needs_sending(@climbers[done], before, now) {
        any (_, sent) in outgoing { sent.name == done }
      } else {
        @contacts.get(done) == before
      }
    }

    climber = @climbers.get(name) else panic("a contact is removed with its climber")
    challenge = climber.current_challenge(now) else continue
    resend_gap = min(climber.interval / sends_per_interval, max_resend_gap)
    if contact.pace is :after_gap(sent) and sent >= challenge.issued and now < sent + resend_gap {
      continue
    }

    contact.pace = :after_gap(now)
    outgoing.push((contact.address, climber.challenge_packet(name, challenge)))
  }

  outgoing
}

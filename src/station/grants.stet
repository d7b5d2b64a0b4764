// Telling a device what came of its request for a rest.
part of station

// A device may be told of its grant from when that's on disk until the next check falls due.
fn Station.confirmed_grant(self, name: Name, now: Moment) -> Grant? {
  claim match @climbers.get(name) {
    some(climber) if now < climber.due and not @unsaved_grants.has(name) => result == climber.grant
    else => result is none
  }

  climber = try @climbers.get(name)
  if now >= climber.due or @unsaved_grants.has(name) { none } else { climber.grant }
}

spec fn Station.is_confirmation(self, sent: Packet, now: Moment) -> Bool {
  @climbers.get(sent.name) is some(climber)
    and @confirmed_grant(sent.name, now) is some(grant)
    and sent.kind == :grant(grant.seconds)
    and sent.nonce == grant.nonce
    and climber.has_signed(sent)
}

// A request can be replayed, so a repeat changes nothing, whatever seconds it asks for.
pub fn Station.repeat_grant(self, request: Packet, now: Moment) -> Packet? {
  claim (result is not none)
    == (@climbers.get(request.name) is some(climber)
      and climber.has_signed(request)
      and @confirmed_grant(request.name, now)?.nonce == request.nonce)
  claim if result is some(reply) { reply.name == request.name and @is_confirmation(reply, now) }

  grant = try @confirmed_grant(request.name, now)
  climber = try @climbers.get(request.name)
  if request.nonce != grant.nonce or not climber.has_signed(request) { return none }
  climber.grant_packet(request.name, grant)
}

pub fn Station.has_grants_to_send(self) -> Bool { not @unsent_grants.is_empty() }

// Returns the grants that have reached the disk since it was last asked.
pub fn Station.grants_to_send(edit self, now: Moment) -> List<(net.Peer, Packet)> {
  claim identical(self, Station { ..old self, unsent_grants: Set() })

  // Only confirmed grants are sent, each to where its request came from, and none is left out.
  claim every (address, sent) in result {
    @is_confirmation(sent, now) and @contacts.get(sent.name)?.address == address
  }

  claim every name in old @unsent_grants {
    if @confirmed_grant(name, now) is not none and @contacts.has(name) {
      any (_, sent) in result { sent.name == name }
    }
  }

  replace(edit @unsent_grants, Set()).filter_map(name => {
    grant = try @confirmed_grant(name, now)
    climber = try @climbers.get(name)
    contact = try @contacts.get(name)
    (contact.address, climber.grant_packet(name, grant))
  })
}

// Answers and requests for a rest, which are the only calls that count as a sign of life.
part of station

spec fn Station.is_answered_by(self, call: Packet, now: Moment) -> Bool {
  @climbers.get(call.name) is some(climber) and climber.is_answered_by(call, now)
}

// The announcement of the rest that a call begins, if any.
spec fn Station.rest_begun(self, call: Packet, now: Moment) -> [Announcement] {
  climber = @climbers.get(call.name) else return []
  challenge = climber.challenge else return []
  seconds = climber.rest_for(call)
  if not climber.is_answered_by(call, now) or seconds == 0 { return [] }
  [Announcement { at: now, name: call.name, event: :resting(challenge.issued + 1s * seconds) }]
}

pub fn Station.receive_answer(edit self, call: Packet, sender: net.Peer, now: Moment) {
  // No call moves anyone's emergency, but the correct answer to their own current challenge.
  claim every name: Name {
    @emergency_at(name) == (old self).emergency_at(name)
      or (name == call.name and (old self).is_answered_by(call, now))
  }

  // That answer always counts, and uses up the challenge.
  claim if (old @climbers).get(call.name) is some(before) and before.is_answered_by(call, now) {
    @climbers.get(call.name) is some(after)
      and after.has_answered(before, call)
      and @contacts.get(call.name) == Contact { address: sender }
  }

  // A climber who answers within half an interval of their check raises no alarm.
  claim if (old @climbers).get(call.name) is some(before)
      and before.stage is :ok
      and now < before.due + before.interval / 2
      and call.kind is :answer | :request(_)
      and before.challenge?.nonce == call.nonce
      and before.has_signed(call) {
    (old self).is_answered_by(call, now)
      and @feed.history == old @feed.history + (old self).rest_begun(call, now)
  }

  // A call that doesn't count does only what time would have done without it. It can't end an
  // alarm, raise one early, use up the challenge or change where challenges are sent.
  claim if not (old self).is_answered_by(call, now) {
    @climbers.get(call.name) == (old @climbers).get(call.name)?.as_of(now)
      and identical(@contacts, old @contacts)
      and identical(@unsaved, old @unsaved)
      and identical(@unsaved_grants, old @unsaved_grants)
  }

  // No answer or request lengthens a rest, or raises an alarm during it.
  claim if (old self).is_resting(call.name, now) {
    @climbers.get(call.name) == (old @climbers).get(call.name)
      and @feed.history == old @feed.history
  }

  claim @changes_only(call.name, since: old self)

  // The steps that had come due are announced first. A recovery follows exactly when the answer
  // counted and the climber was missing, and then comes any rest that it began.
  spec has_recovered =
    (old self).is_answered_by(call, now) and (old @climbers)[call.name].as_of(now).stage is not :ok
  spec recovery = if has_recovered {
    [Announcement { at: now, name: call.name, event: :recovered }]
  } else {
    []
  }

  claim @feed.history
    == old @feed.history
      + (old self).steps_due(call.name, now)
      + recovery
      + (old self).rest_begun(call, now)

  edit climber = @climbers.get(call.name) else return

  // A deadline may have passed since the last tick, and its step still has to be announced.
  escalate_and_announce(edit climber, edit @feed, call.name, now)
  was_missing = climber.stage is not :ok
  if not climber.check_in_or_start_rest(call, now) { return }

  @contacts[call.name] = Contact { address: sender }
  mark_unsaved(edit @unsaved, call.name)
  if climber.grant is not none { @unsaved_grants.add(call.name) }
  if was_missing { announce(edit @feed, now, call.name, :recovered) }
  if climber.resting_until() is some(until) {
    announce(edit @feed, now, call.name, :resting(until))
  }
}

// The three ways to make a check due now: `wake`, a device's `W` and a spot check.
part of station

// Makes a check due now, unless one already is, and announces the end of any rest that this cuts
// short. The caller sees to the challenge.
fn bring_forward_and_announce(
  edit climber: Climber,
  edit feed: Feed,
  edit unsaved: Set<Name>,
  name: Name,
  now: Moment,
) {
  claim every other: Name {
    feed.stage_told(other)
      == if other == name and (old climber).is_resting(now) {
        Stage.ok
      } else {
        (old feed).stage_told(other)
      }
  }

  if climber.is_resting(now) { announce(edit feed, now, name, :rest_over) }
  if climber.bring_check_forward(now) { mark_unsaved(edit unsaved, name) }
}

// ## Waking

// The climber's rest has ended and been announced, and a check is due, with its challenge.
spec fn Station.has_woken(self, name: Name, now: Moment, since: Station) -> Bool {
  since.climbers.get(name) is some(before)
    and @climbers.get(name) is some(after)
    and after.record() == Record { ..before.record(), due: now, grant: none }
    and after.stage is :ok
    and after.has_new_challenge(now)
    and @feed.history == since.feed.history + [Announcement { at: now, name, event: :rest_over }]
    and @changes_only(name, since)
    and identical(@contacts, since.contacts)
}

// Carries out a coordinator's `wake`.
pub fn Station.wake(edit self, name: Name, now: Moment) -> Refusal? {
  claim if (old self).is_resting(name, now) {
    result is none and @has_woken(name, now, since: old self)
  } else if (old @climbers).has(name) {
    result is some(:not_resting) and identical(self, old self)
  } else {
    result is some(:unknown_name) and identical(self, old self)
  }

  edit climber = @climbers.get(name) else return :unknown_name
  if not climber.is_resting(now) { return :not_resting }
  bring_forward_and_announce(edit climber, edit @feed, edit @unsaved, name, now)
  climber.issue_challenge(packet.random_nonce(), now)
  none
}

// Ends the rest that a device's `W` is for, if that's still running.
pub fn Station.receive_wake(edit self, call: Packet, now: Moment) {
  claim if (old self).is_resting(call.name, now) and (old @climbers)[call.name].is_woken_by(call) {
    @has_woken(call.name, now, since: old self)
  } else {
    identical(self, old self)
  }

  edit climber = @climbers.get(call.name) else return
  if not climber.is_resting(now) or not climber.is_woken_by(call) { return }
  bring_forward_and_announce(edit climber, edit @feed, edit @unsaved, call.name, now)
  climber.issue_challenge(packet.random_nonce(), now)
}

// ## Spot checks

// Carries out a coordinator's `check`. It brings the climber's next check forward to now, which
// ends any rest, and has its challenge sent at once.
pub fn Station.spot_check(edit self, name: Name, now: Moment) -> Refusal? {
  claim match (old @climbers).get(name) {
    some(before) =>
      result is none and @climbers.get(name) is some(after) and after.is_spot_checked(before, now)
    none => result is some(:unknown_name) and identical(self, old self)
  }

  // The challenge is due to be sent, to the same address as before, until Moments run out.
  claim @contacts.get(name)
    == (old @contacts).get(name).map(known => Contact { address: known.address })
  claim if @climbers.get(name) is some(after)
      and @contacts.get(name) is some(contact)
      and now < now + 1s {
    needs_sending(after, contact, now)
  }

  // Nothing is announced but the end of a rest, and the steps that had already come due.
  claim @feed.history
    == old @feed.history
      + if (old self).is_resting(name, now) {
        [Announcement { at: now, name, event: :rest_over }]
      } else {
        (old self).steps_due(name, now)
      }

  claim @changes_only(name, since: old self)

  // It puts off no emergency and ends no alarm. Nor does it raise a false one: the climber has half
  // an interval to answer a new check, and an answer that's on its way still counts.
  claim if (old @climbers).get(name) is some(before) and @climbers.get(name) is some(after) {
    after.deadline(:emergency) <= before.deadline(:emergency)
      and after.stage.missed_replies >= before.stage.missed_replies
      and after.deadline(:overdue) >= min(before.deadline(:overdue), now + before.interval / 2)
      and every call: Packet {
        if before.is_answered_by(call, now) { after.is_answered_by(call, now) }
      }
  }

  // No request that the climber could have made by now is worth a rest any more.
  claim if (old @climbers).get(name) is some(before) and @climbers.get(name) is some(after) {
    every call: Packet {
      if before.is_answered_by(call, now) { after.rest_for(call) == 0 }
    }
  }

  edit climber = @climbers.get(name) else return :unknown_name

  // A rest may have run out since the last tick, and there's no challenge until that's announced.
  escalate_and_announce(edit climber, edit @feed, name, now)
  prove @feed.stage_told(name) == climber.stage
  bring_forward_and_announce(edit climber, edit @feed, edit @unsaved, name, now)

  if climber.needs_challenge(now) {
    climber.issue_challenge(packet.random_nonce(), now)
  } else {
    // The waiting challenge is kept, since a new one would void an answer that's on its way. But a
    // request may be on its way too, from before whatever prompted this spot check.
    climber.rule_out_rest()
  }

  if edit @contacts.get(name) is some(contact) { contact.pace = :at_once }
  none
}

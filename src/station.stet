// The state that the server's tasks share. No method waits, so each one sees and leaves it whole.
// A panic in one would end the process, and so the module has to be proved free of them.
must only panic explicitly

import net
import tasks
import ./climber { Climber, Grant, Record, Stage }
import ./feed { Announcement, Batch, Event, Feed, steps }
import ./packet { Packet }
import ./terms { Allowance, Interval, Name, Secret }

const max_climbers = 10_000
const max_announcements = 10 * max_climbers  // Several times what one tick can make.
const batch_size = 500
const sends_per_interval = 10
const max_resend_gap = 1m

pub const announced = tasks.Notify.new()
pub const changed = tasks.Notify.new()
pub const saved = tasks.Notify.new()

pub locked port Base = Station {
  register,
  remove,
  allow,
  allowance_of,
  wake,
  spot_check,
  standings,
  tick,
  reply_to_hello,
  receive_answer,
  receive_wake,
  challenges_to_send,
  repeat_grant,
  has_grants_to_send,
  grants_to_send,
  next_announcement,
  announcements_from,
  has_unsaved_changes,
  unsaved_changes,
  mark_saved,
  is_saved,
  stop,
  has_stopped,
}

// Where a climber's last counted answer came from, and when a challenge may next go there.
data Contact { address: net.Peer, pace: Pace = :at_once }

// After a send, the same challenge waits for a gap. An answer or a spot check ends that wait.
type Pace = at_once | after_gap(last_sent: Moment)

pub type Station {
  climbers: Map<Name, Climber> = Map(),
  contacts: Map<Name, Contact> = Map(),
  feed: Feed = Feed(max_announcements),
  unsaved: Set<Name> = Set(),
  unsaved_grants: Set<Name> = Set(),  // A grant that's on disk stays so, whatever else is unsaved.
  unsent_grants: Set<Name> = Set(),   // These have reached the disk, and their devices are waiting.
  is_stopped: Bool = false,
}
  claim every name, _ in @contacts { @climbers.has(name) }
  claim @feed.capacity == max_announcements

  // The announcements never leave a coordinator with the wrong idea of a climber's stage.
  claim every name, climber in @climbers { @feed.stage_told(name) == climber.stage }

  // These each claim just what they announce, and nothing else announces anything.
  claim every method except [
    register,
    remove,
    wake,
    spot_check,
    tick,
    receive_answer,
    receive_wake,
  ] { @feed.history == old @feed.history }

  // Each challenge's nonce is random bytes that were drawn just for it.
  claim every method {
    before Climber.issue_challenge(_, nonce, _) {
      last packet.random_nonce returned drawn
        and nonce == drawn
        and packet.random_nonce.calls.size == Climber.issue_challenge.calls.size + 1
    }
  }

  // Whoever is added, changed or removed is unsaved from then until `mark_saved`.
  claim every method except [mark_saved] {
    every name: Name {
      @unsaved.has(name)
        or (not (old @unsaved).has(name) and @record_of(name) == (old self).record_of(name))
    }
  }

  // In the same way, a new grant is unsaved until `mark_saved`.
  claim every method except [mark_saved] {
    every name, climber in @climbers {
      climber.grant is none
        or @unsaved_grants.has(name)
        or (not (old @unsaved_grants).has(name) and @has_grant_in(name, (old self).record_of(name)))
    }
  }

  // No other change holds back a grant that's on disk.
  claim every method except [mark_saved, receive_answer] {
    identical(@unsaved_grants, old @unsaved_grants)
  }

  // Nothing but a removal, an answer, ending a rest or a spot check can forget a climber or
  // move their deadlines. `allow` claims to change just the allowance.
  claim every method except [remove, allow, wake, spot_check, receive_answer, receive_wake] {
    every name, climber in old @climbers { @record_of(name) == climber.record() }
  }

  // Nothing but an answer puts off anyone's deadlines, or starts a rest.
  claim every method except [receive_answer] {
    every name, after in @climbers {
      match (old @climbers).get(name) {
        some(before) =>
          after.due <= before.due and (after.stage is not :resting or before.stage is :resting)
        none => after.stage is :ok
      }
    }
  }

// The rests that are still running and the steps that have come due are announced, even those that
// were announced before the restart.
pub fn Station.restore(records: [(Name, Record)], now: Moment) -> Station {
  // Everyone who was saved is back, with the terms and deadlines that were saved.
  claim every (name, _) in records { result.climbers.has(name) }
  claim every name, climber in result.climbers {
    any (saved_name, record) in records { saved_name == name and record == climber.record() }
  }

  // Each is at just the stage that those deadlines give, and has been through the steps up to it.
  claim every name, climber in result.climbers {
    climber.is_up_to_date(now)
      and (climber.stage is :resting) == climber.record().is_resting(now)
      and (climber.stage is :ok | :resting or now >= climber.deadline(climber.stage))
      and result.feed.news_of(name)
        == rest_news(now, name, climber) + steps(now, name, :ok, climber.stage)
  }

  // No challenge is an old one.
  claim every _, climber in result.climbers {
    if now < climber.due { climber.challenge is none } else { climber.has_new_challenge(now) }
  }

  // Their grants came from the disk, so they can be repeated at once.
  claim result.unsaved_grants.is_empty()

  var climbers = Map<Name, Climber>()
  for (name, record) in records {
    invariant every _, climber in climbers {
      climber.challenge is none
        and if climber.record().is_resting(now) {
          climber.stage is :resting
        } else {
          climber.stage is :ok
        }
    }

    climbers[name] = Climber.restore(record, now)
  }

  feed = feed_of_rests(climbers, now)
  spec restored = climbers
  var station = Station { climbers, feed }
  station.tick(now)
  prove every name, climber in station.climbers {
    restored.get(name) is some(before) and climber.is_ticked(before, now)
  }

  station
}

// A new feed, in which each climber's rest is announced.
fn feed_of_rests(climbers: Map<Name, Climber>, now: Moment) -> Feed {
  claim result.capacity == max_announcements
  claim every name, climber in climbers { result.news_of(name) == rest_news(now, name, climber) }

  var feed = Feed(max_announcements)
  for name, climber in climbers {
    invariant every other, each in climbers {
      feed.news_of(other) == if _rest.has(other) { [] } else { rest_news(now, other, each) }
    }

    if climber.resting_until() is some(until) { announce(edit feed, now, name, :resting(until)) }
  }

  feed
}

spec fn rest_news(at: Moment, name: Name, climber: Climber) -> [Announcement] {
  if climber.stage is not :resting { return [] }
  [Announcement { at, name, event: :resting(climber.due) }]
}

pub spec fn Station.emergency_at(self, name: Name) -> Moment? {
  @climbers.get(name)?.deadline(:emergency)
}

// Everyone else is as they were, and their challenges go to the same place.
spec fn Station.changes_only(self, name: Name, since: Station) -> Bool {
  every other: Name {
    other == name
      or (@climbers.get(other) == since.climbers.get(other)
        and @contacts.get(other) == since.contacts.get(other))
  }
}

pub type Refusal = name_taken | full | unknown_name | not_resting

// What a coordinator is shown of a climber.
pub data Standing {
  name: Name,
  stage: Stage,
  interval: Interval,
  emergency_at: Moment,
  resting_until: Moment?,
}

// Where everyone stands, and the number of the first announcement that isn't reflected in that.
pub data Standings { climbers: List<Standing>, next: Int }

// The first check is due at once. Repeating a registration changes nothing, so a coordinator who
// got no reply can send it again.
pub fn Station.register(
  edit self,
  name: Name,
  secret: Secret,
  interval: Interval,
  now: Moment,
) -> Refusal? {
  // Registering again doesn't put off anyone's emergency.
  claim every other, climber in old @climbers { @climbers.get(other) == climber }

  // A new name is accepted while there's room for it, and a known one if its terms are the same.
  claim match (old @climbers).get(name) {
    some(known) => if known.has_terms(secret, interval) {
      result is none
    } else {
      result is some(:name_taken)
    }
    none => if old @climbers.size < 10_000 { result is none } else { result is some(:full) }
  }

  // A new climber's first check is due at once, and has its challenge.
  claim if result is none and not (old @climbers).has(name) {
    @climbers.get(name) is some(added)
      and added.record() == Record { secret, interval, due: now, allowance: 0, grant: none }
      and added.stage is :ok
      and added.has_new_challenge(now)
      and not @contacts.has(name)
      and @feed.history == old @feed.history + [Announcement { at: now, name, event: :registered }]
  } else {
    identical(self, old self)
  }

  claim @changes_only(name, since: old self)

  if @climbers.get(name) is some(known) {
    return if known.has_terms(secret, interval) { none } else { :name_taken }
  }

  if @climbers.size >= max_climbers { return :full }
  var climber = Climber(secret, interval, due: now)
  climber.issue_challenge(packet.random_nonce(), now)
  @climbers[name] = climber
  announce(edit @feed, now, name, :registered)
  mark_unsaved(edit @unsaved, name)
  none
}

pub fn Station.remove(edit self, name: Name, now: Moment) -> Refusal? {
  claim if (old @climbers).has(name) {
    result is none
      and @feed.history == old @feed.history + [Announcement { at: now, name, event: :removed }]
  } else {
    result is some(:unknown_name) and identical(self, old self)
  }

  claim not @climbers.has(name) and not @contacts.has(name)
  claim @changes_only(name, since: old self)

  if @climbers.swap_remove(name) is none { return :unknown_name }
  @contacts.swap_remove(name)
  announce(edit @feed, now, name, :removed)
  mark_unsaved(edit @unsaved, name)
  none
}

pub fn Station.allow(edit self, name: Name, allowance: Allowance) -> Refusal? {
  // Nothing changes but the allowance, so no deadline moves.
  claim match (old @climbers).get(name) {
    some(before) => result is none and @climbers.get(name) == before.with_allowance(allowance)
    none => result is some(:unknown_name) and identical(self, old self)
  }

  claim @changes_only(name, since: old self) and identical(@contacts, old @contacts)

  edit climber = @climbers.get(name) else return :unknown_name
  if climber.allowance == allowance { return none }
  climber.allow(allowance)
  mark_unsaved(edit @unsaved, name)
  none
}

pub fn Station.allowance_of(self, name: Name) -> Allowance? { @climbers.get(name)?.allowance }

spec fn Station.is_resting(self, name: Name, now: Moment) -> Bool {
  @climbers.get(name) is some(climber) and climber.stage is :resting and now < climber.due
}

// The climber's rest has ended and been announced, and a check is due, with its challenge.
spec fn Station.has_woken(self, name: Name, now: Moment, since: Station) -> Bool {
  since.climbers.get(name) is some(before)
    and @climbers.get(name) is some(after)
    and after.record() == Record { ..before.record(), due: now, grant: none }
    and after.stage is :ok
    and after.has_new_challenge(now)
    and @feed.history == since.feed.history + [Announcement { at: now, name, event: :rest_over }]
    and @changes_only(name, since)
    and identical(@contacts, since.contacts)
}

pub fn Station.wake(edit self, name: Name, now: Moment) -> Refusal? {
  claim if (old self).is_resting(name, now) {
    result is none and @has_woken(name, now, since: old self)
  } else if (old @climbers).has(name) {
    result is some(:not_resting) and identical(self, old self)
  } else {
    result is some(:unknown_name) and identical(self, old self)
  }

  edit climber = @climbers.get(name) else return :unknown_name
  if not climber.is_resting(now) { return :not_resting }
  bring_forward_and_announce(edit climber, edit @feed, edit @unsaved, name, now)
  climber.issue_challenge(packet.random_nonce(), now)
  none
}

// Makes a check due now, unless one already is, and announces the end of any rest that this cuts
// short. The caller sees to the challenge.
fn bring_forward_and_announce(
  edit climber: Climber,
  edit feed: Feed,
  edit unsaved: Set<Name>,
  name: Name,
  now: Moment,
) {
  claim every other: Name {
    feed.stage_told(other)
      == if other == name and (old climber).is_resting(now) {
        Stage.ok
      } else {
        (old feed).stage_told(other)
      }
  }

  if climber.is_resting(now) { announce(edit feed, now, name, :rest_over) }
  if climber.bring_check_forward(now) { mark_unsaved(edit unsaved, name) }
}

// Carries out a coordinator's `check`. It brings the climber's next check forward to now, which
// ends any rest, and has its challenge sent at once.
pub fn Station.spot_check(edit self, name: Name, now: Moment) -> Refusal? {
  claim match (old @climbers).get(name) {
    some(before) =>
      result is none and @climbers.get(name) is some(after) and after.is_spot_checked(before, now)
    none => result is some(:unknown_name) and identical(self, old self)
  }

  // The challenge is due to be sent, to the same address as before, until Moments run out.
  claim @contacts.get(name)
    == (old @contacts).get(name).map(known => Contact { address: known.address })
  claim if @climbers.get(name) is some(after)
      and @contacts.get(name) is some(contact)
      and now < now + 1s {
    needs_sending(after, contact, now)
  }

  // Nothing is announced but the end of a rest, and the steps that had already come due.
  claim @feed.history
    == old @feed.history
      + if (old self).is_resting(name, now) {
        [Announcement { at: now, name, event: :rest_over }]
      } else {
        (old self).steps_due(name, now)
      }

  claim @changes_only(name, since: old self)

  // It puts off no emergency and ends no alarm. Nor does it raise a false one: the climber has half
  // an interval to answer a new check, and an answer that's on its way still counts.
  claim if (old @climbers).get(name) is some(before) and @climbers.get(name) is some(after) {
    after.deadline(:emergency) <= before.deadline(:emergency)
      and after.stage.missed_replies >= before.stage.missed_replies
      and after.deadline(:overdue) >= min(before.deadline(:overdue), now + before.interval / 2)
      and every call: Packet {
        if before.is_answered_by(call, now) { after.is_answered_by(call, now) }
      }
  }

  // No request that the climber could have made by now is worth a rest any more.
  claim if (old @climbers).get(name) is some(before) and @climbers.get(name) is some(after) {
    every call: Packet {
      if before.is_answered_by(call, now) { after.rest_for(call) == 0 }
    }
  }

  edit climber = @climbers.get(name) else return :unknown_name

  // A rest may have run out since the last tick, and there's no challenge until that's announced.
  escalate_and_announce(edit climber, edit @feed, name, now)
  prove @feed.stage_told(name) == climber.stage
  bring_forward_and_announce(edit climber, edit @feed, edit @unsaved, name, now)

  if climber.needs_challenge(now) {
    climber.issue_challenge(packet.random_nonce(), now)
  } else {
    // The waiting challenge is kept, since a new one would void an answer that's on its way. But a
    // request may be on its way too, from before whatever prompted this spot check.
    climber.rule_out_rest()
  }

  if edit @contacts.get(name) is some(contact) { contact.pace = :at_once }
  none
}

pub fn Station.standings(self) -> Standings {
  // Everyone is listed once, as they stand.
  claim result.climbers.map(standing => standing.name) == @climbers.keys()
  claim every standing in result.climbers {
    @climbers.get(standing.name) is some(climber)
      and standing.stage == climber.stage
      and standing.interval == climber.interval
      and standing.emergency_at == climber.deadline(:emergency)
      and if climber.stage is :resting {
        standing.resting_until == climber.due
      } else {
        standing.resting_until is none
      }
  }

  claim result.next == @feed.history.size

  climbers = @climbers.map((name, climber) => Standing {
    name,
    stage: climber.stage,
    interval: climber.interval,
    emergency_at: climber.deadline(:emergency),
    resting_until: climber.resting_until(),
  })

  Standings { climbers, next: @feed.next }
}

// ## Time passing

spec fn Station.steps_due(self, name: Name, now: Moment) -> [Announcement] {
  climber = @climbers.get(name) else return []
  steps(now, name, climber.stage, climber.as_of(now).stage)
}

// Ends each rest, takes each step and issues each challenge that has come due.
pub fn Station.tick(edit self, now: Moment) {
  claim every name: Name { @emergency_at(name) == (old self).emergency_at(name) }
  claim every _, climber in @climbers { climber.is_up_to_date(now) }

  // No alarm is raised early.
  claim every name, climber in @climbers {
    climber.stage == (old @climbers).get(name)?.stage or now >= climber.deadline(climber.stage)
  }

  // A rest that's still running has no challenge and no step.
  claim every name, before in old @climbers {
    if before.stage is :resting and now < before.due {
      @climbers.get(name) == before and @feed.news_of(name) == (old @feed).news_of(name)
    }
  }

  // Each check that's due has a challenge to answer, until Moments run out in the year 20237.
  claim every _, climber in @climbers {
    if climber.due <= now < now + 1s { climber.current_challenge(now) is not none }
  }

  // No other challenge is touched, and nothing else changes but the stage.
  claim every name, before in old @climbers {
    @climbers.get(name) is some(after) and after.is_ticked(before, now)
  }

  claim @climbers.size == old @climbers.size and identical(@contacts, old @contacts)

  // Each step is announced once and in order, and nothing else is.
  claim (old @feed.history).is_prefix_of(@feed.history)
  claim every name: Name {
    @feed.news_of(name) == (old @feed).news_of(name) + (old self).steps_due(name, now)
  }

  for name, edit climber in @climbers {
    invariant every other, before in old @climbers {
      @climbers.get(other) is some(after)
        and if _rest.has(other) { after == before } else { after.is_ticked(before, now) }
    }

    invariant every other: Name {
      @feed.news_of(other)
        == (old @feed).news_of(other)
          + if _rest.has(other) { [] } else { (old self).steps_due(other, now) }
    }

    escalate_and_announce(edit climber, edit @feed, name, now)
    if climber.needs_challenge(now) { climber.issue_challenge(packet.random_nonce(), now) }
  }
}

fn escalate_and_announce(edit climber: Climber, edit feed: Feed, name: Name, now: Moment) {
  claim climber.is_up_to_date(now)
  claim climber.stage == old climber.stage or now >= climber.deadline(climber.stage)
  claim climber == (old climber).as_of(now)
  claim feed.history == old feed.history + steps(now, name, old climber.stage, climber.stage)
  claim feed.capacity == old feed.capacity
  claim every other: Name {
    feed.news_of(other)
      == (old feed).news_of(other)
        + if other == name { steps(now, name, old climber.stage, climber.stage) } else { [] }
  }

  if climber.resting_until() is some(until) and now >= until {
    announce(edit feed, now, name, :rest_over)
  }

  spec earlier = feed.history
  taken = climber.escalate(now)
  for at, stage in taken {
    invariant feed.history
      == earlier + taken[..at].map(step => Announcement { at: now, name, event: :escalated(step) })

    announce(edit feed, now, name, :escalated(stage))
  }
}

// ## Devices

spec fn Station.is_current_challenge(self, sent: Packet, now: Moment) -> Bool {
  @climbers.get(sent.name) is some(climber)
    and climber.current_challenge(now) is some(challenge)
    and sent.kind is :challenge
    and sent.nonce == challenge.nonce
    and climber.has_signed(sent)
}

// A hello can be replayed, so it changes nothing, not even where the challenges are sent.
pub fn Station.reply_to_hello(self, hello: Packet, now: Moment) -> Packet? {
  // A climber's own device gets their current challenge, and anyone else gets nothing.
  claim (result is not none)
    == (@climbers.get(hello.name) is some(climber)
      and climber.has_signed(hello)
      and climber.current_challenge(now) is not none)
  claim if result is some(reply) {
    reply.name == hello.name and @is_current_challenge(reply, now)
  }

  climber = try @climbers.get(hello.name)
  challenge = try climber.current_challenge(now)
  if climber.has_signed(hello) { climber.challenge_packet(hello.name, challenge) } else { none }
}

spec fn Station.is_answered_by(self, call: Packet, now: Moment) -> Bool {
  @climbers.get(call.name) is some(climber) and climber.is_answered_by(call, now)
}

// The announcement of the rest that a call begins, if any.
spec fn Station.rest_begun(self, call: Packet, now: Moment) -> [Announcement] {
  climber = @climbers.get(call.name) else return []
  challenge = climber.challenge else return []
  seconds = climber.rest_for(call)
  if not climber.is_answered_by(call, now) or seconds == 0 { return [] }
  [Announcement { at: now, name: call.name, event: :resting(challenge.issued + 1s * seconds) }]
}

pub fn Station.receive_answer(edit self, call: Packet, sender: net.Peer, now: Moment) {
  // No call moves anyone's emergency, but the correct answer to their own current challenge.
  claim every name: Name {
    @emergency_at(name) == (old self).emergency_at(name)
      or (name == call.name and (old self).is_answered_by(call, now))
  }

  // That answer always counts, and uses up the challenge.
  claim if (old @climbers).get(call.name) is some(before) and before.is_answered_by(call, now) {
    @climbers.get(call.name) is some(after)
      and after.has_answered(before, call)
      and @contacts.get(call.name) == Contact { address: sender }
  }

  // A climber who answers within half an interval of their check raises no alarm.
  claim if (old @climbers).get(call.name) is some(before)
      and before.stage is :ok
      and now < before.due + before.interval / 2
      and call.kind is :answer | :request(_)
      and before.challenge?.nonce == call.nonce
      and before.has_signed(call) {
    (old self).is_answered_by(call, now)
      and @feed.history == old @feed.history + (old self).rest_begun(call, now)
  }

  // A call that doesn't count does only what time would have done without it. It can't end an
  // alarm, raise one early, use up the challenge or change where challenges are sent.
  claim if not (old self).is_answered_by(call, now) {
    @climbers.get(call.name) == (old @climbers).get(call.name)?.as_of(now)
      and identical(@contacts, old @contacts)
      and identical(@unsaved, old @unsaved)
      and identical(@unsaved_grants, old @unsaved_grants)
  }

  // No answer or request lengthens a rest, or raises an alarm during it.
  claim if (old self).is_resting(call.name, now) {
    @climbers.get(call.name) == (old @climbers).get(call.name)
      and @feed.history == old @feed.history
  }

  claim @changes_only(call.name, since: old self)

  // The steps that had come due are announced first. A recovery follows exactly when the answer
  // counted and the climber was missing, and then comes any rest that it began.
  spec has_recovered =
    (old self).is_answered_by(call, now) and (old @climbers)[call.name].as_of(now).stage is not :ok
  spec recovery = if has_recovered {
    [Announcement { at: now, name: call.name, event: :recovered }]
  } else {
    []
  }

  claim @feed.history
    == old @feed.history
      + (old self).steps_due(call.name, now)
      + recovery
      + (old self).rest_begun(call, now)

  edit climber = @climbers.get(call.name) else return

  // A deadline may have passed since the last tick, and its step still has to be announced.
  escalate_and_announce(edit climber, edit @feed, call.name, now)
  was_missing = climber.stage is not :ok
  if not climber.check_in_or_start_rest(call, now) { return }

  @contacts[call.name] = Contact { address: sender }
  mark_unsaved(edit @unsaved, call.name)
  if climber.grant is not none { @unsaved_grants.add(call.name) }
  if was_missing { announce(edit @feed, now, call.name, :recovered) }
  if climber.resting_until() is some(until) {
    announce(edit @feed, now, call.name, :resting(until))
  }
}

pub fn Station.receive_wake(edit self, call: Packet, now: Moment) {
  claim if (old self).is_resting(call.name, now) and (old @climbers)[call.name].is_woken_by(call) {
    @has_woken(call.name, now, since: old self)
  } else {
    identical(self, old self)
  }

  edit climber = @climbers.get(call.name) else return
  if not climber.is_resting(now) or not climber.is_woken_by(call) { return }
  bring_forward_and_announce(edit climber, edit @feed, edit @unsaved, call.name, now)
  climber.issue_challenge(packet.random_nonce(), now)
}

// A current challenge goes out at once, and again after a tenth of an interval, or a minute if
// that's sooner.
spec fn needs_sending(climber: Climber, contact: Contact, now: Moment) -> Bool {
  challenge = climber.current_challenge(now) else return false
  :after_gap(sent) = contact.pace else return true
  sent < challenge.issued or now >= sent + min(climber.interval / 10, 1m)
}

// Returns the unanswered challenges that should be sent now, for the first time or again.
pub fn Station.challenges_to_send(edit self, now: Moment) -> List<(net.Peer, Packet)> {
  claim @climbers == old @climbers
  claim every name: Name {
    @contacts.get(name)?.address == (old @contacts).get(name)?.address
  }

  // Only current challenges are sent, each to where its climber's last counted answer came from.
  claim every (address, sent) in result {
    @is_current_challenge(sent, now) and @contacts.get(sent.name)?.address == address
  }

  // None that should go out is left out, and one that's held back keeps its turn.
  claim every name, contact in old @contacts {
    if needs_sending(@climbers[name], contact, now) {
      any (_, sent) in result { sent.name == name }
    } else {
      @contacts.get(name) == contact
    }
  }

  var outgoing = List<(net.Peer, Packet)>()
  for name, edit contact in @contacts {
    invariant every done, before in old @contacts {
      if not _rest.has(done) and needs_sending(@climbers[done], before, now) {
        any (_, sent) in outgoing { sent.name == done }
      } else {
        @contacts.get(done) == before
      }
    }

    climber = @climbers.get(name) else panic("a contact is removed with its climber")
    challenge = climber.current_challenge(now) else continue
    resend_gap = min(climber.interval / sends_per_interval, max_resend_gap)
    if contact.pace is :after_gap(sent) and sent >= challenge.issued and now < sent + resend_gap {
      continue
    }

    contact.pace = :after_gap(now)
    outgoing.push((contact.address, climber.challenge_packet(name, challenge)))
  }

  outgoing
}

// ## Grants

// A device may be told of its grant from when that's on disk until the next check falls due.
fn Station.confirmed_grant(self, name: Name, now: Moment) -> Grant? {
  claim match @climbers.get(name) {
    some(climber) if now < climber.due and not @unsaved_grants.has(name) => result == climber.grant
    else => result is none
  }

  climber = try @climbers.get(name)
  if now >= climber.due or @unsaved_grants.has(name) { none } else { climber.grant }
}

spec fn Station.is_confirmation(self, sent: Packet, now: Moment) -> Bool {
  @climbers.get(sent.name) is some(climber)
    and @confirmed_grant(sent.name, now) is some(grant)
    and sent.kind == :grant(grant.seconds)
    and sent.nonce == grant.nonce
    and climber.has_signed(sent)
}

// A request can be replayed, so a repeat changes nothing, whatever seconds it asks for.
pub fn Station.repeat_grant(self, request: Packet, now: Moment) -> Packet? {
  claim (result is not none)
    == (@climbers.get(request.name) is some(climber)
      and climber.has_signed(request)
      and @confirmed_grant(request.name, now)?.nonce == request.nonce)
  claim if result is some(reply) { reply.name == request.name and @is_confirmation(reply, now) }

  grant = try @confirmed_grant(request.name, now)
  climber = try @climbers.get(request.name)
  if request.nonce != grant.nonce or not climber.has_signed(request) { return none }
  climber.grant_packet(request.name, grant)
}

pub fn Station.has_grants_to_send(self) -> Bool { not @unsent_grants.is_empty() }

// Returns the grants that have reached the disk since it was last asked.
pub fn Station.grants_to_send(edit self, now: Moment) -> List<(net.Peer, Packet)> {
  claim identical(self, Station { ..old self, unsent_grants: Set() })

  // Only confirmed grants are sent, each to where its request came from, and none is left out.
  claim every (address, sent) in result {
    @is_confirmation(sent, now) and @contacts.get(sent.name)?.address == address
  }

  claim every name in old @unsent_grants {
    if @confirmed_grant(name, now) is not none and @contacts.has(name) {
      any (_, sent) in result { sent.name == name }
    }
  }

  replace(edit @unsent_grants, Set()).filter_map(name => {
    grant = try @confirmed_grant(name, now)
    climber = try @climbers.get(name)
    contact = try @contacts.get(name)
    (contact.address, climber.grant_packet(name, grant))
  })
}

// ## Announcements

fn announce(edit feed: Feed, at: Moment, name: Name, event: Event) {
  feed.add(Announcement { at, name, event })
  announced.wake_all()
}

pub fn Station.next_announcement(self) -> Int { @feed.next }

pub fn Station.announcements_from(self, number: Int) -> Batch {
  // A reader gets what follows their number, unless they're more than 100,000 behind.
  claim result.lost == max(@feed.next - number - 100_000, 0)
  claim result.announcements == @feed.history[number + result.lost..result.next]
  claim number == @feed.next or not result.announcements.is_empty()

  if not 0 <= number <= @feed.next { panic("a reader's number comes from the feed") }
  @feed.read_from(number, batch_size)
}

// ## What has to be saved

// A climber who was removed has no record.
pub data Change { name: Name, record: Record? }

fn mark_unsaved(edit unsaved: Set<Name>, name: Name) {
  unsaved.add(name)
  changed.wake_all()
}

fn Station.record_of(self, name: Name) -> Record? { @climbers.get(name)?.record() }

// Whether a record has the climber's present grant, and the time that it lasts until.
fn Station.has_grant_in(self, name: Name, record: Record?) -> Bool {
  claim if @climbers.get(name) is some(climber) {
    result == (record is some(row) and row.grant == climber.grant and row.due == climber.due)
  }

  @climbers.get(name)?.grant == record?.grant and @climbers.get(name)?.due == record?.due
}

pub fn Station.has_unsaved_changes(self) -> Bool { not @unsaved.is_empty() }

pub fn Station.is_saved(self, name: Name) -> Bool { not @unsaved.has(name) }

pub fn Station.unsaved_changes(self) -> List<Change> {
  claim every name in @unsaved {
    any change in result { change.name == name }
  }

  claim every change in result { change.record == @record_of(change.name) }

  @unsaved.map(name => Change { name, record: @record_of(name) })
}

// A climber who changed again during the save stays unsaved.
pub fn Station.mark_saved(edit self, changes: [Change]) {
  claim every name: Name {
    @is_saved(name)
      == ((old self).is_saved(name) or changes.has(Change { name, record: @record_of(name) }))
  }

  // A grant is saved by any change that holds it, and is then ready to send.
  claim every name: Name {
    if (old @unsaved_grants).has(name)
        and changes.any(change => change.name == name and @has_grant_in(name, change.record)) {
      not @unsaved_grants.has(name) and @unsent_grants.has(name)
    } else {
      @unsaved_grants.has(name) == (old @unsaved_grants).has(name)
        and @unsent_grants.has(name) == (old @unsent_grants).has(name)
    }
  }

  for change in changes {
    if @record_of(change.name) == change.record { @unsaved.swap_remove(change.name) }
    if @unsaved_grants.has(change.name) and @has_grant_in(change.name, change.record) {
      @unsaved_grants.swap_remove(change.name)
      @unsent_grants.add(change.name)
    }
  }

  saved.wake_all()
}

// ## Secrets

// If everyone had other secrets, all that a coordinator can read would be the same. The claims on
// the methods that change the station say that a secret decides just two things: whether a call is
// signed, and whether a repeated registration has the very same one.
pub proof fn secrets_are_hidden(station: Station, other: Station, number: Int, name: Name) {
  require identical(other.feed, station.feed) and identical(other.unsaved, station.unsaved)
  require other.climbers.keys() == station.climbers.keys()
  require every each, climber in station.climbers {
    other.climbers.get(each) is some(twin) and climber.differs_only_in_secret(twin)
  }

  claim other.standings() == station.standings()
  claim other.next_announcement() == station.next_announcement()
  claim if 0 <= number <= station.feed.next {
    other.announcements_from(number) == station.announcements_from(number)
  }

  claim other.is_saved(name) == station.is_saved(name)
  claim other.allowance_of(name) == station.allowance_of(name)
}

// ## Shutting down

// Tells the tasks on other cores that there will be no more changes.
pub fn Station.stop(edit self) {
  @is_stopped = true
  announced.wake_all()
  changed.wake_all()
}

pub fn Station.has_stopped(self) -> Bool { @is_stopped }

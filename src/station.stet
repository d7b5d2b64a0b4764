// The state that the server's tasks share. No method waits, so each one sees and leaves it whole.
// A panic in one would end the process, and so the module has to be proved free of them.
//
// This file has the state, and the claims that bind every method. The methods are in the parts.
must only panic explicitly

part station/roster, station/ticks, station/challenges, station/answers, station/grants
part station/early_checks, station/reports, station/unsaved, station/restoring

import net
import tasks
import ./climber { Climber, Grant, Record, Stage }
import ./feed { Announcement, Batch, Event, Feed, steps }
import ./packet { Packet }
import ./terms { Allowance, Interval, Name, Secret }

const max_climbers = 10_000
const max_announcements = 10 * max_climbers  // Several times what one tick can make.

pub const announced = tasks.Notify.new()
pub const changed = tasks.Notify.new()
pub const saved = tasks.Notify.new()

pub locked port Base = Station {
  register,
  remove,
  allow,
  allowance_of,
  wake,
  spot_check,
  standings,
  tick,
  reply_to_hello,
  receive_answer,
  receive_wake,
  challenges_to_send,
  repeat_grant,
  has_grants_to_send,
  grants_to_send,
  next_announcement,
  announcements_from,
  has_unsaved_changes,
  unsaved_changes,
  mark_saved,
  is_saved,
  stop,
  has_stopped,
}

pub type Station {
  climbers: Map<Name, Climber> = Map(),
  contacts: Map<Name, Contact> = Map(),
  feed: Feed = Feed(max_announcements),
  unsaved: Set<Name> = Set(),
  unsaved_grants: Set<Name> = Set(),  // A grant that's on disk stays so, whatever else is unsaved.
  unsent_grants: Set<Name> = Set(),   // These have reached the disk, and their devices are waiting.
  is_stopped: Bool = false,
}
  claim every name, _ in @contacts { @climbers.has(name) }
  claim @feed.capacity == max_announcements

  // The announcements never leave a coordinator with the wrong idea of a climber's stage.
  claim every name, climber in @climbers { @feed.stage_told(name) == climber.stage }

  // These each claim just what they announce, and nothing else announces anything.
  claim every method except [
    register,
    remove,
    wake,
    spot_check,
    tick,
    receive_answer,
    receive_wake,
  ] { @feed.history == old @feed.history }

  // Each challenge's nonce is random bytes that were drawn just for it.
  claim every method {
    before Climber.issue_challenge(_, nonce, _) {
      last packet.random_nonce returned drawn
        and nonce == drawn
        and packet.random_nonce.calls.size == Climber.issue_challenge.calls.size + 1
    }
  }

  // Whoever is added, changed or removed is unsaved from then until `mark_saved`.
  claim every method except [mark_saved] {
    every name: Name {
      @unsaved.has(name)
        or (not (old @unsaved).has(name) and @record_of(name) == (old self).record_of(name))
    }
  }

  // In the same way, a new grant is unsaved until `mark_saved`.
  claim every method except [mark_saved] {
    every name, climber in @climbers {
      climber.grant is none
        or @unsaved_grants.has(name)
        or (not (old @unsaved_grants).has(name) and @has_grant_in(name, (old self).record_of(name)))
    }
  }

  // No other change holds back a grant that's on disk.
  claim every method except [mark_saved, receive_answer] {
    identical(@unsaved_grants, old @unsaved_grants)
  }

  // Nothing but a removal, an answer, ending a rest or a spot check can forget a climber or
  // move their deadlines. `allow` claims to change just the allowance.
  claim every method except [remove, allow, wake, spot_check, receive_answer, receive_wake] {
    every name, climber in old @climbers { @record_of(name) == climber.record() }
  }

  // Nothing but an answer puts off anyone's deadlines, or starts a rest.
  claim every method except [receive_answer] {
    every name, after in @climbers {
      match (old @climbers).get(name) {
        some(before) =>
          after.due <= before.due and (after.stage is not :resting or before.stage is :resting)
        none => after.stage is :ok
      }
    }
  }

// ## What the parts share

// Why a coordinator's command changed nothing.
pub type Refusal = name_taken | full | unknown_name | not_resting

fn announce(edit feed: Feed, at: Moment, name: Name, event: Event) {
  feed.add(Announcement { at, name, event })
  announced.wake_all()
}

pub spec fn Station.emergency_at(self, name: Name) -> Moment? {
  @climbers.get(name)?.deadline(:emergency)
}

// Everyone else is as they were, and their challenges go to the same place.
spec fn Station.changes_only(self, name: Name, since: Station) -> Bool {
  every other: Name {
    other == name
      or (@climbers.get(other) == since.climbers.get(other)
        and @contacts.get(other) == since.contacts.get(other))
  }
}

spec fn Station.is_resting(self, name: Name, now: Moment) -> Bool {
  @climbers.get(name) is some(climber) and climber.stage is :resting and now < climber.due
}

// ## Shutting down

// Tells the tasks on other cores that there will be no more changes.
pub fn Station.stop(edit self) {
  @is_stopped = true
  announced.wake_all()
  changed.wake_all()
}

pub fn Station.has_stopped(self) -> Bool { @is_stopped }

// What time alone does to the climbers.
part of station

spec fn Station.steps_due(self, name: Name, now: Moment) -> [Announcement] {
  climber = @climbers.get(name) else return []
  steps(now, name, climber.stage, climber.as_of(now).stage)
}

// Ends each rest, takes each step and issues each challenge that has come due.
pub fn Station.tick(edit self, now: Moment) {
  // Each climber is as time alone leaves them, so no emergency moves and no alarm is raised early.
  // Nobody is added or removed.
  claim every name: Name {
    match (old @climbers).get(name) {
      some(before) => @climbers.get(name) is some(after) and after.is_ticked(before, now)
      none => not @climbers.has(name)
    }
  }

  claim @climbers.size == old @climbers.size and identical(@contacts, old @contacts)

  // No step is late.
  claim every _, climber in @climbers { climber.is_up_to_date(now) }

  // A rest that's still running has no challenge and no step.
  claim every name, before in old @climbers {
    if before.stage is :resting and now < before.due {
      @climbers.get(name) == before and @feed.news_of(name) == (old @feed).news_of(name)
    }
  }

  // Each check that's due has a challenge to answer, until Moments run out in the year 20237.
  claim every _, climber in @climbers {
    if climber.due <= now < now + 1s { climber.current_challenge(now) is not none }
  }

  // Each step is announced once and in order, and nothing else is.
  claim (old @feed.history).is_prefix_of(@feed.history)
  claim every name: Name {
    @feed.news_of(name) == (old @feed).news_of(name) + (old self).steps_due(name, now)
  }

  for name, edit climber in @climbers {
    invariant every other, before in old @climbers {
      @climbers.get(other) is some(after)
        and if _rest.has(other) { after == before } else { after.is_ticked(before, now) }
    }

    invariant every other: Name {
      @feed.news_of(other)
        == (old @feed).news_of(other)
          + if _rest.has(other) { [] } else { (old self).steps_due(other, now) }
    }

    escalate_and_announce(edit climber, edit @feed, name, now)
    if climber.needs_challenge(now) { climber.issue_challenge(packet.random_nonce(), now) }
  }
}

fn escalate_and_announce(edit climber: Climber, edit feed: Feed, name: Name, now: Moment) {
  claim climber.is_up_to_date(now)
  claim climber.stage == old climber.stage or now >= climber.deadline(climber.stage)
  claim climber == (old climber).as_of(now)
  claim feed.history == old feed.history + steps(now, name, old climber.stage, climber.stage)
  claim feed.capacity == old feed.capacity
  claim every other: Name {
    feed.news_of(other)
      == (old feed).news_of(other)
        + if other == name { steps(now, name, old climber.stage, climber.stage) } else { [] }
  }

  if climber.resting_until() is some(until) and now >= until {
    announce(edit feed, now, name, :rest_over)
  }

  spec earlier = feed.history
  taken = climber.escalate(now)
  for at, stage in taken {
    invariant feed.history
      == earlier + taken[..at].map(step => Announcement { at: now, name, event: :escalated(step) })

    announce(edit feed, now, name, :escalated(stage))
  }
}

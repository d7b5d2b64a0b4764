// Starting again from the records that were saved.
part of station

// The rests that are still running and the steps that have come due are announced, even those that
// were announced before the restart.
pub fn Station.restore(records: [(Name, Record)], now: Moment) -> Station {
  // Everyone who was saved is back, with the terms and deadlines that were saved.
  claim every (name, _) in records { result.climbers.has(name) }
  claim every name, climber in result.climbers {
    any (saved_name, record) in records { saved_name == name and record == climber.record() }
  }

  // Each is at just the stage that those deadlines give, and has been through the steps up to it.
  claim every name, climber in result.climbers {
    climber.is_up_to_date(now)
      and (climber.stage is :resting) == climber.record().is_resting(now)
      and (climber.stage is :ok | :resting or now >= climber.deadline(climber.stage))
      and result.feed.news_of(name)
        == rest_news(now, name, climber) + steps(now, name, :ok, climber.stage)
  }

  // No challenge is an old one.
  claim every _, climber in result.climbers {
    if now < climber.due { climber.challenge is none } else { climber.has_new_challenge(now) }
  }

  // Their grants came from the disk, so they can be repeated at once.
  claim result.unsaved_grants.is_empty()

  var climbers = Map<Name, Climber>()
  for (name, record) in records {
    invariant every _, climber in climbers {
      climber.challenge is none
        and if climber.record().is_resting(now) {
          climber.stage is :resting
        } else {
          climber.stage is :ok
        }
    }

    climbers[name] = Climber.restore(record, now)
  }

  feed = feed_of_rests(climbers, now)
  spec restored = climbers
  var station = Station { climbers, feed }
  station.tick(now)
  prove every name, climber in station.climbers {
    restored.get(name) is some(before) and climber.is_ticked(before, now)
  }

  station
}

// A new feed, in which each climber's rest is announced.
fn feed_of_rests(climbers: Map<Name, Climber>, now: Moment) -> Feed {
  claim result.capacity == max_announcements
  claim every name, climber in climbers { result.news_of(name) == rest_news(now, name, climber) }

  var feed = Feed(max_announcements)
  for name, climber in climbers {
    invariant every other, each in climbers {
      feed.news_of(other) == if _rest.has(other) { [] } else { rest_news(now, other, each) }
    }

    if climber.resting_until() is some(until) { announce(edit feed, now, name, :resting(until)) }
  }

  feed
}

spec fn rest_news(at: Moment, name: Name, climber: Climber) -> [Announcement] {
  if climber.stage is not :resting { return [] }
  [Announcement { at, name, event: :resting(climber.due) }]
}

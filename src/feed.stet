// The announcements, numbered from 0. Each reader keeps the number of the next one that it wants,
// so a slow reader holds up nobody else.
must only panic explicitly

import ./climber { Stage }
import ./terms { Name }

pub type Event =
  | registered
  | escalated(Stage)
  | recovered
  | resting(until: Moment)
  | rest_over
  | removed

pub data Announcement { at: Moment, name: Name, event: Event }

pub fn Event.word(self) -> Str {
  match self {
    :registered => "registered"
    :escalated(stage) => stage.name
    :recovered => "recovered"
    :resting(_) => "resting"
    :rest_over => "rest_over"
    :removed => "removed"
  }
}

// Only the latest `capacity` are kept. For proofs, `history` has all that there have been.
pub type Feed {
  pub readonly capacity: Size,
  kept: Deque<Announcement> = Deque(),
  pub readonly next: Int = 0,
  pub readonly history: ProofOnly<List<Announcement>> = proof_only([]),
}
  claim @next == @history.size and @kept.size == min(@capacity, @next)
  claim @kept.items() == @history[@next - @kept.size..]

pub fn Feed.new(capacity: Size) -> Feed { Feed { capacity } }

pub fn Feed.add(edit self, take announcement: Announcement) {
  claim @history == old @history + [announcement] and @capacity == old @capacity

  @history = proof_only(@history + [announcement])
  @kept.push_back(announcement)
  if @kept.size > @capacity { @kept.pop_front() }
  @next += 1
}

pub spec fn Feed.news_of(self, name: Name) -> [Announcement] {
  @history.filter(announcement => announcement.name == name)
}

// The stage that someone who has read every announcement takes a climber to be in.
pub spec fn Feed.stage_told(self, name: Name) -> Stage {
  match @news_of(name).last()?.event {
    some(:escalated(stage)) => stage
    some(:resting(_)) => :resting
    else => :ok
  }
}

// The announcements of a climber's steps from one stage up to another: one for each, in order,
// after the end of any rest that they've left.
pub spec fn steps(at: Moment, name: Name, from: Stage, to: Stage) -> [Announcement] {
  all = [
    Announcement { at, name, event: :escalated(:overdue) },
    Announcement { at, name, event: :escalated(:warning) },
    Announcement { at, name, event: :escalated(:emergency) },
  ]

  ending = if from is :resting and to is not :resting {
    [Announcement { at, name, event: :rest_over }]
  } else {
    []
  }

  ending + all[from.missed_replies..max(from.missed_replies, to.missed_replies)]
}

// Up to `limit` announcements, and the number of the one that follows them. `lost` is how many the
// reader wanted before those, which are no longer kept.
pub data Batch { lost: Int, announcements: List<Announcement>, next: Int }

pub fn Feed.read_from(self, number: Int, limit: Size) -> Batch {
  require 0 <= number <= @next

  // A reader who carries on from `next` gets each announcement once and in order, and loses one
  // only by falling more than `capacity` behind.
  claim result.lost == max(@next - number - @capacity, 0)
  claim result.next == min(number + result.lost + limit, @next)
  claim result.announcements == @history[number + result.lost..result.next]

  oldest = @next - @kept.size
  first = max(number, oldest)
  count = min(limit, @next - first)
  announcements = List.filled_by(count, i => @kept[first - oldest + i])
  Batch { lost: first - number, announcements, next: first + count }
}

test "a reader gets each announcement in order, or is told how many it lost" (
  capacity: u8,
  added: u8,
  number: u8,
  limit: u8,
) {
  all = List.filled_by(added, i => Announcement {
    at: Moment.from_ms(i),
    name: "a",
    event: :removed,
  })

  var feed = Feed(capacity)
  for announcement in all { feed.add(announcement) }

  from = min(number, added)
  kept = all[from..].last_items(capacity)
  batch = feed.read_from(from, limit)
  expect batch.announcements == kept.first_items(limit)
  expect batch.lost == all[from..].size - kept.size
  expect batch.next == from + batch.lost + batch.announcements.size
}

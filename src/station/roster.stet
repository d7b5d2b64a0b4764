// Who is being checked on, and on what terms.
part of station

// The first check is due at once. Repeating a registration changes nothing, so a coordinator who
// got no reply can send it again.
pub fn Station.register(
  edit self,
  name: Name,
  secret: Secret,
  interval: Interval,
  now: Moment,
) -> Refusal? {
  // Registering again doesn't put off anyone's emergency.
  claim every other, climber in old @climbers { @climbers.get(other) == climber }

  // A new name is accepted while there's room for it, and a known one if its terms are the same.
  claim match (old @climbers).get(name) {
    some(known) => if known.has_terms(secret, interval) {
      result is none
    } else {
      result is some(:name_taken)
    }
    none => if old @climbers.size < 10_000 { result is none } else { result is some(:full) }
  }

  // A new climber's first check is due at once, and has its challenge.
  claim if result is none and not (old @climbers).has(name) {
    @climbers.get(name) is some(added)
      and added.record() == Record { secret, interval, due: now, allowance: 0, grant: none }
      and added.stage is :ok
      and added.has_new_challenge(now)
      and not @contacts.has(name)
      and @feed.history == old @feed.history + [Announcement { at: now, name, event: :registered }]
  } else {
    identical(self, old self)
  }

  claim @changes_only(name, since: old self)

  if @climbers.get(name) is some(known) {
    return if known.has_terms(secret, interval) { none } else { :name_taken }
  }

  if @climbers.size >= max_climbers { return :full }
  var climber = Climber(secret, interval, due: now)
  climber.issue_challenge(packet.random_nonce(), now)
  @climbers[name] = climber
  announce(edit @feed, now, name, :registered)
  mark_unsaved(edit @unsaved, name)
  none
}

pub fn Station.remove(edit self, name: Name, now: Moment) -> Refusal? {
  claim if (old @climbers).has(name) {
    result is none
      and @feed.history == old @feed.history + [Announcement { at: now, name, event: :removed }]
  } else {
    result is some(:unknown_name) and identical(self, old self)
  }

  claim not @climbers.has(name) and not @contacts.has(name)
  claim @changes_only(name, since: old self)

  if @climbers.swap_remove(name) is none { return :unknown_name }
  @contacts.swap_remove(name)
  announce(edit @feed, now, name, :removed)
  mark_unsaved(edit @unsaved, name)
  none
}

pub fn Station.allow(edit self, name: Name, allowance: Allowance) -> Refusal? {
  // Nothing changes but the allowance, so no deadline moves.
  claim match (old @climbers).get(name) {
    some(before) => result is none and @climbers.get(name) == before.with_allowance(allowance)
    none => result is some(:unknown_name) and identical(self, old self)
  }

  claim @changes_only(name, since: old self) and identical(@contacts, old @contacts)

  edit climber = @climbers.get(name) else return :unknown_name
  if climber.allowance == allowance { return none }
  climber.allow(allowance)
  mark_unsaved(edit @unsaved, name)
  none
}

pub fn Station.allowance_of(self, name: Name) -> Allowance? { @climbers.get(name)?.allowance }

// What has yet to reach the disk. src/saving.stet does the writing.
part of station

// A climber who was removed has no record.
pub data Change { name: Name, record: Record? }

fn mark_unsaved(edit unsaved: Set<Name>, name: Name) {
  unsaved.add(name)
  changed.wake_all()
}

fn Station.record_of(self, name: Name) -> Record? { @climbers.get(name)?.record() }

// Whether a record has the climber's present grant, and the time that it lasts until.
fn Station.has_grant_in(self, name: Name, record: Record?) -> Bool {
  claim if @climbers.get(name) is some(climber) {
    result == (record is some(row) and row.grant == climber.grant and row.due == climber.due)
  }

  @climbers.get(name)?.grant == record?.grant and @climbers.get(name)?.due == record?.due
}

pub fn Station.has_unsaved_changes(self) -> Bool { not @unsaved.is_empty() }

pub fn Station.is_saved(self, name: Name) -> Bool { not @unsaved.has(name) }

pub fn Station.unsaved_changes(self) -> List<Change> {
  claim every name in @unsaved {
    any change in result { change.name == name }
  }

  claim every change in result { change.record == @record_of(change.name) }

  @unsaved.map(name => Change { name, record: @record_of(name) })
}

// A climber who changed again during the save stays unsaved.
pub fn Station.mark_saved(edit self, changes: [Change]) {
  claim every name: Name {
    @is_saved(name)
      == ((old self).is_saved(name) or changes.has(Change { name, record: @record_of(name) }))
  }

  // A grant is saved by any change that holds it, and is then ready to send.
  claim every name: Name {
    if (old @unsaved_grants).has(name)
        and changes.any(change => change.name == name and @has_grant_in(name, change.record)) {
      not @unsaved_grants.has(name) and @unsent_grants.has(name)
    } else {
      @unsaved_grants.has(name) == (old @unsaved_grants).has(name)
        and @unsent_grants.has(name) == (old @unsent_grants).has(name)
    }
  }

  for change in changes {
    if @record_of(change.name) == change.record { @unsaved.swap_remove(change.name) }
    if @unsaved_grants.has(change.name) and @has_grant_in(change.name, change.record) {
      @unsaved_grants.swap_remove(change.name)
      @unsent_grants.add(change.name)
    }
  }

  saved.wake_all()
}

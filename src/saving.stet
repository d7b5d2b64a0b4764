// Saves the climbers, so that a restart forgets nobody.
//
// The station in memory is what counts, and the store follows it. If each check-in and each step
// were a change to the store, a full or stalled disk would stop the alarms. A check-in that's lost
// in a crash only leaves the deadlines earlier.
import tasks
import server/rules
import server/saved_state
import server/store
import ./climber { Record }
import ./station { Base, Change, Station }
import ./steady_clock { Reading, SteadyClock, Time }
import ./terms { Name }

const retry_gap = 1s
const max_wait_for_save = 5s

// The clock's reading is saved this often even if nothing changes. If the machine's clock is set
// back across a restart, the server carries on from there.
const max_gap_between_saves = 10s

pub type Saved { climbers: store.Table<Name, Record> = store.Table(), clock: Reading? = none }

pub Saved is store.Tables

pub Saved is saved_state.Stored {
  // The rules are kept where the changes are made, in the station.
  fn rules(_before: Saved, _after: Saved, edit _tx: saved_state.Tx) {}
}

pub const database = saved_state.Database<Saved>.new()

pub fn load_clock() -> SteadyClock { SteadyClock.start(database.state().clock) }

pub fn load_station() -> Station { database.state().to_station(steady_clock.now()) }

fn Saved.to_station(self, now: Moment) -> Station {
  // The station has the climbers who were saved and no others, and no emergency has been put off.
  claim every name: Name {
    match @climbers.row(name) {
      some(record) => result.emergency_at(name) == record.due + record.interval * 5 / 2
      none => result.emergency_at(name) is none
    }
  }

  Station.restore(@climbers.all().to_list(), now)
}

fn Saved.apply(edit self, changes: [Change], clock: Reading) {
  claim @clock == clock

  // Each climber who changed is saved as a change says, and everyone else is left alone.
  claim every name: Name {
    if changes.any(change => change.name == name) {
      any change in changes { change.name == name and change.record == @climbers.row(name) }
    } else {
      @climbers.row(name) == (old @climbers).row(name)
    }
  }

  @clock = clock
  for change in changes {
    if change.record is some(record) {
      @climbers.put(change.name, record)
    } else {
      @climbers.remove(change.name)
    }
  }
}

// A save that fails may still have happened, but repeating it does no harm.
fn save_changes() {
  // Only changes that the store has confirmed are marked as saved.
  claim before Base.mark_saved(marked) {
    saved_state.Database.change returned _ and Saved.apply(changes: marked) called
  }

  changes = Base.unsaved_changes()
  clock = Time.read()

  // If the store stops this work, the monitor has to go on.
  tasks.isolated(
    () => database.change(rules.no_caller(), (saved, _) => saved.apply(changes, clock))
  )
  Base.mark_saved(changes)
}

// After a restart, a reading from before the shift would hide that much downtime, or invent it.
fn has_clock_shifted() -> Bool {
  database.state().clock is some(saved) and Time.read().has_shifted_since(saved)
}

// This is the store's only writer, so changes are saved in order. Once the station has stopped, it
// makes one last try.
pub fn keep_saving() {
  var is_failing = false
  while not tasks.is_canceled() {
    _ = station.changed.wait_until(
      max_gap_between_saves,
      () => Base.has_unsaved_changes() or has_clock_shifted() or Base.has_stopped(),
    )
    is_last_try = Base.has_stopped()
    save_changes() catch e {
      if not is_failing { Log.line("can't save, but still monitoring: {e}") }
      is_failing = true
      if is_last_try or tasks.sleep(retry_gap) is not :woke { return }
      continue
    }

    if is_failing { Log.line("saving again") }
    is_failing = false
    if is_last_try { return }
  }
}

// Returns false if the climber's latest change isn't on disk in time.
pub fn wait_until_saved(name: Name) -> Bool {
  claim if result { Base.is_saved(name) returned true }

  station.saved.wait_until(max_wait_for_save, () => Base.is_saved(name))
}

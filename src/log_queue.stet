// A write to a log whose disk has stalled blocks its whole core, and the libraries log too, as when
// a stranger connects. So the alarms' core leaves its lines here, for the log's core to write.
must only panic explicitly

import system { LogLevel, LogRecord }
import tasks

const capacity = 1_000
const added = tasks.Notify.new()

pub locked port Backlog = Lines { add, is_empty, take_all }

pub data Lines { kept: List<LogLine> = [], has_overflowed: Bool = false }

pub fn Lines.add(edit self, take line: LogLine) {
  if @kept.size < capacity { @kept.push(line) } else { @has_overflowed = true }
  added.wake_all()
}

pub fn Lines.is_empty(self) -> Bool { @kept.is_empty() }

pub fn Lines.take_all(edit self) -> Lines { replace(edit self, Lines {}) }

pub data QueuedLog {}

pub QueuedLog is Log {
  fn line(self, line: LogLine) { Backlog.add(line) }
  fn record(self, record: LogRecord) { Backlog.add(record.text()) }
  fn is_enabled(self, _level: LogLevel) -> Bool { true }
}

fn write_backlog() {
  lines = Backlog.take_all()
  for line in lines.kept { Log.line(line) }
  if lines.has_overflowed { Log.line("the log fell behind, and lost some lines") }
}

// Runs until it's canceled, and then writes what's left, which may say why.
pub fn keep_writing() {
  while added.wait_until(() => not Backlog.is_empty()) { write_backlog() }
  write_backlog()
}

test "queued lines are written once and in order, and an overflow is reported"
    with Backlog = Lines {} {
  count = each(1, capacity, capacity + 1)
  with Log = QueuedLog {} {
    for i in 0..count { Log.line("line {i}") }
  }

  for _ in 0..2 { write_backlog() }
  var expected = List.filled_by(min(count, capacity), i => "line {i}")
  if count > capacity { expected.push("the log fell behind, and lost some lines") }

  // The first calls are those that the queue took.
  expect Log.line.calls[count..].map(call => "{call.args.s}") == expected
}

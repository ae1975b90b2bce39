// Adds rows to the as-run log. That has a task of its own, so that no tick waits for the log's
// disk.
import io
import tasks
import ./as_run { header }

const retry_interval = 50ms

// How long the last write waits for a log that another program has locked.
const last_wait = 2s

const rows_added = tasks.Notify.new()

// The rows that aren't in the log yet, and why the last write failed, if it did.
pub type Unwritten { rows: List<Text> = [], error: Text? = none }

pub shared port Backlog = Unwritten {
  add,
  kept_rows,
  last_error,
  take_rows,
  note_written,
  put_back,
}

default Backlog = Unwritten {}

pub fn Unwritten.add(edit self, rows: [Text]) {
  claim @rows == old @rows + rows

  @rows.extend(rows)
  if not rows.is_empty() { rows_added.wake_all() }
}

pub fn Unwritten.kept_rows(self) -> List<Text> { @rows }

pub fn Unwritten.last_error(self) -> Text? { @error }

pub fn Unwritten.take_rows(edit self) -> List<Text> {
  claim result == old @rows and @rows.is_empty()

  replace(edit @rows, [])
}

pub fn Unwritten.note_written(edit self) { @error = none }

// More rows may have been added during the write.
pub fn Unwritten.put_back(edit self, rows: [Text], reason: Str) {
  claim @rows == rows + old @rows and @error is not none

  @rows = rows + @rows
  @error = reason
}

// Runs `work` while another task writes the rows that it adds, and then writes any that are left.
pub fn with_writer<R: Plain>(log_path: Path?, work: fn() -> R) -> R {
  path = log_path else return work()
  result = tasks.cancel_when(
    work,
    () => while not tasks.is_canceled() {
      _ = rows_added.wait(retry_interval)
      write_backlog(path)
    },
  )

  write_backlog(path, last_wait)
  result
}

// `wait` is how long to keep trying if the log is locked.
fn write_backlog(path: Path, wait: Duration = 0s) {
  // Rows are let go only once they've been written.
  claim after Backlog.take_rows() returned taken {
    taken.is_empty()
      or append returned _
      or resume returned true
      or Backlog.put_back(rows: taken) called
  }

  rows = Backlog.take_rows()
  if rows.is_empty() { return }

  lines = rows.join("")
  is_retry = Backlog.last_error() is not none
  deadline = Clock.monotonic() + wait

  // A signal mustn't interrupt this, or the last rows would be lost.
  as_cleanup(() => if not (is_retry and resume(path, lines, wait)) {
    append(path, lines, wait: max(deadline - Clock.monotonic(), 0s))
  }) catch e {
    return Backlog.put_back(rows, "{e}")
  }

  Backlog.note_written()
}

// A write that fails is undone, but that can fail too, as when a network disk goes away. If the log
// ends with the beginning of these lines, this adds the rest and returns true.
fn resume(path: Path, lines: Str, wait: Duration) -> Bool {
  var log = io.open_appender(path, wait: wait)
  new_log = "{header}\n{lines}"
  from = max(log.size - new_log.size, 0)
  tail = log.file.read_exact(from, log.size - from) else fail io.error(path, :changed)
  rest = (if from == 0 { new_log.bytes.strip_prefix(tail) } else { none })
    else rest_after(tail, lines)
    else return false
  log.add(rest)
  log.sync()
  true
}

// Returns the rest of `lines`, if the last lines of `tail` are their beginning.
fn rest_after(tail: [u8], lines: [u8]) -> [u8]? {
  for at in 1..tail.size {
    if tail[at - 1] == '\n' and lines.strip_prefix(tail[at..]) is some(rest) { return rest }
  }

  none
}

// A log that's missing or empty gets the header first. It's opened by name each time, so it may be
// moved or deleted.
pub fn append(path: Path, lines: Str, wait: Duration = 0s) {
  claim if succeeds { io.append_lines returned _ }

  io.append_lines(path, lines, header: "{header}\n", wait: wait)
}

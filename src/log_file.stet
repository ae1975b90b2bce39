// Adds rows to the as-run log. That has a task of its own, so that no tick waits for the log's
// disk.
import io
import tasks
import ./as_run { header }

const retry_interval = 50ms

// How long the last write waits for a log that another program has locked.
const last_wait = 2s

const rows_added = tasks.Notify.new()

// The rows that aren't in the log yet, and why the last write failed, if it did.
pub type Unwritten { rows: List<Text> = [], error: Text? = none }

pub shared port Backlog = Unwritten {
  add,
  kept_rows,
  last_error,
  take_rows,
  note_written,
  put_back,
}

default Backlog = Unwritten {}

pub fn Unwritten.add(edit self, rows: [Text]) {
  claim @rows == old @rows + rows

  @rows.extend(rows)
  if not rows.is_empty() { rows_added.wake_all() }
}

pub fn Unwritten.kept_rows(self) -> List<Text> { @rows }

pub fn Unwritten.last_error(self) -> Text? { @error }

pub fn Unwritten.take_rows(edit self) -> List<Text> {
  claim result == old @rows and @rows.is_empty()

  replace(edit @rows, [])
}

pub fn Unwritten.note_written(edit self) { @error = none }

// More rows may have been added during the write.
pub fn Unwritten.put_back(edit self, rows: [Text], reason: Str) {
  claim @rows == rows + old @rows and @error is not none

  @rows = rows + @rows
  @error = reason
}

// Runs `work` while another task writes the rows that it adds, and then writes any that are left.
pub fn with_writer<R: Plain>(log_path: Path?, work: fn() -> R) -> R {
  path = log_path else return work()
  result = tasks.cancel_when(
    work,
    () => while not tasks.is_canceled() {
      _ = rows_added.wait(retry_interval)
      write_backlog(path)
    },
  )

  write_backlog(path, last_wait)
  result
}

// `wait` is how long to keep trying if the log is locked.
fn write_backlog(path: Path, wait: Duration = 0s) {
  // Rows are let go only once they've been written.
  claim after Backlog.take_rows() returned taken {
    taken.is_empty()
      or append returned _
      or resume returned true
      or Backlog.put_back(rows: taken) called
  }

  rows = Backlog.take_rows()
  if rows.is_empty() { return }

  // A signal mustn't interrupt this, or the last rows would be lost.
  is_retry = Backlog.last_error() is not none
  as_cleanup(() => write_lines(path, rows.join(""), is_retry, wait)) catch e {
    return Backlog.put_back(rows, "{e}")
  }

  Backlog.note_written()
}

// A write that fails is undone, but that can fail too, as when a network disk goes away. So a retry
// may have to finish lines that are already partly in the log.
fn write_lines(path: Path, lines: Str, is_retry: Bool, wait: Duration) {
  deadline = Clock.monotonic() + wait
  if is_retry {
    was_resumed = resume(path, lines, wait)
    if was_resumed { return }
  }

  append(path, lines, wait: max(deadline - Clock.monotonic(), 0s))
}

// If the log ends with the beginning of these lines, this adds the rest and returns true.
fn resume(path: Path, lines: Str, wait: Duration) -> Bool {
  var log = io.open_appender(path, wait: wait)
  from = max(log.size - with_header(lines).size, 0)
  tail = log.file.read_exact(from, log.size - from) else fail io.error(path, :changed)
  rest = unwritten_part(lines, tail, is_whole_log: from == 0) else return false
  log.add(rest)
  log.sync()
  true
}

// Returns what's left to write if the log's `tail` has the beginning of `lines`, and otherwise
// none.
fn unwritten_part(lines: Str, tail: [u8], is_whole_log: Bool) -> List<u8>? {
  // The failed write may have been the log's first, which begins with the header.
  if is_whole_log and with_header(lines).bytes.strip_prefix(tail) is some(rest) { return rest }

  // Any other began just after a newline.
  for at in 1..tail.size {
    if tail[at - 1] == '\n' and lines.bytes.strip_prefix(tail[at..]) is some(rest) { return rest }
  }

  none
}

fn with_header(lines: Str) -> Text { "{header}\n{lines}" }

// A log that's missing or empty gets the header first. It's opened by name each time, so it may be
// moved or deleted.
pub fn append(path: Path, lines: Str, wait: Duration = 0s) {
  claim if succeeds { io.append_lines returned _ }

  io.append_lines(path, lines, header: "{header}\n", wait: wait)
}

// Adds rows to the as-run log. That has a task of its own, so that no tick waits for the log's
// disk.
import io
import tasks
import ./as_run { header }

const retry_interval = 50ms
const rows_added = tasks.Notify.new()

// The rows that aren't in the log yet, and why the last write failed, if it did.
pub type Unwritten { rows: List<Text> = [], error: Text? = none }

pub shared port Backlog = Unwritten { add, kept_rows, last_error, note_written, note_failed }

default Backlog = Unwritten {}

pub fn Unwritten.add(edit self, rows: [Text]) {
  @rows.extend(rows)
  if not rows.is_empty() { rows_added.wake_all() }
}

pub fn Unwritten.kept_rows(self) -> List<Text> { @rows }

pub fn Unwritten.last_error(self) -> Text? { @error }

// More rows may have been added during the write.
pub fn Unwritten.note_written(edit self, count: Size) {
  @rows.remove_range(0, count)
  @error = none
}

pub fn Unwritten.note_failed(edit self, reason: Str) { @error = reason }

// Runs `work` while another task writes the rows that it adds, and then writes any that are left.
pub fn with_writer<R: Plain>(log_path: Path?, work: fn() -> R) -> R {
  path = log_path else return work()
  result = tasks.cancel_when(
    work,
    () => while not tasks.is_canceled() {
      _ = rows_added.wait(retry_interval)
      write_backlog(path)
    },
  )

  write_backlog(path)
  result
}

fn write_backlog(path: Path) {
  rows = Backlog.kept_rows()
  if rows.is_empty() { return }

  append(path, rows.join("")) catch e { return Backlog.note_failed("{e}") }
  Backlog.note_written(rows.size)
}

// A log that's missing or empty gets the header first. It's opened by name each time, so it may be
// moved or deleted. A signal mustn't interrupt this, or the desk couldn't tell what the log has.
pub fn append(path: Path, lines: Str) {
  as_cleanup(() => io.append_lines(path, lines, header: "{header}\n", wait: 0s))
}

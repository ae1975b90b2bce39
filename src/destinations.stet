// Gets the output and the log ready when the desk starts, unless a mistyped path would spoil a
// file.
import file_details
import io
import ./as_run { header }
import ./log_file
import ./output
import ./output_lock { InUse, Lease }

// The files that the command line names.
pub data Paths { roster: Path, feed: Path, out: Path?, log: Path? }

pub table Role | title: LogLine {
  roster       | "the roster"
  feed         | "the feed"
  output       | "the output"
  log          | "the log"
}

pub type Refusal =
  | cant_write(Role, io.Error)
  | same_file(Role, Role)
  | output_is_a_log
  | log_is_an_output
  | many_lines
  | no_header

pub Refusal is Shown {
  fn text(self) -> LogLine {
    match self {
      :cant_write(role, error) => "can't write {role.title}: {error}"
      :same_file(role, other) => "{role.title} is the same file as {other.title}"
      :output_is_a_log => "the output begins with a log's header, so another desk may be using it"
      :log_is_an_output => "another desk is using the log as its output"
      :many_lines => "the output has more than one line, so it may be some other file"
      :no_header => "the log doesn't begin with its header, so it may be some other file"
    }
  }
}

// Locks and empties the output, and gives a new log its header. Returns the output's lease.
pub fn prepare(paths: Paths) -> Lease? fails Refusal | InUse {
  lease = lock_output(paths)
  var created = List<Path>()
  {
    // Both files are checked before either is changed.
    if paths.out is some(path) {
      refusing(:output, () => check_output(path, paths, edit created))
    }

    if paths.log is some(path) { refusing(:log, () => check_log(path, paths, edit created)) }
    refusing(:output, () => output.save(paths.out, ""))
    if paths.log is some(path) { refusing(:log, () => log_file.append(path, "")) }
  } catch refusal {
    // The lease lasts until this is done, so no other desk has the output that's removed.
    for path in created {
      io.remove(file_details.resolve_link(path)) catch _ {}  // The refusal is the one to report.
    }

    fail refusal
  }

  lease
}

// Runs a step, and turns a failure of the disk into a refusal that says which file it was for.
fn refusing<R: Any>(role: Role, step: fn() -> R fails io.Error | Refusal | InUse) -> R {
  step() catch io.Error(e) { fail Refusal.cant_write(role, e) }
}

fn lock_output(paths: Paths) -> Lease? {
  path = try paths.out
  refusing(:output, () => {
    _ = stat_ordinary_file(path)  // No lock's file is made beside a folder or a device.
    output_lock.acquire(path)
  })
}

fn check_output(path: Path, paths: Paths, edit created: List<Path>) {
  file = open_or_create(path, edit created)
  check_is_no_input(:output, path, paths)
  if has_many_lines(file) { fail Refusal.many_lines }
  if has_header(file) { fail Refusal.output_is_a_log }
}

fn check_log(path: Path, paths: Paths, edit created: List<Path>) {
  file = open_or_create(path, edit created)
  check_is_no_input(:log, path, paths)
  if paths.out is some(out_path) and io.is_same_file(path, out_path) {
    fail Refusal.same_file(:log, :output)
  }

  if output_lock.is_an_output(path) { fail Refusal.log_is_an_output }
  if file.size() > 0 and not has_header(file) { fail Refusal.no_header }
}

fn check_is_no_input(role: Role, path: Path, paths: Paths) {
  if io.is_same_file(path, paths.roster) { fail Refusal.same_file(role, :roster) }

  // The desk may start with a feed that it can't look at.
  is_feed = io.is_same_file(path, paths.feed) catch _ { false }
  if is_feed { fail Refusal.same_file(role, :feed) }
}

// A missing file is created, since only the disk knows which spellings lead to it.
fn open_or_create(path: Path, edit created: List<Path>) -> io.File {
  is_missing = stat_ordinary_file(path) is none
  file = io.open_to_write(path, durable: false)
  if is_missing { created.push(path) }
  file
}

// Returns none if nothing is there, and fails if it's anything but an ordinary file.
fn stat_ordinary_file(path: Path) -> io.Stat? {
  stat = try io.stat(path)
  if stat.kind is :folder { fail io.error(path, :is_folder) }
  if stat.kind is not :file { fail io.error(path, :not_file) }
  stat
}

fn has_many_lines(file: io.File) -> Bool {
  var reader = file.reader()
  while reader.fill(1) > 0 {
    newline = reader.buffered().find('\n')
    reader.skip(if newline is some(at) { at + 1 } else { reader.buffered().size })
    if newline is not none { break }
  }

  reader.fill(1) > 0
}

// A spreadsheet may have added a byte-order mark, and ended the line with CR LF.
fn has_header(file: io.File) -> Bool {
  var reader = file.reader(max_bytes: "\u{feff}{header}\r\n".size)
  reader.read_line() is some(line) and line == header.bytes
}

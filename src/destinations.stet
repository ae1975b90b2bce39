// Gets the output and the log ready when the desk starts, unless a mistyped path would spoil a
// file.
import file_details
import io
import ./as_run { header }
import ./log_file
import ./output
import ./output_lock { InUse }

pub table Role | title: LogLine {
  roster       | "the roster"
  feed         | "the feed"
  output       | "the output"
  log          | "the log"
}

pub type Refusal =
  | cant_write(Role, io.Error)
  | same_file(Role, Role)
  | output_in_use
  | output_is_a_log
  | log_is_an_output
  | many_lines
  | no_header

pub Refusal is Shown {
  fn text(self) -> LogLine {
    match self {
      :cant_write(role, error) => "can't write {role.title}: {error}"
      :same_file(role, other) => "{role.title} is the same file as {other.title}"
      :output_in_use => InUse {}.text()
      :output_is_a_log => "the output begins with a log's header, so another desk may be using it"
      :log_is_an_output => "another desk is using the log as its output"
      :many_lines => "the output has more than one line, so it may be some other file"
      :no_header => "the log doesn't begin with its header, so it may be some other file"
    }
  }
}

// Locks and empties the output, and gives a new log its header.
pub fn prepare(roster_path: Path, feed_path: Path, out_path: Path?, log_path: Path?) fails Refusal {
  var known: List<(Role, Path)> = [(:roster, roster_path), (:feed, feed_path)]
  var created = List<Path>()
  {
    if out_path is some(path) { check(:output, path, edit known, edit created) }
    if log_path is some(path) { check(:log, path, edit known, edit created) }
    output.save(out_path, "") catch e {
      fail match e {
        io.Error(error) => Refusal.cant_write(:output, error)
        InUse(_) => Refusal.output_in_use
      }
    }

    if log_path is some(path) {
      log_file.append(path, "") catch e { fail Refusal.cant_write(:log, e) }
    }
  } catch refusal {
    // The refusal is the failure to report.
    for path in created {
      io.remove(file_details.resolve_link(path)) catch _ {}
    }

    output_lock.release()
    fail refusal
  }
}

// Fails unless the file can be written, is none of those `known`, and looks right for its role.
fn check(role: Role, path: Path, edit known: List<(Role, Path)>, edit created: List<Path>)
    fails Refusal {
  {
    // A missing file is created, since only the disk knows which spellings lead to it.
    found = io.stat(path)
    if found is some(stat) and stat.kind is not :file {
      fail io.error(path, if stat.kind is :folder { :is_folder } else { :not_file })
    }

    if role is :output {
      output_lock.hold(path) catch InUse(_) { fail Refusal.output_in_use }
    }

    file = io.open_to_write(path, durable: false)
    if found is none { created.push(path) }

    for (other, other_path) in known {
      // The desk may start with a feed that it can't look at.
      is_same = io.is_same_file(path, other_path) catch e {
        if other is :feed { false } else { fail e }
      }

      if is_same { fail Refusal.same_file(role, other) }
    }

    if role is :output and has_many_lines(file) { fail Refusal.many_lines }
    if role is :output and has_header(file) { fail Refusal.output_is_a_log }
    if role is :log and output_lock.is_an_output(path) { fail Refusal.log_is_an_output }
    if role is :log and file.size() > 0 and not has_header(file) { fail Refusal.no_header }
  } catch io.Error(e) {
    fail Refusal.cant_write(role, e)
  }

  known.push((role, path))
}

fn has_many_lines(file: io.File) -> Bool {
  var reader = file.reader()
  while reader.fill(1) > 0 {
    newline = reader.buffered().find('\n')
    reader.skip(if newline is some(at) { at + 1 } else { reader.buffered().size })
    if newline is not none { break }
  }

  reader.fill(1) > 0
}

// A spreadsheet may have added a byte-order mark, and ended the line with CR LF.
fn has_header(file: io.File) -> Bool {
  var reader = file.reader(max_bytes: "\u{feff}{header}\r\n".size)
  reader.read_line() is some(line) and line == header.bytes
}

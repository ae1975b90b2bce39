// Watches the file that holds the scorer's feed.
import io

// `seen` is the file's state when it was last read.
pub type FeedFile { seen: io.Stat? = none }

pub fn FeedFile.new() -> FeedFile { FeedFile {} }

// Returns the whole file, or none if it hasn't changed since the last call. It's opened by name
// each time, so it may be removed or replaced.
pub fn FeedFile.read_if_changed(edit self, path: Path) -> List<u8>? {
  // After a failure this stays none, so the next call reads the file again.
  before = @seen.take()
  stat = io.stat(path) else fail io.error(path, :missing)

  // Reading a named pipe would freeze the desk with a caption on air.
  if stat.kind is not :file { fail io.error(path, :not_file) }

  contents: List<u8>? = if before == stat { none } else { io.read(path) }
  @seen = stat
  contents
}

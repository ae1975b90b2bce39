// Watches the file that holds the scorer's feed.
import io

// A disk's clock moves in steps, and a second write within one step may leave the Stat as it was.
// So until that step has passed, it's the contents that are compared.
data Doubt { contents: List<u8>, until: MonotonicTime }

// `seen` is the file's state when it was last read.
pub type FeedFile { seen: io.Stat? = none, doubt: Frozen<Doubt>? = none }

pub fn FeedFile.new() -> FeedFile { FeedFile {} }

// Is true if the next look will return the whole file, whether or not it has changed.
pub spec fn FeedFile.is_unread(self) -> Bool { @seen is none }

// Returns the whole file, or none if it hasn't changed since the last call. It's opened by name
// each time, so it may be removed or replaced.
pub fn FeedFile.read_if_changed(edit self, path: Path) -> List<u8>? {
  // It fails just when the file is missing, isn't an ordinary file, or can't be opened or read.
  claim io.stat called and (fails or io.open called)
  claim succeeds
    == (last io.stat(_) returned some(stat)
      and stat.kind is :file
      and io.open never failed
      and io.read never failed)

  // What it returns is what it has just read, and after a failure it always reads.
  claim if succeeds and result is some(contents) {
    last io.read(_, _) returned bytes and bytes == contents
  }

  claim if fails { @is_unread() }
  claim if succeeds and (old self).is_unread() { result is not none }

  // After a failure these stay none, so the next call reads the file again.
  before = @seen.take()
  earlier_doubt = @doubt.take()
  stat = io.stat(path) else fail io.error(path, :missing)

  // Reading a named pipe would freeze the desk with a caption on air.
  if stat.kind is not :file { fail io.error(path, :not_file) }

  // A Stat doesn't change when the right to read the file is taken away.
  _ = io.open(path)

  if before == stat and earlier_doubt is none {
    @seen = stat
    return none
  }

  now = Clock.monotonic()
  contents = io.read(path)
  @seen = stat
  if before == stat and earlier_doubt is some(doubt) and doubt.contents == contents {
    if now < doubt.until { @doubt = doubt }
    return none
  }

  @doubt = Frozen.of(Doubt { contents, until: now + longest_clock_step(stat) })
  contents
}

// A disk that keeps only whole seconds may be FAT, which keeps only even ones.
fn longest_clock_step(stat: io.Stat) -> Duration {
  if stat.modified.subsecond_nanos == 0 { 2s } else { 20ms }
}

// Judges the scorer's clock, by how long after its end each added replay comes in. A replay that
// was in the feed from the start, or that comes in a correction, may rightly be old.
import ./desk { Desk, Replay }
import ./feed_line

// A replay that comes in longer than this after its end suggests that the scorer's clock is wrong.
const max_lateness = 10s

type Stage =
  | before_first_read
  // The first read ended in this replay, with no newline. It counts later, but it wasn't added.
  | expecting(Replay)
  | judging

pub type ScorerClock {
  // How long after its end the latest added replay came in, if that was too long.
  pub readonly lateness: Duration? = none,
  stage: Stage = :before_first_read,
}
  // There's only one first read, and nothing but added replays touches the warning.
  claim every method { @has_had_first_read() or not (old self).has_had_first_read() }
  claim every method except [note_read, note_added] { @lateness == old @lateness }

pub spec fn ScorerClock.has_had_first_read(self) -> Bool { @stage is not :before_first_read }

// The warning goes by the latest new replay, unless that was there at the start, and stays as it
// was if there's none.
pub spec fn ScorerClock.has_judged(self, earlier: ScorerClock, before: Desk, after: Desk) -> Bool {
  if after.replays.size <= before.replays.size { return @lateness == earlier.lateness }
  latest = after.replays[after.replays.size - 1]
  earlier.stage == :expecting(latest) or match @lateness {
    some(late) => late > 10s and late == after.now.wall - latest.end
    none => after.now.wall - latest.end <= 10s
  }
}

pub fn ScorerClock.new() -> ScorerClock { ScorerClock {} }

// Takes the replays that a read of the feed has added, and any last line that hasn't counted yet.
pub fn ScorerClock.note_read(edit self, added: [Replay], unfinished_line: [u8], now: Moment) {
  if @stage is not :before_first_read { return @note_added(added, now) }

  @stage = match feed_line.replay_in(unfinished_line) {
    some(replay) => :expecting(replay)
    none => :judging
  }
}

// Raises or clears the warning, if any replays were added.
pub fn ScorerClock.note_added(edit self, added: [Replay], now: Moment) {
  latest = added.last() else return

  // The expected line comes before any other. So if there are several replays, the latest was
  // really added, even if it repeats the expected one.
  was_there_at_start = @stage is :expecting(replay) and added == [replay]
  @stage = :judging
  if was_there_at_start { return }

  @lateness = if now - latest.end > max_lateness { now - latest.end } else { none }
}

// A correction takes in every line, so none is still expected.
pub fn ScorerClock.note_correction(edit self) { @stage = :judging }

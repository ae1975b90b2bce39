// Follows the scorer's feed as it grows or is saved over, and decides when its lines count.
import ./desk { Desk }
import ./feed_line { Problem, apply_line }
import ./feed_meaning as meaning
import ./roster { PlayerId }
import ./scorer_clock { ScorerClock }

// A save or a line can't be seen to finish, so it counts once the feed has rested this long.
pub const settle_time = 500ms

pub data BadLine { number: Int, problem: Problem }

// The whole feed as it was last read, which may be only partly written.
pub type Draft { pub readonly contents: Frozen<List<u8>>, pub readonly read_at: MonotonicTime }

pub type Status =
  // Nothing that was read is waiting to count.
  | settled
  // The feed ends in a line that has no newline, and that hasn't counted.
  | unfinished_line(Draft)
  // The feed no longer begins with the lines that have counted.
  | rewritten(Draft)

// How much of the feed the desk has been told.
pub type Feed {
  // The text that has counted, whose last line may have no newline. This is Frozen because the
  // whole state is copied for every key.
  applied: Frozen<List<u8>> = Frozen.of([]),
  pub readonly status: Status = :settled,
  pub readonly line_count: Int = 0,
  pub readonly bad_line_count: Size = 0,
  pub readonly last_bad_line: BadLine? = none,
  pub readonly scorer_clock: ScorerClock = ScorerClock.new(),
}
  // An unfinished line comes after whole lines that have counted.
  claim if @status is :unfinished_line(draft) {
    draft.contents.value.starts_with(@applied.value) and not meaning.ends_mid_line(@applied.value)
  }

  // There's only one first read, and nothing but taking in lines touches the clock's warning.
  claim every method {
    @scorer_clock.has_had_first_read() or not (old @scorer_clock).has_had_first_read()
  }

  claim every method except [receive, settle] {
    @scorer_clock.lateness == old @scorer_clock.lateness
  }

// Returns the text and the lines that the desk has been told.
pub spec fn Feed.text(self) -> [u8] { @applied.value }
pub spec fn Feed.lines(self) -> [[u8]] { meaning.lines_in(@applied.value) }

pub fn Feed.new() -> Feed { Feed {} }

// Returns true while the desk has to wait for a save or a line to be finished.
pub fn Feed.is_changing(self) -> Bool { @status is not :settled }

pub fn Feed.is_rewritten(self) -> Bool { @status is :rewritten(_) }

pub fn Feed.has_unfinished_line(self) -> Bool { @status is :unfinished_line(_) }

// Returns what the desk is waiting on, for either reason.
pub fn Feed.draft(self) -> Draft? {
  claim (result is not none) == @is_changing()

  match @status {
    :settled => none
    :unfinished_line(draft) | :rewritten(draft) => draft
  }
}

// Takes the whole feed, each time that it has been written to. Added lines that are finished count
// at once, and anything else is left for `settle`.
pub fn Feed.receive(edit self, edit desk: Desk, take contents: List<u8>, read_at: MonotonicTime) {
  proved require meaning.is_true_to(desk, @lines())
  claim meaning.is_true_to(desk, @lines())

  // Added lines all count, once each, and cost just the captions that they call for.
  spec known = (old self).lines().size
  claim if not @is_changing() { @lines() == meaning.lines_in(old contents) }
  claim if @has_unfinished_line() { @lines() == meaning.finished_lines(old contents) }
  claim meaning.are_pulls_right(old desk, desk, @lines(), known)
  claim meaning.is_cut_right(old desk, desk, @lines(), known)

  // One look can't tell a correction from a save that's under way, so it mustn't change the desk.
  claim @is_rewritten() == not meaning.only_adds_to(old contents, (old self).text())
  claim if @is_rewritten() { identical(desk, old desk) and @text() == (old self).text() }

  // Nor can it tell whether a line is finished: "sub HAW 23 3" may be half of "sub HAW 23 33".
  claim @has_unfinished_line()
    == (not @is_rewritten()
      and meaning.ends_mid_line(old contents)
      and old contents != (old self).text())

  // The scorer's clock isn't judged by the first read.
  claim if (old @scorer_clock).has_had_first_read() {
    @scorer_clock.has_judged(old @scorer_clock, old desk, desk)
  } else {
    @scorer_clock.lateness == old @scorer_clock.lateness
  }

  claim @scorer_clock.has_had_first_read()

  // The wait starts again at each write.
  claim if @draft() is some(draft) {
    draft.read_at == read_at and draft.contents.value == old contents
  }

  replay_count = desk.replays.size
  @follow(edit desk, contents, read_at)
  unfinished_line: [u8] = match @status {
    :unfinished_line(draft) => draft.contents.value[@applied.value.size..]
    :settled | :rewritten(_) => []
  }

  @scorer_clock.note_read(desk.replays[replay_count..], unfinished_line, desk.now.wall)
}

// Applies the finished lines that were added, and starts a wait if the feed needs one.
fn Feed.follow(edit self, edit desk: Desk, take contents: List<u8>, read_at: MonotonicTime) {
  proved require meaning.is_true_to(desk, @lines())

  @status = :settled
  if contents == @applied.value { return }

  start = added_from(contents, @applied.value) else {
    @status = :rewritten(Draft { contents: Frozen.of(contents), read_at })
    return
  }

  proof meaning.ending_changes_nothing(desk, @applied.value, contents[..start])
  @applied.edit_value(applied => applied.extend(contents[applied.size..start]))
  @apply_new_lines(edit desk, contents)
  if ends_mid_line(contents) {
    @status = :unfinished_line(Draft { contents: Frozen.of(contents), read_at })
  }
}

fn ends_mid_line(text: [u8]) -> Bool { text.last() is some(last) and last != '\n' }

// Returns where the added lines begin, or none if the feed has been rewritten. A line that counted
// without its ending may gain that, but nothing else.
fn added_from(contents: [u8], applied: [u8]) -> Size? {
  rest = try contents.strip_prefix(applied)
  if not ends_mid_line(applied) { return applied.size }
  if rest.starts_with("\n") { return applied.size + 1 }
  if rest.starts_with("\r\n") { applied.size + 2 } else { none }
}

// This is for when the file has gone, and so can't be seen to stay unchanged.
pub fn Feed.stop_waiting(edit self) { @status = :settled }

// Takes the feed as it stands, if it has stayed unchanged for long enough.
pub fn Feed.settle(edit self, edit desk: Desk, unchanged_until: MonotonicTime) {
  proved require meaning.is_true_to(desk, @lines())
  claim meaning.is_true_to(desk, @lines())

  // The court and the replays become what the text says, with or without its last newline.
  claim if (old self).draft() is some(draft) and not @is_changing() {
    @lines() == meaning.lines_in(draft.contents.value)
  }

  // An unfinished line costs what any added line would. A correction costs only the captions of
  // those who are then no longer on court, and one that's on air when a replay is near.
  spec known = (old self).lines().size
  claim if (old self).has_unfinished_line() {
    meaning.are_pulls_right(old desk, desk, @lines(), known)
      and meaning.is_cut_right(old desk, desk, @lines(), known)
  } else {
    desk.has_pulled_those_who_left(old desk) and desk.is_cut_only_if_needed(old desk)
  }

  // The scorer's clock isn't judged by a correction.
  claim if (old self).has_unfinished_line() {
    @scorer_clock.has_judged(old @scorer_clock, old desk, desk)
  } else {
    @scorer_clock.lateness == old @scorer_clock.lateness
  }

  // The wait ends after half a second, and nothing happens before that.
  claim if (old self).draft() is some(draft) and unchanged_until >= draft.read_at + 500ms {
    not @is_changing()
  } else {
    identical(self, old self) and identical(desk, old desk)
  }

  draft = @draft() else return
  if unchanged_until < draft.read_at + settle_time { return }

  is_correction = @is_rewritten()
  @status = :settled
  if is_correction {
    @apply_correction(edit desk, draft.contents)
    @scorer_clock.note_correction()
  } else {
    replay_count = desk.replays.size
    @apply_as_it_stands(edit desk, draft.contents)
    @scorer_clock.note_added(desk.replays[replay_count..], desk.now.wall)
  }
}

fn Feed.apply_correction(edit self, edit desk: Desk, contents: Frozen<List<u8>>) {
  claim @text() == contents.value and not @is_changing()
  claim meaning.is_true_to(desk, @lines())
  claim desk.has_pulled_those_who_left(old desk) and desk.is_cut_only_if_needed(old desk)

  // It's played on a spare desk, because its old substitutions would pull captions that were queued
  // after them.
  var spare = Desk.new(desk.roster, desk.hold, desk.now)
  self = Feed { scorer_clock: @scorer_clock }
  @apply_as_it_stands(edit spare, contents)
  off = desk.on_court.difference(spare.on_court).keys()
  desk.substitute(off, spare.on_court.keys())
  prove every id: PlayerId { desk.on_court.has(id) == spare.on_court.has(id) }
  proof meaning.pulls_those_who_left(old desk, desk, off)
  desk.forget_replays()
  spec cleared = desk
  for at, replay in spare.replays {
    invariant desk.replays == spare.replays[..at] and desk.is_cut_only_if_needed(cleared)

    invariant desk.queue == cleared.queue and identical(desk.on_court, cleared.on_court)

    desk.announce(replay)
  }
}

// Applies every new line, as if the last one had its newline.
fn Feed.apply_as_it_stands(edit self, edit desk: Desk, contents: Frozen<List<u8>>) {
  proved require contents.value.starts_with(@text()) and not meaning.ends_mid_line(@text())
  proved require meaning.is_true_to(desk, @lines()) and not @is_changing()
  claim @text() == contents.value and not @is_changing()
  claim meaning.is_true_to(desk, @lines())
  spec known = (old self).lines().size
  claim meaning.are_pulls_right(old desk, desk, @lines(), known)
  claim meaning.is_cut_right(old desk, desk, @lines(), known)

  var finished = copy contents.value
  if ends_mid_line(finished) { finished.push('\n') }
  @apply_new_lines(edit desk, finished)
  @applied = contents
}

// Applies the new lines that have their newline.
fn Feed.apply_new_lines(edit self, edit desk: Desk, contents: [u8]) {
  proved require contents.starts_with(@text()) and not meaning.ends_mid_line(@text())
  proved require meaning.is_true_to(desk, @lines()) and not @is_changing()
  claim contents.starts_with(@text()) and not meaning.ends_mid_line(@text()) and not @is_changing()
  claim @lines() == meaning.finished_lines(contents)
  claim meaning.is_true_to(desk, @lines())
  spec known = (old self).lines().size
  claim meaning.are_pulls_right(old desk, desk, @lines(), known)
  claim meaning.is_cut_right(old desk, desk, @lines(), known)

  spec var done = @lines()
  var rest = contents[@applied.value.size..]
  proof meaning.lines_of_joined(@applied.value, rest)
  while rest.cut('\n') is (line, some(after)) {
    invariant @applied == old @applied and @status is :settled and done.size >= known
    invariant @applied.value.size <= contents.size - rest.size
      and rest == contents[contents.size - rest.size..]
    invariant rest.size == contents.size or contents[contents.size - rest.size - 1] == '\n'
    invariant contents.parts('\n') == done + rest.parts('\n')
    invariant identical(desk.roster, old desk.roster) and desk.now == old desk.now
    invariant meaning.is_true_to(desk, done)
    invariant meaning.are_pulls_right(old desk, desk, done, known)
    invariant meaning.is_cut_right(old desk, desk, done, known)

    proof parts_join(line, '\n', after)
    prove rest == line + ['\n'] + after
    spec before = desk
    spec earlier = done
    spec done = done + [line]
    prove done[..done.size - 1] == earlier
    rest = after
    @line_count += 1
    if apply_line(edit desk, line) is some(problem) {
      @bad_line_count += 1
      @last_bad_line = BadLine { number: @line_count, problem }
    }

    proof meaning.pulls_add_up(old desk, before, desk, earlier, line, known)
    proof meaning.cuts_add_up(old desk, before, desk, earlier, line, known)
  }

  proof parts_one(rest, '\n')
  proof meaning.lines_of_joined(contents[..contents.size - rest.size], rest)
  @applied.edit_value(applied => applied.extend(contents[applied.size..contents.size - rest.size]))
}

// The lines of the scorer's feed, and what each does to the desk.
import time
import ./desk { Desk, Replay }
import ./feed_meaning as meaning
import ./roster { PlayerId }

// A save or a line can't be seen to finish, so it counts once the feed has rested this long.
pub const settle_time = 500ms

// A replay that comes in longer than this after its end suggests that the scorer's clock is wrong.
const max_lateness = 10s

pub type Problem =
  | unreadable
  | bad_time
  | ends_too_early
  | unknown_team(Text)
  | unknown_player(team: Text, number: Text)
  | was_not_on_court(team: Text, number: Text)
  | was_already_on_court(team: Text, number: Text)
  | named_twice(team: Text, number: Text)

pub fn Problem.message(self) -> Text {
  match self {
    :unreadable => "expected lineup TEAM N..., sub TEAM OFF ON or replay START END"
    :bad_time => "a replay's times look like 2027-01-07T20:15:30Z"
    :ends_too_early => "a replay has to end after it starts"
    :unknown_team(team) => "the roster has no team {team}"
    :unknown_player(team, number) => "the roster has no #{number} for {team}"
    :was_not_on_court(team, number) => "#{number} of {team} wasn't on court"
    :was_already_on_court(team, number) => "#{number} of {team} was already on court"
    :named_twice(team, number) => "#{number} of {team} is named twice"
  }
}

pub data BadLine { number: Int, problem: Problem }

// A feed that may be only partly written. Either it has been rewritten, so that it no longer begins
// with the lines already read, or else it ends in an unfinished line that hasn't counted.
pub type Pending {
  pub readonly contents: Frozen<List<u8>>,
  pub readonly read_at: MonotonicTime,
  pub readonly is_rewrite: Bool,
}

// How much of the feed the desk has been told.
pub type Feed {
  // The text that has counted, whose last line may have no newline. This is Frozen because the
  // whole state is copied for every key.
  applied: Frozen<List<u8>> = Frozen.of([]),
  pub readonly pending: Pending? = none,
  pub readonly line_count: Int = 0,
  pub readonly bad_line_count: Size = 0,
  pub readonly last_bad_line: BadLine? = none,
  // How long after its end the latest added replay came in, if that was too long.
  pub readonly lateness: Duration? = none,
  has_been_read: Bool = false,
  // A replay that the first read found in an unfinished line. It counts later, but wasn't added.
  replay_at_start: Replay? = none,
}
  // An unfinished line comes after whole lines that have counted.
  claim if @pending is some(waiting) and not waiting.is_rewrite {
    waiting.contents.value.starts_with(@applied.value) and not meaning.ends_mid_line(@applied.value)
  }

  // There's only one first read, and nothing but taking in lines touches the clock's warning.
  claim every method { @has_been_read or not old @has_been_read }
  claim every method except [catch_up, settle, check_clock] { @lateness == old @lateness }

// Returns the text and the lines that the desk has been told.
pub spec fn Feed.text(self) -> [u8] { @applied.value }
pub spec fn Feed.lines(self) -> [[u8]] { meaning.lines_in(@applied.value) }

// The warning goes by the latest new replay, unless that was there at the start, and stays as it
// was if there's none.
spec fn Feed.has_checked_clock(self, earlier: Feed, before: Desk, after: Desk) -> Bool {
  if after.replays.size <= before.replays.size { return @lateness == earlier.lateness }
  latest = after.replays[after.replays.size - 1]
  earlier.replay_at_start == latest or match @lateness {
    some(late) => late > 10s and late == after.now.wall - latest.end
    none => after.now.wall - latest.end <= 10s
  }
}

pub fn Feed.new() -> Feed { Feed {} }

// Returns true while the desk has to wait for a save or a line to be finished.
pub fn Feed.is_changing(self) -> Bool { @pending is not none }

pub fn Feed.is_rewritten(self) -> Bool { @pending?.is_rewrite == true }

pub fn Feed.has_unfinished_line(self) -> Bool { @pending?.is_rewrite == false }

// Takes the whole feed, each time that it has been written to. Added lines that are finished count
// at once, and anything else is left for `settle`.
pub fn Feed.catch_up(edit self, edit desk: Desk, take contents: List<u8>, read_at: MonotonicTime) {
  proved require meaning.is_true_to(desk, @lines())
  claim meaning.is_true_to(desk, @lines())

  // Added lines all count, once each, and cost just the captions that they call for.
  spec known = (old self).lines().size
  claim if not @is_changing() { @lines() == meaning.lines_in(old contents) }
  claim if @has_unfinished_line() { @lines() == meaning.finished_lines(old contents) }
  claim meaning.are_pulls_right(old desk, desk, @lines(), known)
  claim meaning.is_cut_right(old desk, desk, @lines(), known)

  // One look can't tell a correction from a save that's under way, so it mustn't change the desk.
  claim @is_rewritten() == not meaning.only_adds_to(old contents, (old self).text())
  claim if @is_rewritten() { identical(desk, old desk) and @text() == (old self).text() }

  // Nor can it tell whether a line is finished: "sub HAW 23 3" may be half of "sub HAW 23 33".
  claim @has_unfinished_line()
    == (not @is_rewritten()
      and meaning.ends_mid_line(old contents)
      and old contents != (old self).text())

  // The scorer's clock isn't judged by the first read.
  claim if not old @has_been_read { @lateness == old @lateness }
  claim if old @has_been_read { @has_checked_clock(old self, old desk, desk) }
  claim @has_been_read

  // The wait starts again at each write.
  claim if @pending is some(waiting) {
    waiting.read_at == read_at and waiting.contents.value == old contents
  }

  is_first_read = not replace(edit @has_been_read, true)
  @pending = none
  if contents == @applied.value { return }

  start = added_from(contents, @applied.value) else {
    @pending = Pending { contents: Frozen.of(contents), read_at, is_rewrite: true }
    return
  }

  proof meaning.ending_changes_nothing(desk, @applied.value, contents[..start])
  @applied.edit_value(applied => applied.extend(contents[applied.size..start]))
  replay_count = desk.replays.size
  @apply_new_lines(edit desk, contents)
  if is_first_read {
    @replay_at_start = replay_in(contents[@applied.value.size..], desk)
  } else {
    @check_clock(desk.replays[replay_count..], desk.now.wall)
  }

  if ends_mid_line(contents) {
    @pending = Pending { contents: Frozen.of(contents), read_at, is_rewrite: false }
  }
}

// Raises or clears the warning about the scorer's clock, if any replays were added.
fn Feed.check_clock(edit self, added: [Replay], now: Moment) {
  latest = added.last() else return
  if @replay_at_start.take() == latest and added.size == 1 { return }
  @lateness = if now - latest.end > max_lateness { now - latest.end } else { none }
}

// Returns the replay that this line would announce.
fn replay_in(line: [u8], desk: Desk) -> Replay? {
  var spare = Desk.new(desk.roster, desk.hold, desk.now)
  _ = apply_line(edit spare, line)
  spare.replays.first()
}

fn ends_mid_line(text: [u8]) -> Bool { text.last() is some(last) and last != '\n' }

// Returns where the added lines begin, or none if the feed has been rewritten. A line that counted
// without its ending may gain that, but nothing else.
fn added_from(contents: [u8], applied: [u8]) -> Size? {
  rest = try contents.strip_prefix(applied)
  if not ends_mid_line(applied) { return applied.size }
  if rest.starts_with("\n") { return applied.size + 1 }
  if rest.starts_with("\r\n") { applied.size + 2 } else { none }
}

// Stops waiting, for when the file has gone and so can't be seen to stay unchanged.
pub fn Feed.forget_pending(edit self) { @pending = none }

// Takes the feed as it stands, if it has stayed unchanged for long enough.
pub fn Feed.settle(edit self, edit desk: Desk, unchanged_until: MonotonicTime) {
  proved require meaning.is_true_to(desk, @lines())
  claim meaning.is_true_to(desk, @lines())

  // The court and the replays become what the text says, with or without its last newline.
  claim if old @pending is some(waiting) and not @is_changing() {
    @lines() == meaning.lines_in(waiting.contents.value)
  }

  // An unfinished line costs what any added line would. A correction costs only the captions of
  // those who are then no longer on court, and one that's on air when a replay is near.
  spec known = (old self).lines().size
  claim if (old self).has_unfinished_line() {
    meaning.are_pulls_right(old desk, desk, @lines(), known)
      and meaning.is_cut_right(old desk, desk, @lines(), known)
  } else {
    desk.has_pulled_those_who_left(old desk) and desk.is_cut_only_if_needed(old desk)
  }

  // The scorer's clock isn't judged by a correction.
  claim if (old self).has_unfinished_line() {
    @has_checked_clock(old self, old desk, desk)
  } else {
    @lateness == old @lateness
  }

  // The wait ends after half a second, and nothing happens before that.
  claim if old @pending is some(waiting) and unchanged_until >= waiting.read_at + 500ms {
    not @is_changing()
  } else {
    identical(self, old self) and identical(desk, old desk)
  }

  pending = @pending else return
  if unchanged_until < pending.read_at + settle_time { return }

  @pending = none
  if pending.is_rewrite {
    @apply_correction(edit desk, pending.contents)
  } else {
    replay_count = desk.replays.size
    @apply_as_it_stands(edit desk, pending.contents)
    @check_clock(desk.replays[replay_count..], desk.now.wall)
  }
}

fn Feed.apply_correction(edit self, edit desk: Desk, contents: Frozen<List<u8>>) {
  claim @text() == contents.value and not @is_changing()
  claim meaning.is_true_to(desk, @lines())
  claim desk.has_pulled_those_who_left(old desk) and desk.is_cut_only_if_needed(old desk)

  // It's played on a spare desk, because its old substitutions would pull captions that were queued
  // after them.
  var spare = Desk.new(desk.roster, desk.hold, desk.now)
  self = Feed { lateness: @lateness, has_been_read: true }
  @apply_as_it_stands(edit spare, contents)
  off = desk.on_court.difference(spare.on_court).keys()
  desk.substitute(off, spare.on_court.keys())
  prove every id: PlayerId { desk.on_court.has(id) == spare.on_court.has(id) }
  proof meaning.pulls_those_who_left(old desk, desk, off)
  desk.forget_replays()
  spec cleared = desk
  for at, replay in spare.replays {
    invariant desk.replays == spare.replays[..at] and desk.is_cut_only_if_needed(cleared)

    invariant desk.queue == cleared.queue and identical(desk.on_court, cleared.on_court)

    desk.announce(replay)
  }
}

// Applies every new line, as if the last one had its newline.
fn Feed.apply_as_it_stands(edit self, edit desk: Desk, contents: Frozen<List<u8>>) {
  proved require contents.value.starts_with(@text()) and not meaning.ends_mid_line(@text())
  proved require meaning.is_true_to(desk, @lines()) and not @is_changing()
  claim @text() == contents.value and not @is_changing()
  claim meaning.is_true_to(desk, @lines())
  spec known = (old self).lines().size
  claim meaning.are_pulls_right(old desk, desk, @lines(), known)
  claim meaning.is_cut_right(old desk, desk, @lines(), known)

  var finished = copy contents.value
  if ends_mid_line(finished) { finished.push('\n') }
  @apply_new_lines(edit desk, finished)
  @applied = contents
}

// Applies the new lines that have their newline.
fn Feed.apply_new_lines(edit self, edit desk: Desk, contents: [u8]) {
  proved require contents.starts_with(@text()) and not meaning.ends_mid_line(@text())
  proved require meaning.is_true_to(desk, @lines()) and not @is_changing()
  claim contents.starts_with(@text()) and not meaning.ends_mid_line(@text()) and not @is_changing()
  claim @lines() == meaning.finished_lines(contents)
  claim meaning.is_true_to(desk, @lines())
  spec known = (old self).lines().size
  claim meaning.are_pulls_right(old desk, desk, @lines(), known)
  claim meaning.is_cut_right(old desk, desk, @lines(), known)

  spec var done = @lines()
  var rest = contents[@applied.value.size..]
  proof meaning.lines_of_joined(@applied.value, rest)
  while rest.cut('\n') is (line, some(after)) {
    invariant @applied == old @applied and @pending is none and done.size >= known
    invariant @applied.value.size <= contents.size - rest.size
      and rest == contents[contents.size - rest.size..]
    invariant rest.size == contents.size or contents[contents.size - rest.size - 1] == '\n'
    invariant contents.parts('\n') == done + rest.parts('\n')
    invariant identical(desk.roster, old desk.roster) and desk.now == old desk.now
    invariant meaning.is_true_to(desk, done)
    invariant meaning.are_pulls_right(old desk, desk, done, known)
    invariant meaning.is_cut_right(old desk, desk, done, known)

    proof parts_join(line, '\n', after)
    prove rest == line + ['\n'] + after
    spec before = desk
    spec earlier = done
    spec done = done + [line]
    prove done[..done.size - 1] == earlier
    rest = after
    @line_count += 1
    if apply_line(edit desk, line) is some(problem) {
      @bad_line_count += 1
      @last_bad_line = BadLine { number: @line_count, problem }
    }

    proof meaning.pulls_add_up(old desk, before, desk, earlier, line, known)
    proof meaning.cuts_add_up(old desk, before, desk, earlier, line, known)
  }

  proof parts_one(rest, '\n')
  proof meaning.lines_of_joined(contents[..contents.size - rest.size], rest)
  @applied.edit_value(applied => applied.extend(contents[applied.size..contents.size - rest.size]))
}

// Does what the line says, and returns what was wrong with it, if anything. A line that names an
// unknown player still counts for the others, because whoever went off mustn't be captioned.
fn apply_line(edit desk: Desk, line: [u8]) -> Problem? {
  spec said = meaning.words_in(line)
  claim every id: PlayerId {
    if (old desk).roster.has(id) {
      desk.on_court.has(id) == meaning.is_on_court_after(
        said,
        (old desk).roster.player(id),
        (old desk).on_court.has(id),
      )
    }
  }

  claim desk.queue == (old desk).queue.filter(
    id => not meaning.takes_off(said, (old desk).roster.player(id), (old desk).on_court.has(id))
  )
  claim meaning.spans_of(desk.replays)
    == meaning.spans_of(old desk.replays) + meaning.announced_by(said)
  claim desk.is_cut_only_if_needed(old desk)
  claim if (old desk).is_near_replay() { desk.is_near_replay() }

  words = words_of(line) else return :unreadable
  if words.is_empty() { return none }

  match words {
    ["lineup", team, ..] => set_lineup(edit desk, team, words[2..])
    ["sub", team, off, on] => substitute(edit desk, team, off, on)
    ["replay", start, end] => announce(edit desk, start, end)
    else => :unreadable
  }
}

// Returns the words before any comment, or none if they aren't UTF-8. The comment needn't be.
fn words_of(line: [u8]) -> List<Str>? {
  claim if result is some(words) {
    words == meaning.words_in(line)
  } else {
    meaning.words_in(line).is_empty()
  }

  text = line.strip_prefix("\u{feff}") else line
  var words = List<Str>()
  for word in text.words() {
    invariant text.word_list() == words + _rest.remaining()
    invariant every taken in words { is_utf8(taken) and not meaning.starts_comment(taken) }
    invariant words.is_empty() or not words[0].starts_with("#")

    is_number = word.get(1) is some(second) and second.is_digit()
    if word.starts_with("#") and (words.is_empty() or not is_number) { break }
    words.push(try word.utf8())
  }

  words
}

fn set_lineup(edit desk: Desk, team: Str, numbers: [Str]) -> Problem? {
  spec players = old desk.roster
  claim every id: PlayerId {
    if players.has(id) {
      desk.on_court.has(id)
        == if players.player(id).plays_for(team) {
          numbers.has(players.player(id).number)
        } else {
          (old desk.on_court).has(id)
        }
    }
  }

  claim desk.has_pulled_those_who_left(old desk)
  claim desk.replays == old desk.replays and desk.is_cut_only_if_needed(old desk)

  on = numbers.filter_map(number => desk.roster.find(team, number))
  code = roster.team_code(team)
  off = desk.on_court.keys().filter(id => desk.roster.player(id).team == code and not on.has(id))
  desk.substitute(off, on)
  proof meaning.pulls_those_who_left(old desk, desk, off)
  if unknown_name(desk.roster, team, numbers) is some(problem) { return problem }
  :named_twice(code, try first_repeated(numbers))
}

fn first_repeated(numbers: [Str]) -> Text? {
  var seen = Set<Text>()
  for number in numbers {
    if not seen.add(number) { return number }
  }

  none
}

fn substitute(edit desk: Desk, team: Str, off_number: Str, on_number: Str) -> Problem? {
  spec players = old desk.roster
  claim every id: PlayerId {
    if players.has(id) {
      desk.on_court.has(id)
        == (players.player(id).wears(team, on_number)
          or ((old desk.on_court).has(id) and not players.player(id).wears(team, off_number)))
    }
  }

  claim desk.queue == (old desk.queue).filter(id => not players.player(id).wears(team, off_number))
  claim desk.replays == old desk.replays and desk.is_cut_only_if_needed(old desk)

  off = [off_number].filter_map(number => desk.roster.find(team, number))
  on = [on_number].filter_map(number => desk.roster.find(team, number))
  was_on_court = off.all(id => desk.on_court.has(id))
  was_already_on = on.any(id => desk.on_court.has(id))
  desk.substitute(off, on)
  if not was_on_court { return :was_not_on_court(roster.team_code(team), off_number) }
  if unknown_name(desk.roster, team, [off_number, on_number]) is some(problem) { return problem }
  if was_already_on { :was_already_on_court(roster.team_code(team), on_number) } else { none }
}

fn unknown_name(players: roster.Roster, team: Str, numbers: [Str]) -> Problem? {
  if not players.has_team(team) { return :unknown_team(roster.team_code(team)) }
  unknown = try numbers.first_where(number => players.find(team, number) is none)
  :unknown_player(roster.team_code(team), unknown)
}

fn announce(edit desk: Desk, start_text: Str, end_text: Str) -> Problem? {
  start = time.parse(start_text) else return :bad_time
  end = time.parse(end_text) else return :bad_time
  if end <= start { return :ends_too_early }
  desk.announce(Replay { start, end })
  none
}

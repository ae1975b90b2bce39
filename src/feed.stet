// The lines of the scorer's feed, and what each does to the desk.
import time
import ./desk { Desk, Replay }
import ./feed_meaning as meaning
import ./roster { PlayerId }

// A save can't be seen to finish, so a rewritten feed counts once it has been left alone this long.
pub const settle_time = 500ms

pub type Problem =
  | unreadable
  | bad_time
  | ends_too_early
  | unknown_team(Text)
  | unknown_player(team: Text, number: Text)
  | was_not_on_court(team: Text, number: Text)

pub fn Problem.message(self) -> Text {
  match self {
    :unreadable => "expected lineup TEAM N..., sub TEAM OFF ON or replay START END"
    :bad_time => "a replay's times look like 2027-01-07T20:15:30Z"
    :ends_too_early => "a replay has to end after it starts"
    :unknown_team(team) => "the roster has no team {team}"
    :unknown_player(team, number) => "the roster has no #{number} for {team}"
    :was_not_on_court(team, number) => "#{number} of {team} wasn't on court"
  }
}

pub data BadLine { number: Int, problem: Problem }

// A feed that no longer begins with the lines already read. It may be only part of a save.
pub type Rewrite { pub readonly contents: Frozen<List<u8>>, pub readonly read_at: MonotonicTime }

// How much of the feed the desk has been told.
pub type Feed {
  // This is Frozen because the whole state is copied for every key.
  applied: Frozen<List<u8>> = Frozen.of([]),
  pub readonly rewrite: Rewrite? = none,
  pub readonly line_count: Int = 0,
  pub readonly has_unfinished_line: Bool = false,
  pub readonly bad_line_count: Size = 0,
  pub readonly last_bad_line: BadLine? = none,
}
  claim @applied.value.is_empty() or @applied.value.last() == '\n'

// Returns the lines that the desk has been told.
pub spec fn Feed.lines(self) -> [[u8]] { meaning.finished_lines(@applied.value) }

pub fn Feed.new() -> Feed { Feed {} }

// Returns true while the desk has to wait for a save to finish.
pub fn Feed.is_changing(self) -> Bool { @rewrite is not none }

// Takes the whole feed, each time that it has been written to. Added lines count at once, and
// anything else is left for `settle`.
pub fn Feed.catch_up(edit self, edit desk: Desk, take contents: List<u8>, read_at: MonotonicTime) {
  proved require meaning.is_true_to(desk, @lines())
  claim meaning.is_true_to(desk, @lines())

  // Added lines all count, and cost just the captions that they call for.
  spec known = (old self).lines().size
  claim if not @is_changing() {
    @lines() == meaning.finished_lines(old contents)
      and meaning.are_pulls_right(old desk, desk, @lines(), known)
      and meaning.is_cut_right(old desk, desk, @lines(), known)
  }

  // One look can't tell a correction from a save that's under way, so it mustn't change the desk.
  claim if not (old contents).starts_with(old @applied.value) { identical(desk, old desk) }

  // The wait starts again at each write, unless that brings back the lines already read.
  claim @is_changing() == not (old contents).starts_with(old @applied.value)
  claim if @rewrite is some(rewrite) {
    rewrite.read_at == read_at and rewrite.contents.value == old contents
  }

  if contents.starts_with(@applied.value) {
    @rewrite = none
    @apply_new_lines(edit desk, contents)
  } else {
    @rewrite = Rewrite { contents: Frozen.of(contents), read_at }
  }
}

// Forgets a rewrite, for when the file has gone and so can't be seen to stay unchanged.
pub fn Feed.forget_rewrite(edit self) { @rewrite = none }

// Takes a rewrite as one correction, if it has stayed unchanged for long enough.
pub fn Feed.settle(edit self, edit desk: Desk, unchanged_until: MonotonicTime) {
  proved require meaning.is_true_to(desk, @lines())
  claim meaning.is_true_to(desk, @lines())

  // The court and the replays become what the finished text says. It costs only the captions of
  // those who are then no longer on court, and one that's on air when a replay is near.
  claim if old @rewrite is some(waiting) and not @is_changing() {
    @lines() == meaning.finished_lines(waiting.contents.value)
  }

  claim desk.has_pulled_those_who_left(old desk) and desk.is_cut_only_if_needed(old desk)

  // The wait ends after half a second, and nothing happens before that.
  claim if old @rewrite is some(waiting) and unchanged_until >= waiting.read_at + 500ms {
    not @is_changing()
  } else {
    identical(self, old self) and identical(desk, old desk)
  }

  rewrite = @rewrite else return
  if unchanged_until < rewrite.read_at + settle_time { return }

  // It's played on a spare desk, because its old substitutions would pull captions that were queued
  // after them.
  var spare = Desk.new(desk.roster, desk.hold, desk.now)
  self = Feed.new()
  @apply_new_lines(edit spare, rewrite.contents.value)
  off = desk.on_court.difference(spare.on_court).keys()
  desk.substitute(off, spare.on_court.keys())
  prove every id: PlayerId { desk.on_court.has(id) == spare.on_court.has(id) }
  proof meaning.pulls_those_who_left(old desk, desk, off)
  desk.forget_replays()
  spec cleared = desk
  for at, replay in spare.replays {
    invariant desk.replays == spare.replays[..at] and desk.is_cut_only_if_needed(cleared)

    invariant desk.queue == cleared.queue and identical(desk.on_court, cleared.on_court)

    desk.announce(replay)
  }
}

// A line counts only once it has its newline, since "sub HAW 23 3" may be half of "sub HAW 23 33".
fn Feed.apply_new_lines(edit self, edit desk: Desk, contents: [u8]) {
  proved require contents.starts_with(@applied.value) and meaning.is_true_to(desk, @lines())
  claim @lines() == meaning.finished_lines(contents)
  claim meaning.is_true_to(desk, @lines())
  spec known = (old self).lines().size
  claim meaning.are_pulls_right(old desk, desk, @lines(), known)
  claim meaning.is_cut_right(old desk, desk, @lines(), known)

  spec var done = @lines()
  var rest = contents[@applied.value.size..]
  proof meaning.lines_of_joined(@applied.value, rest)
  while rest.cut('\n') is (line, some(after)) {
    invariant @applied == old @applied and done.size >= known
    invariant @applied.value.size <= contents.size - rest.size
      and rest == contents[contents.size - rest.size..]
    invariant rest.size == contents.size or contents[contents.size - rest.size - 1] == '\n'
    invariant contents.parts('\n') == done + rest.parts('\n')
    invariant identical(desk.roster, old desk.roster) and desk.now == old desk.now
    invariant meaning.is_true_to(desk, done)
    invariant meaning.are_pulls_right(old desk, desk, done, known)
    invariant meaning.is_cut_right(old desk, desk, done, known)

    proof parts_join(line, '\n', after)
    prove rest == line + ['\n'] + after
    spec before = desk
    spec earlier = done
    spec done = done + [line]
    prove done[..done.size - 1] == earlier
    rest = after
    @line_count += 1
    if apply_line(edit desk, line) is some(problem) {
      @bad_line_count += 1
      @last_bad_line = BadLine { number: @line_count, problem }
    }

    proof meaning.pulls_add_up(old desk, before, desk, earlier, line, known)
    proof meaning.cuts_add_up(old desk, before, desk, earlier, line, known)
  }

  proof parts_one(rest, '\n')
  proof meaning.lines_of_joined(contents[..contents.size - rest.size], rest)
  @has_unfinished_line = not rest.is_empty()
  @applied.edit_value(applied => applied.extend(contents[applied.size..contents.size - rest.size]))
}

// Does what the line says, and returns what was wrong with it, if anything. A line that names an
// unknown player still counts for the others, because whoever went off mustn't be captioned.
fn apply_line(edit desk: Desk, line: [u8]) -> Problem? {
  spec said = meaning.words_in(line)
  claim every id: PlayerId {
    if (old desk).roster.has(id) {
      desk.on_court.has(id) == meaning.is_on_court_after(
        said,
        (old desk).roster.player(id),
        (old desk).on_court.has(id),
      )
    }
  }

  claim desk.queue == (old desk).queue.filter(
    id => not meaning.takes_off(said, (old desk).roster.player(id), (old desk).on_court.has(id))
  )
  claim meaning.spans_of(desk.replays)
    == meaning.spans_of(old desk.replays) + meaning.announced_by(said)
  claim desk.is_cut_only_if_needed(old desk)
  claim if (old desk).is_near_replay() { desk.is_near_replay() }

  words = words_of(line) else return :unreadable
  if words.is_empty() { return none }

  match words {
    ["lineup", team, ..] => set_lineup(edit desk, team, words[2..])
    ["sub", team, off, on] => substitute(edit desk, team, off, on)
    ["replay", start, end] => announce(edit desk, start, end)
    else => :unreadable
  }
}

// Returns the words before any comment, or none if they aren't UTF-8. The comment needn't be.
fn words_of(line: [u8]) -> List<Str>? {
  claim if result is some(words) {
    words == meaning.words_in(line)
  } else {
    meaning.words_in(line).is_empty()
  }

  text = line.strip_prefix("\u{feff}") else line
  var words = List<Str>()
  for word in text.words() {
    invariant text.word_list() == words + _rest.remaining()
    invariant every taken in words { is_utf8(taken) and not meaning.starts_comment(taken) }
    invariant words.is_empty() or not words[0].starts_with("#")

    is_number = word.get(1) is some(second) and second.is_digit()
    if word.starts_with("#") and (words.is_empty() or not is_number) { break }
    words.push(try word.utf8())
  }

  words
}

fn set_lineup(edit desk: Desk, team: Str, numbers: [Str]) -> Problem? {
  spec players = old desk.roster
  claim every id: PlayerId {
    if players.has(id) {
      desk.on_court.has(id)
        == if players.player(id).plays_for(team) {
          numbers.has(players.player(id).number)
        } else {
          (old desk.on_court).has(id)
        }
    }
  }

  claim desk.has_pulled_those_who_left(old desk)
  claim desk.replays == old desk.replays and desk.is_cut_only_if_needed(old desk)

  on = numbers.filter_map(number => desk.roster.find(team, number))
  code = roster.team_code(team)
  off = desk.on_court.keys().filter(id => desk.roster.player(id).team == code and not on.has(id))
  desk.substitute(off, on)
  proof meaning.pulls_those_who_left(old desk, desk, off)
  unknown_name(desk.roster, team, numbers)
}

fn substitute(edit desk: Desk, team: Str, off_number: Str, on_number: Str) -> Problem? {
  spec players = old desk.roster
  claim every id: PlayerId {
    if players.has(id) {
      desk.on_court.has(id)
        == (players.player(id).wears(team, on_number)
          or ((old desk.on_court).has(id) and not players.player(id).wears(team, off_number)))
    }
  }

  claim desk.queue == (old desk.queue).filter(id => not players.player(id).wears(team, off_number))
  claim desk.replays == old desk.replays and desk.is_cut_only_if_needed(old desk)

  off = [off_number].filter_map(number => desk.roster.find(team, number))
  on = [on_number].filter_map(number => desk.roster.find(team, number))
  was_on_court = off.all(id => desk.on_court.has(id))
  desk.substitute(off, on)
  if not was_on_court { return :was_not_on_court(roster.team_code(team), off_number) }
  unknown_name(desk.roster, team, [off_number, on_number])
}

fn unknown_name(players: roster.Roster, team: Str, numbers: [Str]) -> Problem? {
  if not players.has_team(team) { return :unknown_team(roster.team_code(team)) }
  unknown = try numbers.first_where(number => players.find(team, number) is none)
  :unknown_player(roster.team_code(team), unknown)
}

fn announce(edit desk: Desk, start_text: Str, end_text: Str) -> Problem? {
  start = time.parse(start_text) else return :bad_time
  end = time.parse(end_text) else return :bad_time
  if end <= start { return :ends_too_early }
  desk.announce(Replay { start, end })
  none
}

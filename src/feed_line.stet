// One line of the scorer's feed: what it does to the desk, and what may be wrong with it.
import time
import ./desk { Desk, Replay }
import ./feed_meaning as meaning
import ./roster { PlayerId }

pub type Problem =
  | unreadable
  | bad_time
  | ends_too_early
  | unknown_team(Text)
  | unknown_player(team: Text, number: Text)
  | was_not_on_court(team: Text, number: Text)
  | was_already_on_court(team: Text, number: Text)
  | named_twice(team: Text, number: Text)

pub fn Problem.message(self) -> Text {
  match self {
    :unreadable => "expected lineup TEAM N..., sub TEAM OFF ON or replay START END"
    :bad_time => "a replay's times look like 2027-01-07T20:15:30Z"
    :ends_too_early => "a replay has to end after it starts"
    :unknown_team(team) => "the roster has no team {team}"
    :unknown_player(team, number) => "the roster has no #{number} for {team}"
    :was_not_on_court(team, number) => "#{number} of {team} wasn't on court"
    :was_already_on_court(team, number) => "#{number} of {team} was already on court"
    :named_twice(team, number) => "#{number} of {team} is named twice"
  }
}

// Does what the line says, and returns what was wrong with it, if anything. A line that names an
// unknown player still counts for the others, because whoever went off mustn't be captioned.
pub fn apply_line(edit desk: Desk, line: [u8]) -> Problem? {
  spec said = meaning.words_in(line)
  claim every id: PlayerId {
    if (old desk).roster.has(id) {
      desk.on_court.has(id) == meaning.is_on_court_after(
        said,
        (old desk).roster.player(id),
        (old desk).on_court.has(id),
      )
    }
  }

  claim desk.queue == (old desk).queue.filter(
    id => not meaning.takes_off(said, (old desk).roster.player(id), (old desk).on_court.has(id))
  )
  claim meaning.spans_of(desk.replays)
    == meaning.spans_of(old desk.replays) + meaning.announced_by(said)
  claim desk.is_cut_only_if_needed(old desk)
  claim if (old desk).is_near_replay() { desk.is_near_replay() }

  words = words_of(line) else return :unreadable
  if words.is_empty() { return none }

  match words {
    ["lineup", team, ..] => set_lineup(edit desk, team, words[2..])
    ["sub", team, off, on] => substitute(edit desk, team, off, on)
    ["replay", start, end] => announce(edit desk, start, end)
    else => :unreadable
  }
}

// Returns the replay that this line would announce.
pub fn replay_in(line: [u8]) -> Replay? {
  words = try words_of(line)
  ["replay", start, end] = words else return none
  parse_replay(start, end) catch _ { none }
}

// Returns the words before any comment, or none if they aren't UTF-8. The comment needn't be.
fn words_of(line: [u8]) -> List<Str>? {
  claim if result is some(words) {
    words == meaning.words_in(line)
  } else {
    meaning.words_in(line).is_empty()
  }

  text = line.strip_prefix("\u{feff}") else line
  var words = List<Str>()
  for word in text.words() {
    invariant text.word_list() == words + _rest.remaining()
    invariant every taken in words { is_utf8(taken) and not meaning.starts_comment(taken) }
    invariant words.is_empty() or not words[0].starts_with("#")

    is_number = word.get(1) is some(second) and second.is_digit()
    if word.starts_with("#") and (words.is_empty() or not is_number) { break }
    words.push(try word.utf8())
  }

  words
}

fn set_lineup(edit desk: Desk, team: Str, numbers: [Str]) -> Problem? {
  spec players = old desk.roster
  claim every id: PlayerId {
    if players.has(id) {
      desk.on_court.has(id)
        == if players.player(id).plays_for(team) {
          numbers.has(players.player(id).number)
        } else {
          (old desk.on_court).has(id)
        }
    }
  }

  claim desk.has_pulled_those_who_left(old desk)
  claim desk.replays == old desk.replays and desk.is_cut_only_if_needed(old desk)

  on = numbers.filter_map(number => desk.roster.find(team, number))
  code = roster.team_code(team)
  off = desk.on_court.keys().filter(id => desk.roster.player(id).team == code and not on.has(id))
  desk.substitute(off, on)
  proof meaning.pulls_those_who_left(old desk, desk, off)
  if unknown_name(desk.roster, team, numbers) is some(problem) { return problem }
  :named_twice(code, try first_repeated(numbers))
}

fn first_repeated(numbers: [Str]) -> Text? {
  var seen = Set<Text>()
  for number in numbers {
    if not seen.add(number) { return number }
  }

  none
}

fn substitute(edit desk: Desk, team: Str, off_number: Str, on_number: Str) -> Problem? {
  spec players = old desk.roster
  claim every id: PlayerId {
    if players.has(id) {
      desk.on_court.has(id)
        == (players.player(id).wears(team, on_number)
          or ((old desk.on_court).has(id) and not players.player(id).wears(team, off_number)))
    }
  }

  claim desk.queue == (old desk.queue).filter(id => not players.player(id).wears(team, off_number))
  claim desk.replays == old desk.replays and desk.is_cut_only_if_needed(old desk)

  off = [off_number].filter_map(number => desk.roster.find(team, number))
  on = [on_number].filter_map(number => desk.roster.find(team, number))
  was_on_court = off.all(id => desk.on_court.has(id))
  was_already_on = on.any(id => desk.on_court.has(id))
  desk.substitute(off, on)
  if not was_on_court { return :was_not_on_court(roster.team_code(team), off_number) }
  if unknown_name(desk.roster, team, [off_number, on_number]) is some(problem) { return problem }
  if was_already_on { :was_already_on_court(roster.team_code(team), on_number) } else { none }
}

fn unknown_name(players: roster.Roster, team: Str, numbers: [Str]) -> Problem? {
  if not players.has_team(team) { return :unknown_team(roster.team_code(team)) }
  unknown = try numbers.first_where(number => players.find(team, number) is none)
  :unknown_player(roster.team_code(team), unknown)
}

fn announce(edit desk: Desk, start: Str, end: Str) -> Problem? {
  replay = parse_replay(start, end) catch problem { return problem }
  desk.announce(replay)
  none
}

fn parse_replay(start_text: Str, end_text: Str) -> Replay {
  start = time.parse(start_text) else fail Problem.bad_time
  end = time.parse(end_text) else fail Problem.bad_time
  if end <= start { fail Problem.ends_too_early }
  Replay { start, end }
}

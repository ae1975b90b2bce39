// The lines of the scorer's feed, and what each does to the desk.
import time
import ./desk { Desk, Replay }
import ./roster

pub type Problem =
  | unreadable
  | bad_time
  | ends_too_early
  | unknown_team(Text)
  | unknown_player(team: Text, number: Text)
  | was_not_on_court(team: Text, number: Text)

pub fn Problem.message(self) -> Text {
  match self {
    :unreadable => "expected lineup TEAM N..., sub TEAM OFF ON or replay START END"
    :bad_time => "a replay's times look like 2027-01-07T20:15:30Z"
    :ends_too_early => "a replay has to end after it starts"
    :unknown_team(team) => "the roster has no team {team}"
    :unknown_player(team, number) => "the roster has no #{number} for {team}"
    :was_not_on_court(team, number) => "#{number} of {team} wasn't on court"
  }
}

// Does what the line says, and returns what was wrong with it, if anything. A line that names an
// unknown player still counts for the others, because whoever went off mustn't be captioned.
pub fn apply_line(edit desk: Desk, line: [u8]) -> Problem? {
  text = line.utf8() else return :unreadable
  words = text.trim_prefix("\u{feff}").words().list()
  if words.is_empty() or words[0].starts_with("#") { return none }

  match words {
    ["lineup", team, ..] => set_lineup(edit desk, roster.team_code(team), words[2..])
    ["sub", team, off, on] => substitute(edit desk, roster.team_code(team), off, on)
    ["replay", start, end] => announce(edit desk, start, end)
    else => :unreadable
  }
}

fn set_lineup(edit desk: Desk, team: Str, numbers: [Str]) -> Problem? {
  on = numbers.filter_map(number => desk.roster.find(team, number))
  off = desk.on_court.keys().filter(id => desk.roster.player(id).team == team and not on.has(id))
  desk.substitute(off, on)
  unknown_name(desk.roster, team, numbers)
}

fn substitute(edit desk: Desk, team: Str, off_number: Str, on_number: Str) -> Problem? {
  off = [off_number].filter_map(number => desk.roster.find(team, number))
  on = [on_number].filter_map(number => desk.roster.find(team, number))
  was_on_court = off.all(id => desk.on_court.has(id))
  desk.substitute(off, on)
  if not was_on_court { return :was_not_on_court(team, off_number) }
  unknown_name(desk.roster, team, [off_number, on_number])
}

fn unknown_name(players: roster.Roster, team: Str, numbers: [Str]) -> Problem? {
  if not players.teams().any(known => known == team) { return :unknown_team(team) }
  :unknown_player(team, try numbers.first_where(number => players.find(team, number) is none))
}

fn announce(edit desk: Desk, start_text: Str, end_text: Str) -> Problem? {
  start = time.parse(start_text) else return :bad_time
  end = time.parse(end_text) else return :bad_time
  if end <= start { return :ends_too_early }
  desk.announce(Replay { start, end })
  none
}

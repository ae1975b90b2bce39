// The players of the game, as read from a CSV file.
import csv
import idmap { Id, NamedIdMap }
import unicode

// A number is kept as text, because 0 and 00 are different jerseys.
pub data Player { team: Text, number: Text, name: Text }

Player is csv.Csv

pub fn Player.title(self) -> Text { "#{@number} {@name}" }

pub fn Player.caption(self) -> Text { "{@title()} · {@team}" }

// Is true if this word names the player's team. A proof's words can be of any size, unlike code's.
pub spec fn Player.plays_for(self, team: [u8]) -> Bool {
  team.size <= 1 << 48 and is_utf8(team) and team_code(team) == @team
}

pub spec fn Player.wears(self, team: [u8], number: [u8]) -> Bool {
  @plays_for(team) and @number == number
}

pub type PlayerId = Id<Player>

// Each player is named by their team and number, which is how the scorer refers to them.
pub type Roster { players: NamedIdMap<(Text, Text), Player>, pub readonly teams: Set<Text> }
  claim is_named_by_jersey(@players)

spec fn is_named_by_jersey(players: NamedIdMap<(Text, Text), Player>) -> Bool {
  every jersey: (Text, Text) {
    every id: PlayerId {
      (players.find(jersey) == id)
        == (players.get(id) is some(player) and (player.team, player.number) == jersey)
    }
  }
}

pub table Mistake | message: LogLine {
  bad_team        | "a team is one word, such as HAW"
  bad_number      | "a jersey number has only digits"
  blank_name      | "the name is blank"
  number_taken    | "that team already has this number"
}

pub type RosterError = no_players | bad_row(line: Int, mistake: Mistake)

pub RosterError is Shown {
  fn text(self) -> LogLine {
    match self {
      :no_players => "it has no players"
      :bad_row(line, mistake) => "line {line}: {mistake.message}"
    }
  }
}

// Reads a CSV file's text, which has the columns team, number and name.
pub fn Roster.parse(text: Str) -> Roster {
  var players = NamedIdMap.new<(Text, Text), Player>(), rows = csv.named_reader(text, ',')
  rows.rename_columns(heading => heading.trim().lower_ascii())
  while rows.next() {
    invariant is_named_by_jersey(players)

    if rows.row.all(cell => cell.is_blank()) { continue }  // A spreadsheet saves `,,` for a gap.

    player = tidied(rows.decode<Player>())
    if mistake_in(player) is some(mistake) { fail RosterError.bad_row(rows.line, mistake) }
    _ = players.add((player.team, player.number), player)
      else fail RosterError.bad_row(rows.line, :number_taken)
  }

  if players.by_id.size() == 0 { fail RosterError.no_players }
  teams = Set.of(players.by_id.values.map(player => player.team))
  Roster { players, teams }
}

fn tidied(row: Player) -> Player {
  Player {
    team: team_code(unicode.trim(row.team)),
    number: unicode.trim(row.number),
    name: unicode.trim(row.name),
  }
}

fn mistake_in(player: Player) -> Mistake? {
  if player.team.words().count() != 1 { return :bad_team }
  if player.number.is_empty() or not player.number.bytes.all(b => b.is_digit()) {
    return :bad_number
  }

  if player.name.is_empty() { :blank_name } else { none }
}

// Teams are shown and compared in capitals, however they were written.
pub fn team_code(team: Str) -> Text {
  claim if team.is_ascii() { result == team.upper_ascii() }

  unicode.upper(team)
}

pub inline fn Roster.has(self, id: PlayerId) -> Bool { @players.has(id) }

pub fn Roster.player(self, id: PlayerId) -> read Player {
  require @has(id)

  @players.at(id)
}

// Returns every player, in the order of the file.
pub fn Roster.ids(self) -> List<PlayerId> { @players.by_id.ids() }

pub fn Roster.find(self, team: Str, number: Str) -> PlayerId? {
  // It finds the one player who has this team and number, if there is one.
  claim every id: PlayerId {
    (result == id) == (@has(id) and @player(id).wears(team, number))
  }

  jersey: (Text, Text) = (team_code(team), number)
  @players.find(jersey)
}

pub fn Roster.has_team(self, team: Str) -> Bool { @teams.has(team_code(team)) }

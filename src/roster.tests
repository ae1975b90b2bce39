import ./samples { sample_roster }

fn name_of(roster: Roster, team: Str, number: Str) -> Text? {
  roster.player(try roster.find(team, number)).name
}

test "a player is found by team and number" {
  roster = sample_roster()
  expect roster.has_team("HAW") and roster.has_team("owl") and not roster.has_team("ELK")
  expect name_of(roster, "HAW", "23") == "Jordan Okafor"
  expect name_of(roster, "owl", "23") == "Mike Jones"
  expect name_of(roster, "OWL", "3") is none
}

test "0 and 00 are different jerseys" {
  expect name_of(sample_roster(), "HAW", "0") == "Theo Bell"
  expect name_of(sample_roster(), "HAW", "00") == "Nils Østergaard"
}

test "a file from a spreadsheet is read" {
  roster = Roster.parse("\u{feff}Name, Number,Age,Team\r\n\"Bell, Jr. \", 4,30, haw\r\n,,,\r\n")
  expect roster.ids().map(id => roster.player(id))
    == [Player { team: "HAW", number: "4", name: "Bell, Jr." }]
}

fn parse_rows(rows: Str) -> Roster { Roster.parse("team,number,name\n{rows}") }

test "a team's case doesn't matter beyond A to Z either" {
  roster = parse_rows("Göß,4,Ann")
  expect name_of(roster, each("göß", "GÖSS"), "4") == "Ann" and not roster.has_team("GOSS")
}

expect parse_rows("") fails :no_players
expect parse_rows("Bay Hawks,4,Ann") fails :bad_row(2, :bad_team)
expect parse_rows(",4,Ann") fails :bad_row(2, :bad_team)
expect parse_rows("HAW,-4,Ann") fails :bad_row(2, :bad_number)
expect parse_rows("HAW,,Ann") fails :bad_row(2, :bad_number)
expect parse_rows("HAW,4, ") fails :bad_row(2, :blank_name)
expect parse_rows("HAW,4,Ann\nhaw,4,Bo") fails :bad_row(3, :number_taken)
expect Roster.parse("team,name\nHAW,Ann") fails csv.RecordError { column: "number", .. }

import ./samples { court, empty_desk, jersey, replay_between }

fn desk_at_tip_off() -> Desk {
  var desk = empty_desk()
  for line in ["\u{feff}# first half", "lineup HAW 23 3", "", " lineup  owl 23\r"] {
    expect apply_line(edit desk, line) is none
  }

  desk
}

test "a sub swaps two players of one team" {
  var desk = desk_at_tip_off()
  expect apply_line(edit desk, "sub HAW 23 33") is none
  expect court(desk) == ["Luka Marić", "Mike Jones", "Sam Johnson"]
}

test "a lineup pulls the captions of those it takes off, but not of those already on the bench" {
  var desk = desk_at_tip_off()
  for number in ["23", "3", "33"] { desk.enqueue(jersey("HAW", number)) }
  expect apply_line(edit desk, "lineup HAW 3 0") is none
  expect court(desk) == ["Luka Marić", "Mike Jones", "Theo Bell"]
  expect desk.queue == [jersey("HAW", "3"), jersey("HAW", "33")]
}

test "a player goes off even if the one who comes on is unknown" {
  var desk = desk_at_tip_off()
  expect apply_line(edit desk, each("sub HAW 23 99", "lineup HAW 3 99"))
    == :unknown_player("HAW", "99")
  expect court(desk) == ["Luka Marić", "Mike Jones"]
}

test "a sub for a player who wasn't on court is reported" {
  var desk = desk_at_tip_off()
  expect apply_line(edit desk, "sub OWL 7 23") == :was_not_on_court("OWL", "7")
}

test "a player who is unknown or wasn't on court is reported ahead of one who is repeated" {
  cases: List<(Text, Problem)> = [
    ("sub haw 3 23", :was_already_on_court("HAW", "23")),
    ("sub HAW 99 23", :unknown_player("HAW", "99")),
    ("sub HAW 33 33", :was_not_on_court("HAW", "33")),
    ("lineup haw 3 23 0 23", :named_twice("HAW", "23")),
    ("lineup HAW 23 23 99", :unknown_player("HAW", "99")),
  ]
  for (line, problem) in cases {
    var desk = desk_at_tip_off()
    expect apply_line(edit desk, line) == problem
  }
}

test "a replay's times may have fractions and offsets" {
  var desk = desk_at_tip_off()
  expect apply_line(edit desk, "replay 1970-01-01T00:00:01.5Z 1970-01-01T01:00:09+01:00") is none
  expect desk.replays == [replay_between(1500ms, 9s)]
}

test "a line that makes no sense is reported, and changes nothing" {
  cases: List<(Text, Problem)> = [
    ("foul HAW 23", :unreadable),
    ("sub HAW 23", :unreadable),
    ("lineup", :unreadable),
    ("lineup ELK", :unknown_team("ELK")),
    ("replay 20:15:30 20:15:40", :bad_time),
    ("replay 1970-01-01T00:00:01Z 1970-01-01T00:00:01Z", :ends_too_early),
  ]
  var desk = desk_at_tip_off()
  for (line, problem) in cases { expect apply_line(edit desk, line) == problem }
  expect apply_line(edit desk, [0xff]) == :unreadable
  expect desk.on_court == desk_at_tip_off().on_court and desk.replays.is_empty()
}

test replay_in {
  "replay 1970-01-01T00:00:01Z 1970-01-01T00:00:09Z # dunk" => replay_between(1s, 9s)
  "replay 1970-01-01T00:00:09Z 1970-01-01T00:00:01Z" => none
  "replay 1970-01-01T00:00:01Z 1970-01" => none
  "foul 1970-01-01T00:00:01Z 1970-01-01T00:00:09Z" => none
  ""                                    => none
}

test "no line causes a panic" (rest: List<u8>) {
  var desk = desk_at_tip_off()
  _ = apply_line(edit desk, concat([each("", "lineup HAW ", "sub HAW 23 ", "replay "), rest]))
}

table Word | written: Str {
  team     | "HAW"
  on_court | "23"
  on_bench | "33"
  hash     | "#"
  numbered | "#3"
  inner    | "3#"
  early    | "1970-01-01T00:00:01Z"
  late     | "1970-01-01T00:00:09Z"
}

fn spaced(words: [Word]) -> Text { words.map(word => " {word.written}").join("") }

test "a comment changes neither what a line does nor what's wrong with it" (
  words: List<Word>,
  remark: List<Word>,
  bytes: List<u8>,
) {
  line = each("", "lineup HAW", "sub HAW 23 33", "sub", "replay{spaced([:early, :late])}")
    + spaced(words.first_items(each(0, 4)))
  comment = concat([each(" # ", "\t#x", " ##"), bytes.filter(b => b != '\n'), spaced(remark)])
  var plain = desk_at_tip_off(), commented = desk_at_tip_off()
  expect apply_line(edit commented, concat([line, comment])) == apply_line(edit plain, line)
  expect court(commented) == court(plain) and commented.replays == plain.replays
}

test "a comment needn't be UTF-8" {
  var desk = desk_at_tip_off()
  expect apply_line(edit desk, concat(["sub HAW 23 33 # for Pe", [0xf1], "a"])) is none
  expect court(desk) == ["Luka Marić", "Mike Jones", "Sam Johnson"]
}

test "a # before a digit or inside a word is a mistake, unless it begins the line" {
  var desk = desk_at_tip_off()
  expect apply_line(edit desk, "sub HAW #23 #33") == :unknown_player("HAW", "#23")
  expect apply_line(edit desk, "sub HAW 23 33 #5 fouls") == :unreadable
  expect apply_line(edit desk, "lineup HAW 23 3 33#") == :unknown_player("HAW", "33#")
  expect apply_line(edit desk, each("#23 is out", " #sub HAW 23 33", "\u{feff}#1")) is none
  expect court(desk) == court(desk_at_tip_off())
}

// Nobody wears 99.
table Jersey | number: Str {
  okafor     | "23"
  maric      | "3"
  johnson    | "33"
  bell       | "0"
  nobody     | "99"
}

type Jerseys = List<Jersey> where it.size <= 5

fn lineup_of(jerseys: [Jersey]) -> Text {
  "lineup HAW {jerseys.map(shirt => shirt.number).join(" ")}"
}

test "a sub goes unreported just when one player leaves the court and another joins it" (
  starters: Jerseys,
  off: Jersey,
  on: Jersey,
) {
  var desk = empty_desk()
  _ = apply_line(edit desk, lineup_of(starters))
  before = court(desk)
  problem = apply_line(edit desk, "sub HAW {off.number} {on.number}")
  after = court(desk)
  expect (problem is none) == (after != before and after.size == before.size)
}

test "a lineup goes unreported just when it leaves as many on court as it has numbers" (
  starters: Jerseys,
  next: Jerseys,
) {
  var desk = empty_desk()
  _ = apply_line(edit desk, lineup_of(starters))
  problem = apply_line(edit desk, lineup_of(next))
  expect (problem is none) == (court(desk).size == next.size)
}

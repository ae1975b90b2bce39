import ./samples { jersey, sample_roster }

fn found(typed: Str, on_court: [PlayerId] = []) -> List<Text> {
  players = sample_roster()
  rank(players, Set.of(on_court), typed).map(hit => players.player(hit.player).name)
}

test "loose fragments match, in any case or order, and without accents" {
  expect found(each("oka", "okfr", "OKA", "oka jor", "23ok")) == ["Jordan Okafor"]
  expect found(each("maric", "MARIĆ")) == ["Luka Marić"]
  expect found("oster") == ["Nils Østergaard"]
  expect found(each("", "  ", "zzz")).is_empty()
}

test "an exact number comes first, even from the bench" {
  on_court = [jersey("HAW", "33"), jersey("HAW", "00")]
  expect found("3", on_court) == ["Luka Marić", "Sam Johnson", "Jordan Okafor", "Mike Jones"]
  expect found("#3", on_court).first() == "Luka Marić"
  expect found("0", on_court) == ["Theo Bell", "Nils Østergaard"]
  expect found("00") == ["Nils Østergaard"]
}

test "a tie goes to the player on court" {
  expect found("23") == ["Jordan Okafor", "Mike Jones"]
  expect found("23", [jersey("OWL", "23")]) == ["Mike Jones", "Jordan Okafor"]
}

test "a team narrows a search, but doesn't bury a name" {
  expect found(each("owl 23", "23 OWL")) == ["Mike Jones"]
  expect found(each("haw", "dante haw")) == ["Dante Hawkins"]
}

test "every player comes first for their own team and number" {
  players = sample_roster()
  for id in players.ids() {
    player = players.player(id)
    expect found("{player.team} {player.number}").first() == player.name
  }
}

const abroad_csv = """
  team,number,name
  HAW,34,Nils Østergaard
  HAW,5,De’Aaron Fox
  ŽAL,9,Dovydas Giedraitis
  İST,4,Ersan İlyasova
  MÜN,12,Niels Weiß
  """

fn found_abroad(typed: Str) -> List<Text> {
  players = Roster.parse(abroad_csv)
  rank(players, Set(), typed).map(hit => players.player(hit.player).name)
}

test "a team is found with or without its accents" {
  expect found_abroad(each("ŽAL 9", "zal 9")) == ["Dovydas Giedraitis"]
  expect found_abroad(each("İST 4", "ist 4")) == ["Ersan İlyasova", "Nils Østergaard"]
}

test "a name is found as an English keyboard spells it" {
  expect found_abroad(each("de'aaron", "De’Aaron")) == ["De’Aaron Fox"]
  expect found_abroad(each("weiss", "WEISS", "Weiß")) == ["Niels Weiß"]
}

table Letter | written: Str | plain: Str {
  ascii      | "k"          | "k"
  capital    | "G"          | "g"
  caron      | "Ž"          | "z"
  combining  | "e\u{301}"   | "e"
  stroke     | "ł"          | "l"
  dotted     | "İ"          | "i"
  dotless    | "ı"          | "i"
  sharp_s    | "ß"          | "ss"
  ligature   | "Æ"          | "ae"
  apostrophe | "’"          | "'"
  sigma      | "ς"          | "σ"
  kanji      | "村"         | "村"
}

type Word = List<Letter> where 1 <= it.size <= 6

fn written(word: Word) -> Text { word.map(letter => letter.written).join("") }

fn spellings(word: Word) -> List<Text> {
  plain = word.map(letter => letter.plain).join("")
  [written(word), unicode.lower(written(word)), unicode.upper(written(word)), plain]
}

test "any spelling of a team or a name finds its player" (team: Word, name: Word) {
  players = Roster.parse("team,number,name\nOWL,7,Bob\n{written(team)},7,{written(name)}\n")
  player = players.ids()[1]
  for typed in spellings(team) {
    expect rank(players, Set(), "{typed} 7").map(hit => hit.player) == [player]
  }

  // Each letter of the name is underlined once.
  offsets = List.filled_by(name.size, at => Size(3 + name[..at].sum(letter => letter.written.size)))
  for typed in spellings(name) {
    expect rank(players, Set(), typed) == [Match { player, offsets }]
  }
}

test "the offsets are in the title, whatever is typed" (typed: Text) {
  players = sample_roster()
  for hit in rank(players, Set(), typed) {
    expect hit.offsets.all(offset => offset < players.player(hit.player).title().size)
  }
}

expect rank(sample_roster(), Set(), "oka").map(hit => hit.offsets) == [[11, 12, 13]]

// These words begin with one another, and two of them are also a team and a jersey number.
table NameWord | written: Str  | plain: Str {
  hart         | "Hart"        | "hart"
  hartenstein  | "Hartenstein" | "hartenstein"
  hyphenated   | "Hart-Vance"  | "hart-vance"
  accented     | "Härte"       | "harte"
  van          | "van"         | "van"
  vance        | "Vance"       | "vance"
  number       | "1"           | "1"
}

type Name = List<NameWord> where 1 <= it.size <= 5

data Signing { name: Name, is_visitor: Bool, is_on_court: Bool }

type Signings = List<Signing> where 1 <= it.size <= 9

// Returns the places in `signings` of those who match, with the best first. A place is also the
// player's jersey number.
fn ranked(signings: [Signing], typed: [Text]) -> List<Int> {
  var text = "team,number,name\n"
  for place, signing in signings {
    name = signing.name.map(word => word.written).join(" ")
    text.add("{if signing.is_visitor { "VAN" } else { "HAW" }},{place},{name}\n")
  }

  players = Roster.parse(text)
  var on_court = Set<PlayerId>()
  for place, id in players.ids() {
    if signings[place].is_on_court { on_court.add(id) }
  }

  rank(players, on_court, typed.join(" ")).filter_map(hit => players.ids().find(hit.player))
}

fn plain_words(name: [NameWord]) -> List<Text> { name.map(word => Text(word.plain)) }

test "a name typed in full, alone, never ranks below a name that wasn't" (signings: Signings) {
  for wanted in signings {
    words = plain_words(wanted.name).sorted()
    namesakes = signings.count(other => plain_words(other.name).sorted() == words)
    for typed in [words, words.reversed(), wanted.name.map(word => unicode.upper(word.written))] {
      first = ranked(signings, typed).first_items(namesakes).map(place => signings[place].name)
      expect first.map(name => plain_words(name).sorted()) == List.filled(namesakes, words)
    }
  }
}

test "a whole word never loses to a longer one, unless only that one's player is on court" (
  rest: Name,
  is_on_court: (Bool, Bool),
) {
  (short, long) = each((NameWord.hart, NameWord.hartenstein), (NameWord.van, NameWord.vance))
  others = [NameWord.number] + rest.filter(word => word != short).first_items(3)
  signings = [
    Signing { name: others + [long], is_visitor: false, is_on_court: is_on_court.0 },
    Signing { name: others + [short], is_visitor: false, is_on_court: is_on_court.1 },
  ]
  expect ranked(signings, [short.plain])
    == if is_on_court == (true, false) { [0, 1] } else { [1, 0] }
}

const namesakes_csv = """
  team,number,name
  HAW,1,Gary Trent Jrue
  HAW,2,"Gary Trent, Jr."
  HAW,3,Manute Bol
  HAW,4,Bol Bol
  HAW,5,Jalen Williamson
  HAW,6,Jalen\u{a0}Williams
  """

// Those with odd numbers are on court.
fn first_number(typed: Str) -> Text? {
  players = Roster.parse(namesakes_csv)
  on_court = players.ids().filter(id => players.player(id).number is "1" | "3" | "5")
  rank(players, Set.of(on_court), typed).first().map(hit => players.player(hit.player).number)
}

test "a name is in full without its punctuation, but not without a word that it repeats" {
  expect first_number(each("gary trent jr", "Gary Trent, Jr.")) == "2"
  expect first_number("jalen williams") == "6"
  expect first_number("bol") == "3" and first_number("bol bol") == "4"
}

test "beside other words, a name in full comes after a number and a team, and before the court" {
  expect first_number("haw jalen williams") == "6"
  players =
    Roster.parse("team,number,name\nOWL,55,Al Hawes\nHAW,1,Alan Hawesby\nOWL,5,Alf Hawesly\n")
  for (typed, place) in [("al hawes haw", 1), ("al hawes 5", 2), ("al hawes a", 0)] {
    expect rank(players, Set.of(players.ids()[1..]), typed).first()?.player == players.ids()[place]
  }
}

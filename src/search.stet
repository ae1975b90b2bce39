// Ranks players by how well they match a few typed characters.
import text_search
import unicode
import extra/fuzzy
import ./roster { Player, PlayerId, Roster }

// `offsets` are the bytes of the player's title at which matched characters start.
pub data Match { player: PlayerId, offsets: List<Size> }

// Preparing a search costs much more than trying it, so it isn't done again for each player.
type Pattern { query: fuzzy.Query, numbers: Set<Text>, has_team: Bool }

// How well a player matches. Two are compared a field at a time from the top, and the greater wins.
type Standing {
  // This comes first so that the van of "Keith Van Horn" doesn't stand for the team VAN.
  is_just_full_name: Bool,
  has_number: Bool,
  has_team: Bool,
  has_full_name: Bool,
  fuzzy_score: Int,
  is_on_court: Bool,
  // How many of the typed words are whole words of the name.
  whole_words: Size,
}

Standing is Ordered

type Candidate { found: Match, standing: Standing }

// Returns the players that match every typed word, with the best first. Nobody matches a blank.
pub fn rank(players: Roster, on_court: Set<PlayerId>, typed: Str) -> List<Match> {
  claim every found in result { players.has(found.player) }

  // A capital would make the match case-sensitive, and Caps Lock mustn't hide a player.
  plain = folded(typed)
  words = plain.words().list()
  if words.is_empty() { return [] }

  // A team counts only as a whole word beside others. If its letters were matched loosely, "ow"
  // would put all of OWL above Brown.
  pattern = Pattern.new(words, team: none)
  named_teams = players.teams.keys().filter(team => words.size > 1 and words.has(folded(team)))
  team_patterns = Map.of(named_teams, team => (team, Pattern.new(words, folded(team))))

  typed_words = name_words(typed)
  var candidates = players.ids().filter_map(id => {
    player = players.player(id)
    own_pattern = team_patterns.get(player.team) else pattern
    (standing, offsets) = try own_pattern.fit(player, typed_words, on_court.has(id))
    Candidate { found: Match { player: id, offsets }, standing }
  })

  // The sort is stable, so players who stand equal keep the roster's order.
  candidates.sort_with((one, other) => one.standing > other.standing)
  candidates.map(candidate => candidate.found)
}

// For the players of a team that was typed, the word that named it doesn't have to match again.
fn Pattern.new(words: [Str], team: Str?) -> Pattern {
  fragments = words.filter(word => team != word)
  Pattern {
    query: fuzzy.query(fragments.join(" ")),
    numbers: Set.of(fragments.map(word => "{word.trim_prefix("#")}")),
    has_team: team is not none,
  }
}

// Returns how well the player matches, and where in their title, or none if they don't.
fn Pattern.fit(self, player: Player, typed: [Text], is_on_court: Bool) -> (Standing, List<Size>)? {
  title = player.title()
  plain = unicode.graphemes(title).map(letter => plain_letter(letter)).join("")
  fuzzy_score = try @query.score(plain)
  name = name_words(player.name)
  has_full_name = has_every_word(typed, name)
  standing = Standing {
    is_just_full_name: has_full_name and typed.size == name.size,
    has_number: @numbers.has(player.number),
    has_team: @has_team,
    has_full_name,
    fuzzy_score,
    is_on_court,
    whole_words: typed.count(word => name.has(word)),
  }

  (standing, offsets_in(title, @query.match_offsets(plain)))
}

// A word that the name has twice, as in Bol Bol, has to be typed twice.
fn has_every_word(typed: [Text], name: [Text]) -> Bool {
  name.all(word => typed.count(other => other == word) >= name.count(other => other == word))
}

// Commas and periods are left out, so that "gary trent jr" is all of Gary Trent, Jr.
fn name_words(text: Str) -> List<Text> {
  var plain = ""
  for letter in folded(text).chars {
    if letter is not ',' | '.' {
      plain.push_char(if letter.is_space() { ' ' } else { letter })
    }
  }

  plain.words().map(word => Text(word))
}

// Returns the text in lower case and without accents, with ss for ß, ' for ’ and the like.
fn folded(text: Str) -> Text { text_search.fold(unicode.lower(text)) }

// A to Z keep their case, since a match scores higher at the R of DeRozan.
fn plain_letter(letter: Str) -> Text {
  if letter.is_ascii() { letter } else { folded(letter) }
}

// Turns offsets in a title's plain letters into offsets in the title.
fn offsets_in(title: Str, plain_offsets: [Size]) -> List<Size> {
  var offsets = List<Size>(), offset = 0, plain = ""
  for letter in unicode.graphemes(title) {
    start = plain.size
    plain.add(plain_letter(letter))
    if plain_offsets.any(at => start <= at < plain.size) { offsets.push(offset) }
    offset += letter.size
  }

  offsets
}

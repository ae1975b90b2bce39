// Ranks players by how well they match a few typed characters.
import text_search
import unicode
import extra/fuzzy
import ./roster { Player, PlayerId, Roster }

// `offsets` are the bytes of the player's title at which matched characters start.
pub data Match { player: PlayerId, offsets: List<Size> }

// Preparing a search costs much more than trying it, so it isn't done again for each player.
type Pattern { query: fuzzy.Query, numbers: Set<Text>, has_team: Bool }

type Fit { has_number: Bool, has_team: Bool, score: Int, offsets: List<Size> }

// Returns the players that match every typed word, with the best first. Nobody matches a blank.
pub fn rank(players: Roster, on_court: Set<PlayerId>, typed: Str) -> List<Match> {
  claim every found in result { players.has(found.player) }

  // A capital would make the match case-sensitive, and Caps Lock mustn't hide a player.
  plain = folded(typed)
  words = plain.words().list()
  if words.is_empty() { return [] }

  // A team counts only as a whole word beside others. If its letters were matched loosely, "ow"
  // would put all of OWL above Brown.
  pattern = Pattern.new(words, team: none)
  named_teams = players.teams.keys().filter(team => words.size > 1 and words.has(folded(team)))
  team_patterns = Map.of(named_teams, team => (team, Pattern.new(words, folded(team))))

  var fits = players.ids().filter_map(id => {
    player = players.player(id)
    (id, try (team_patterns.get(player.team) else pattern).fit(player))
  })

  fits.sort_by(
    ((id, fit)) => (not fit.has_number, not fit.has_team, -i128(fit.score), not on_court.has(id))
  )
  fits.map(((player, fit)) => Match { player, offsets: fit.offsets })
}

// For the players of a team that was typed, the word that named it doesn't have to match again.
fn Pattern.new(words: [Str], team: Str?) -> Pattern {
  fragments = words.filter(word => team != word)
  Pattern {
    query: fuzzy.query(fragments.join(" ")),
    numbers: Set.of(fragments.map(word => "{word.trim_prefix("#")}")),
    has_team: team is not none,
  }
}

fn Pattern.fit(self, player: Player) -> Fit? {
  title = player.title()
  plain = unicode.graphemes(title).map(letter => plain_letter(letter)).join("")
  score = try @query.score(plain)
  Fit {
    has_number: @numbers.has(player.number),
    has_team: @has_team,
    score,
    offsets: offsets_in(title, @query.match_offsets(plain)),
  }
}

// Returns the text in lower case and without accents, with ss for ß, ' for ’ and the like.
fn folded(text: Str) -> Text { text_search.fold(unicode.lower(text)) }

// A to Z keep their case, since a match scores higher at the R of DeRozan.
fn plain_letter(letter: Str) -> Text {
  if letter.is_ascii() { letter } else { folded(letter) }
}

// Turns offsets in a title's plain letters into offsets in the title.
fn offsets_in(title: Str, plain_offsets: [Size]) -> List<Size> {
  var offsets = List<Size>(), offset = 0, plain = ""
  for letter in unicode.graphemes(title) {
    start = plain.size
    plain.add(plain_letter(letter))
    if plain_offsets.any(at => start <= at < plain.size) { offsets.push(offset) }
    offset += letter.size
  }

  offsets
}

// Ranks players by how well they match a few typed characters.
import unicode
import extra/fuzzy
import ./roster { Player, PlayerId, Roster }

// `offsets` are the bytes of the player's title at which matched characters start.
pub data Match { player: PlayerId, offsets: List<Size> }

// Preparing a search costs much more than trying it, so it isn't done again for each player.
type Pattern { query: fuzzy.Query, numbers: Set<Text>, has_team: Bool }

type Fit { has_number: Bool, has_team: Bool, score: Int, offsets: List<Size> }

// Returns the players that match every typed word, with the best first. Nobody matches a blank.
pub fn rank(players: Roster, on_court: Set<PlayerId>, typed: Str) -> List<Match> {
  claim every found in result { players.has(found.player) }

  // A capital would make the match case-sensitive, and Caps Lock mustn't hide a player.
  lowered = unicode.lower(typed)
  words = lowered.words().list()
  if words.is_empty() { return [] }

  // A team counts only as a whole word beside others. If its letters were matched loosely, "ow"
  // would put all of OWL above Brown.
  pattern = Pattern.new(words, team: none)
  named_teams = Set.of(
    words
      .filter(word => words.size > 1 and players.has_team(word))
      .map(word => roster.team_code(word))
  )
  team_patterns = Map.of(named_teams.keys(), team => (team, Pattern.new(words, team)))

  var fits = players.ids().filter_map(id => {
    player = players.player(id)
    (id, try (team_patterns.get(player.team) else pattern).fit(player))
  })

  fits.sort_by(
    ((id, fit)) => (not fit.has_number, not fit.has_team, -i128(fit.score), not on_court.has(id))
  )
  fits.map(((player, fit)) => Match { player, offsets: fit.offsets })
}

// For the players of a team that was typed, the word that named it doesn't have to match again.
fn Pattern.new(words: [Str], team: Str?) -> Pattern {
  fragments = words.filter(word => team != roster.team_code(word))
  Pattern {
    query: fuzzy.query(fragments.join(" ")),
    numbers: Set.of(fragments.map(word => "{word.trim_prefix("#")}")),
    has_team: team is not none,
  }
}

fn Pattern.fit(self, player: Player) -> Fit? {
  title = player.title()
  score = try @query.score(title)
  Fit {
    has_number: @numbers.has(player.number),
    has_team: @has_team,
    score,
    offsets: @query.match_offsets(title),
  }
}

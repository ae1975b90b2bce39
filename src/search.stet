// Ranks players by how well they match a few typed characters.
import unicode
import extra/fuzzy
import ./roster { Player, PlayerId, Roster }

// `offsets` are the bytes of the player's title at which matched characters start.
pub data Match { player: PlayerId, offsets: List<Size> }

type Fit { has_number: Bool, has_team: Bool, score: Int, offsets: List<Size> }

// Returns the players that match every typed word, with the best first. Nobody matches a blank.
pub fn rank(players: Roster, on_court: Set<PlayerId>, typed: Str) -> List<Match> {
  // A capital would make the match case-sensitive, and Caps Lock mustn't hide a player.
  lowered = unicode.lower(typed)
  words = lowered.words().list()
  if words.is_empty() { return [] }

  var fits = players.ids().filter_map(id => (id, try fit_of(players.player(id), words)))
  fits.sort_by(
    ((id, fit)) => (not fit.has_number, not fit.has_team, -fit.score, not on_court.has(id))
  )
  fits.map(((player, fit)) => Match { player, offsets: fit.offsets })
}

// A team counts only as a whole word beside others. If its letters were matched loosely, "ow" would
// put all of OWL above Brown.
fn fit_of(player: Player, words: [Str]) -> Fit? {
  fragments = words.filter(word => words.size == 1 or roster.team_code(word) != player.team)
  query = fuzzy.query(fragments.join(" "))
  title = player.title()
  score = try query.score(title)
  Fit {
    has_number: fragments.any(word => word.trim_prefix("#") == player.number),
    has_team: fragments.size < words.size,
    score,
    offsets: query.match_offsets(title),
  }
}

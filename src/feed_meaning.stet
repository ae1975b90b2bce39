// What the scorer's lines mean, as README.md describes them. The claims about the feed are stated
// in these terms. Nothing here runs, so it's written to be obvious and not to be fast.
import time
import ./desk { Replay }
import ./roster { Player }

// A line that isn't UTF-8 says nothing, and an editor's byte-order mark is ignored.
pub spec fn words_in(line: [u8]) -> [[u8]] {
  if is_utf8(line) { (line.strip_prefix("\u{feff}") else line).word_list() } else { [] }
}

pub spec fn is_lineup_for(words: [[u8]], player: Player) -> Bool {
  words.size >= 2 and words[0] == "lineup" and player.plays_for(words[1])
}

pub spec fn is_sub_for(words: [[u8]], player: Player) -> Bool {
  words.size == 4 and words[0] == "sub" and player.plays_for(words[1])
}

pub spec fn brings_on(words: [[u8]], player: Player) -> Bool {
  (is_lineup_for(words, player) and words[2..].has(player.number))
    or (is_sub_for(words, player) and words[3] == player.number)
}

// A sub takes off whoever it names, but a lineup only those who were on court.
pub spec fn takes_off(words: [[u8]], player: Player, was_on_court: Bool) -> Bool {
  (is_lineup_for(words, player) and was_on_court and not words[2..].has(player.number))
    or (is_sub_for(words, player) and words[2] == player.number)
}

pub spec fn is_on_court_after(words: [[u8]], player: Player, was_on_court: Bool) -> Bool {
  brings_on(words, player) or (was_on_court and not takes_off(words, player, was_on_court))
}

// A replay's start and end, in microseconds since 1970.
pub spec data Span { start: Int, end: Int }

pub spec fn spans_of(replays: [Replay]) -> [Span] {
  replays.map(replay => Span { start: replay.start.micros(), end: replay.end.micros() })
}

spec fn micros_in(word: [u8]) -> Int? {
  if not time.is_valid_timestamp(word) { return none }
  (seconds, nanos, _) = try time.parsed_timestamp(word)
  seconds * 1_000_000 + nanos / 1000
}

// Returns the replay that a line announces, or nothing.
pub spec fn announced_by(words: [[u8]]) -> [Span] {
  if words.size != 3 or words[0] != "replay" { return [] }
  start = micros_in(words[1]) else return []
  end = micros_in(words[2]) else return []
  if start < end { [Span { start, end }] } else { [] }
}

// What the scorer's lines mean, as README.md describes them. The claims about the feed are stated
// in these terms. Nothing here runs, so it's written to be obvious and not to be fast.
part proofs/feed_meaning

import time
import ./desk { Desk, Replay }
import ./roster { Player, PlayerId }

// A word such as #23 isn't a comment, unless it's the first in its line.
pub spec fn starts_comment(word: [u8]) -> Bool {
  word.size >= 1 and word[0] == '#' and not (word.size >= 2 and '0' <= word[1] <= '9')
}

spec fn before_comment(words: [[u8]]) -> [[u8]] {
  if words.size >= 1 and words[0].starts_with("#") { return [] }
  words[..words.find_where(word => starts_comment(word)) else words.size]
}

// An editor's byte-order mark is ignored.
spec fn without_mark(line: [u8]) -> [u8] { line.strip_prefix("\u{feff}") else line }

// A line says nothing unless it's UTF-8 up to its comment.
pub spec fn words_in(line: [u8]) -> [[u8]] {
  words = before_comment(without_mark(line).word_list())
  if every word in words { is_utf8(word) } { words } else { [] }
}

// Whatever a comment has in it, its line says the same without it.
pub proof fn comment_changes_nothing(line: [u8], comment: [u8]) {
  require starts_comment(comment)
  claim words_in(line + [' '] + comment) == words_in(line)

  words_after_space(line, ' ', comment)
}

pub spec fn is_lineup_for(words: [[u8]], player: Player) -> Bool {
  words.size >= 2 and words[0] == "lineup" and player.plays_for(words[1])
}

pub spec fn is_sub_for(words: [[u8]], player: Player) -> Bool {
  words.size == 4 and words[0] == "sub" and player.plays_for(words[1])
}

pub spec fn brings_on(words: [[u8]], player: Player) -> Bool {
  (is_lineup_for(words, player) and words[2..].has(player.number))
    or (is_sub_for(words, player) and words[3] == player.number)
}

// A sub takes off whoever it names, but a lineup only those who were on court.
pub spec fn takes_off(words: [[u8]], player: Player, was_on_court: Bool) -> Bool {
  (is_lineup_for(words, player) and was_on_court and not words[2..].has(player.number))
    or (is_sub_for(words, player) and words[2] == player.number)
}

pub spec fn is_on_court_after(words: [[u8]], player: Player, was_on_court: Bool) -> Bool {
  brings_on(words, player) or (was_on_court and not takes_off(words, player, was_on_court))
}

// A replay's start and end, in microseconds since 1970.
pub spec data Span { start: Int, end: Int }

pub spec fn spans_of(replays: [Replay]) -> [Span] {
  replays.map(replay => Span { start: replay.start.micros(), end: replay.end.micros() })
}

spec fn micros_in(word: [u8]) -> Int? {
  if not time.is_valid_timestamp(word) { return none }
  (seconds, nanos, _) = try time.parsed_timestamp(word)
  seconds * 1_000_000 + nanos / 1000
}

// Returns the replay that a line announces, or nothing.
pub spec fn announced_by(words: [[u8]]) -> [Span] {
  if words.size != 3 or words[0] != "replay" { return [] }
  start = micros_in(words[1]) else return []
  end = micros_in(words[2]) else return []
  if start < end { [Span { start, end }] } else { [] }
}

// Returns the lines that have their newline.
pub spec fn finished_lines(text: [u8]) -> [[u8]] {
  parts = text.parts('\n')
  parts[..parts.size - 1]
}

pub spec fn ends_mid_line(text: [u8]) -> Bool { text.size > 0 and text[text.size - 1] != '\n' }

// Returns every line, whether or not the last has its newline.
pub spec fn lines_in(text: [u8]) -> [[u8]] {
  finished_lines(if ends_mid_line(text) { text + ['\n'] } else { text })
}

// Is true if the text still has the lines of `known`. If the last of those had no line ending, it
// may have gained one, but nothing else.
pub spec fn only_adds_to(text: [u8], known: [u8]) -> Bool {
  if not ends_mid_line(known) { return text.starts_with(known) }
  text == known or text.starts_with(known + ['\n']) or text.starts_with(known + ['\r', '\n'])
}

// A feed says the same once its last line has gained its ending, of either kind.
pub proof fn ending_changes_nothing(desk: Desk, text: [u8], ended: [u8]) {
  require is_true_to(desk, lines_in(text))
  require ended == text
    or (ends_mid_line(text) and (ended == text + ['\n'] or ended == text + ['\r', '\n']))
  claim is_true_to(desk, lines_in(ended)) and lines_in(ended).size == lines_in(text).size

  if ended == text + ['\r', '\n'] { return_changes_nothing(desk, text) }
}

pub spec fn is_on_court(lines: [[u8]], player: Player) -> Bool {
  last = lines.last() else return false
  is_on_court_after(words_in(last), player, is_on_court(lines[..lines.size - 1], player))
}

// Is true if one of the lines after the first `known` takes the player off, even for a moment.
pub spec fn is_taken_off(lines: [[u8]], known: Int, player: Player) -> Bool {
  if lines.size <= known { return false }
  last = lines.last() else return false
  earlier = lines[..lines.size - 1]
  takes_off(words_in(last), player, is_on_court(earlier, player))
    or is_taken_off(earlier, known, player)
}

pub spec fn replays_in(lines: [[u8]]) -> [Span] {
  lines.flat_map(line => announced_by(words_in(line)))
}

// The desk's court and replays are just what these lines say.
pub spec fn is_true_to(desk: Desk, lines: [[u8]]) -> Bool {
  spans_of(desk.replays) == replays_in(lines) and every id: PlayerId {
    if desk.roster.has(id) {
      desk.on_court.has(id) == is_on_court(lines, desk.roster.player(id))
    }
  }
}

// The lines after the first `known` have pulled the captions of those they take off, and no others.
pub spec fn are_pulls_right(before: Desk, after: Desk, lines: [[u8]], known: Int) -> Bool {
  after.queue == before.queue.filter(id => not is_taken_off(lines, known, before.roster.player(id)))
}

// They've left the caption on air alone, unless they take its player off or a replay is near.
pub spec fn is_cut_right(before: Desk, after: Desk, lines: [[u8]], known: Int) -> Bool {
  airing = before.on_air else return after.on_air is none
  is_due = is_taken_off(lines, known, before.roster.player(airing.player)) or after.is_near_replay()
  after.on_air == airing or (after.on_air is none and is_due)
}

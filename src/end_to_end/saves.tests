// The feed is saved over, or left without its last newline, while the desk runs.
import io
import ../broadcast { State, tick, tick_interval }
import ../main
import ../samples { Shirt, at, lineup, sample_roster }
import ./studio {
  PauseTicks, play, press, queue_every_shirt, screen, set_up_demo, shows_on_air, shows_row,
  type_into_feed, wait,
}

with main

const being_changed = "held: the feed is being changed"

// Opens the feed and empties it, as an editor or a shell's redirect does.
fn begin_save() -> io.File {
  file = io.open_to_write("feed.txt", durable: false)
  file.resize(0)
  file
}

fn save_slowly(first: Str, rest: Str) {
  file = begin_save()
  file.add(first)
  wait(200ms)
  file.add(rest)
}

// The replay has 30 seconds left when the steps of `play` begin.
fn running_replay() -> Text { "replay {Clock.now()} {Clock.now() + 31s}\n" }

test "a slow save that empties the feed costs no caption" {
  set_up_demo()
  play("okafor\rbell\r", () => {
    wait(1s)
    save_slowly("", lineup)
    wait(2700ms)
    expect shows_on_air("Okafor")
    wait(300ms)
    expect shows_on_air("Bell") and shows_row("Okafor aired")
  })
}

test "a slow save puts no caption over a running replay" {
  replay = running_replay()
  set_up_demo(lineup + replay)
  play("okafor\r", () => {
    wait(1s)
    save_slowly(lineup, replay)
    expect shows_on_air("No caption")
    wait(28700ms)
    expect shows_on_air("No caption") and shows_row("held: replay ends in")
    wait(200ms)
    expect shows_on_air("Okafor")
  })
}

test "a slow save doesn't repeat old substitutions" {
  subs = "sub HAW 23 33\nsub HAW 33 23\n"
  set_up_demo(lineup + subs)
  play("bell\rokafor\r", () => {
    wait(1s)
    save_slowly(lineup, subs)
    wait(3s)
    expect shows_on_air("Okafor") and shows_row("Bell aired")
  })
}

test "cancelling a replay counts after half a second" {
  set_up_demo(lineup + running_replay())
  play("okafor\r", () => {
    wait(1s)
    io.save("feed.txt", lineup)
    wait(60ms)
    expect shows_row(being_changed)
    wait(430ms)
    expect shows_row(being_changed) and shows_row("REPLAY") and shows_on_air("No caption")
    wait(70ms)
    expect shows_on_air("Okafor") and shows_row("No replay announced")
  })
}

test "a line that a slow save adds counts as soon as the save ends" {
  set_up_demo()
  play("okafor\rbell\r", () => {
    wait(1s)
    save_slowly("", lineup + "sub HAW 0 5\n")
    expect shows_row("Queue (1)")
    wait(60ms)
    expect shows_row("Bell pulled: went off")
    wait(2700ms)
    expect shows_on_air("Okafor")
    wait(200ms)
    expect shows_row("Okafor aired")
  })
}

test "a line that a slow save mends counts half a second after the save ends" {
  set_up_demo(lineup + "sub HAW 23 33\n")
  play("bell\rsam johnson\r", () => {
    wait(1s)
    save_slowly(lineup, "sub HAW 23 5\n")
    wait(490ms)
    expect shows_row("1. #33 Sam Johnson") and shows_row(being_changed)
    wait(70ms)
    expect shows_row("Johnson pulled: went off")
    wait(2200ms)
    expect shows_on_air("Bell")
    wait(200ms)
    expect shows_row("Bell aired")
  })
}

test "a feed that's left empty clears the court after half a second" {
  set_up_demo()
  play("okafor\rbell\r", () => {
    wait(1s)
    _ = begin_save()
    wait(490ms)
    expect shows_on_air("Okafor") and shows_row("Queue (1)")
    wait(70ms)
    expect shows_row("Okafor cut: went off") and shows_row("Bell pulled: went off")
    expect shows_row("Nobody is on court")
  })
}

test "the wait starts again when a missing feed comes back" {
  set_up_demo()
  play("okafor\rbell\r", () => {
    wait(1s)
    _ = begin_save()
    wait(200ms)
    io.rename("feed.txt", "moved.txt")
    wait(1s)
    expect shows_on_air("Okafor") and shows_row("held: the feed can't be read")
    io.rename("moved.txt", "feed.txt")
    wait(490ms)
    expect shows_on_air("Okafor") and shows_row(being_changed) and not shows_row("Feed lost")
    wait(70ms)
    expect shows_row("Okafor cut: went off")
  })
}

test "a sub without its newline counts after half a second, and only once" {
  set_up_demo()
  play("bell\rokafor\r", () => {
    wait(1s)
    type_into_feed("sub HAW 23 33")
    wait(60ms)
    expect shows_row(being_changed) and shows_row("1 line read, and one that has no newline yet")
    wait(430ms)
    expect shows_row(being_changed)
    wait(70ms)
    expect shows_row("Okafor pulled: went off") and not shows_row("no newline")
    wait(2400ms)
    expect shows_on_air("Bell")
    wait(200ms)
    expect shows_row("Bell aired") and shows_on_air("No caption")

    press("okafor\r")
    wait(100ms)
    type_into_feed(each("\n", "\r\n"))
    for pause in [60ms, 1s] {
      wait(pause)
      expect shows_row("1. #23 Jordan Okafor") and shows_row("held: not on court")
      expect shows_row("Feed: 2 lines read") and not shows_row("Feed line")
    }
  })
}

test "a save that drops the last newline doesn't cancel a replay" {
  feed = lineup + running_replay()
  set_up_demo(feed)
  play("okafor\r", () => {
    wait(1s)
    io.save("feed.txt", feed.trim_end())
    wait(28900ms)
    expect shows_row("1. #23 Jordan Okafor") and shows_row("held: replay ends in")
    wait(200ms)
    expect shows_on_air("Okafor")
  })
}

test "a save that drops the last newline doesn't cancel a lineup" {
  set_up_demo()
  play("okafor\rbell\r", () => {
    wait(1s)
    io.save("feed.txt", lineup.trim_end())
    wait(2900ms)
    expect shows_on_air("Okafor")
    wait(4s)
    expect shows_on_air("Bell") and shows_row("Okafor aired")
    wait(300ms)
    expect shows_row("Bell aired")
  })
}

test "a desk that starts on a feed with no last newline has its court within a second" {
  set_up_demo(lineup.trim_end())
  play("", () => { expect screen().count("on court") == 5 })
}

test "no caption goes up while a line is half written" {
  set_up_demo()
  play("", () => {
    type_into_feed("sub HAW 23 3")
    wait(100ms)
    press("okafor\rsam johnson\r")
    wait(200ms)
    expect shows_on_air("No caption") and shows_row(being_changed)
    type_into_feed("3\n")
    wait(60ms)
    expect shows_row("Okafor pulled: went off") and shows_on_air("Johnson")
  })
}

test "a scorer who stalls in a line is taken at their word, and the rest is a correction" {
  set_up_demo()
  play("", () => {
    type_into_feed("sub HAW 23 3")
    wait(1s)
    expect not shows_row("Okafor")
    press("sam johnson\r")
    wait(100ms)
    expect shows_row("held: not on court")
    type_into_feed("3\n")
    wait(60ms)
    expect shows_row(being_changed)
    wait(430ms)
    expect shows_row(being_changed) and shows_on_air("No caption")
    wait(70ms)
    expect shows_on_air("Johnson")
  })
}

type Line = lineup(Shirt, Shirt) | sub(off: Shirt, on: Shirt) | endless_replay
type Lines = List<Line> where it.size <= 4

fn feed_text(lines: [Line], lacks_newline: Bool) -> Text {
  texts = lines.map(line => match line {
    :lineup(one, other) => "lineup HAW {one.number} {other.number}\n"
    :sub(off, on) => "sub HAW {off.number} {on.number}\n"
    :endless_replay => "replay 2000-01-01T00:00:00Z 3000-01-01T00:00:00Z\n"
  })

  texts.join("").trim_suffix(if lacks_newline { "\n" } else { "" })
}

fn is_on_court(shirt: Shirt, lines: [Line]) -> Bool {
  var is_on = false
  for line in lines {
    match line {
      :lineup(one, other) => is_on = shirt == one or shirt == other
      :sub(off, on) => is_on = shirt == on or (is_on and shirt != off)
      :endless_replay => {}
    }
  }

  is_on
}

// Added lines count one by one, and a correction only by the court that it leaves. A sub of a
// player for themselves pulls a queued caption, but doesn't cut one on air.
fn takes_off(shirt: Shirt, is_on_air: Bool, before: [Line], after: [Line]) -> Bool {
  if after.first_items(before.size) != before {
    return is_on_court(shirt, before) and not is_on_court(shirt, after)
  }

  for at in before.size..after.size {
    if after[at] is :sub(off, on) and off == shirt and not (is_on_air and on == shirt) {
      return true
    }

    if is_on_court(shirt, after[..at]) and not is_on_court(shirt, after[..=at]) { return true }
  }

  false
}

type Way = empty_first | remove_first | overwrite
type PieceSize = Int where 1 <= it <= 40
type Pieces = List<(PauseTicks, PieceSize)> where it.size <= 8

// Lets these ticks pass. No caption may go up unless the feed begins with the lines `known`.
fn run_ticks(edit state: State, count: Int, known: Str) {
  for _ in 0..count {
    aired = state.app.desk.on_air
    wait(tick_interval)
    tick(edit state, "feed.txt")
    if state.app.desk.on_air is not none and state.app.desk.on_air != aired {
      expect Fs.files.get("feed.txt") is some(contents) and contents.starts_with(known)
    }
  }
}

fn save_in_pieces(edit state: State, known: Str, text: [u8], way: Way, pieces: Pieces) {
  if way is :remove_first {
    io.remove("feed.txt")
    run_ticks(edit state, 2, known)
  }

  file = if way is :overwrite { io.open_to_write("feed.txt") } else { begin_save() }
  var written = 0
  for (pause, size) in pieces {
    if written == text.size { break }
    run_ticks(edit state, pause, known)
    piece = text[written..].first_items(size)
    file.write_at(written, piece)
    written += piece.size
  }

  file.write_at(written, text[written..])
  file.resize(text.size)
}

test "any save costs just the captions that its finished text calls for" (
  earlier: Lines,
  kept: u8,
  rest: Lines,
  way: Way,
  pieces: Pieces,
  lacks_newline: (Bool, Bool),
) {
  run_as_written()
  before = [Line.lineup(:okafor, :maric)] + earlier
  after = before[..kept % (before.size + 1)] + rest
  known = feed_text(before, lacks_newline.0)
  Fs.write_file("feed.txt", known)
  var state = broadcast.start(sample_roster(), 1h, "feed.txt")
  if lacks_newline.0 { run_ticks(edit state, 11, known) }
  queue_every_shirt(edit state)
  tick(edit state, "feed.txt")

  save_in_pieces(edit state, known, feed_text(after, lacks_newline.1), way, pieces)
  run_ticks(edit state, 10, known)
  run_ticks(edit state, 1, "")

  desk = state.app.desk
  has_replay = after.has(:endless_replay)
  expect (desk.next_replay() is not none) == has_replay
  for shirt in Shirt.all {
    expect desk.on_court.has(shirt.player()) == is_on_court(shirt, after)
    is_taken_off = takes_off(shirt, desk.on_air?.player == shirt.player(), before, after)
    match desk.history.first_where(entry => entry.player == shirt.player())?.outcome {
      some(:cut_by_replay) => expect has_replay
      some(_) => expect is_taken_off
      none => expect not is_taken_off
    }
  }
}

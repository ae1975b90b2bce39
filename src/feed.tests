import ./samples { at, court, empty_desk, jersey }

pub fn see(edit feed: Feed, edit desk: Desk, contents: [u8], time: Duration = 0s) {
  feed.receive(edit desk, copy contents, at(time).steady)
}

// Shows the feed these contents, and then lets them rest.
pub fn correct(edit feed: Feed, edit desk: Desk, contents: [u8]) {
  see(edit feed, edit desk, contents)
  feed.settle(edit desk, at(500ms).steady)
}

const replay_line = "replay 1970-01-01T00:01:00Z 1970-01-01T00:01:10Z\n"
const game = "lineup HAW 23 3\r\nsub HAW 23 33\n{replay_line}oops\nsub HAW 3 23\n"

test "the feed has the same effect wherever a write is split" {
  var desk = empty_desk(), feed = Feed.new()
  see(edit feed, edit desk, game[..each(0..=game.size)])
  see(edit feed, edit desk, game)
  see(edit feed, edit desk, game)
  expect court(desk) == ["Jordan Okafor", "Sam Johnson"] and desk.replays.size == 1
  expect feed.line_count == 5 and not feed.has_unfinished_line()
  expect feed.bad_line_count == 1
    and feed.last_bad_line == BadLine { number: 4, problem: :unreadable }
}

// Each write leaves the first so many bytes of the game, and may be followed by a stall.
type Writes = List<(u8, Bool)> where it.size <= 6

test "a feed that's left alone says the same with or without its last newline" (writes: Writes) {
  var desk = empty_desk(), feed = Feed.new()
  for (size, is_left_alone) in writes {
    text = game[..size % (game.size + 1)]
    if not is_left_alone {
      see(edit feed, edit desk, text)
      continue
    }

    correct(edit feed, edit desk, text)
    var whole_desk = empty_desk(), whole = Feed.new()
    see(edit whole, edit whole_desk, text.lines().map(line => "{line}\n").join(""))
    expect court(desk) == court(whole_desk) and desk.replays == whole_desk.replays
    expect feed.line_count == whole.line_count and feed.bad_line_count == whole.bad_line_count
    expect feed.last_bad_line == whole.last_bad_line and not feed.is_changing()
  }
}

test "half a line does nothing yet" {
  var desk = empty_desk(), feed = Feed.new()
  see(edit feed, edit desk, "lineup HAW 23\nsub HAW 23 3")
  expect court(desk) == ["Jordan Okafor"] and feed.has_unfinished_line()
}

test "finished lines count at once, even if an unfinished one follows" {
  var desk = empty_desk(), feed = Feed.new()
  see(edit feed, edit desk, "lineup HAW 23\n")
  desk.enqueue(jersey("HAW", "23"))
  see(edit feed, edit desk, "lineup HAW 23\nsub HAW 23 3\nsub HAW 3 33")
  expect court(desk) == ["Luka Marić"] and desk.queue.is_empty() and feed.is_changing()
}

test "a line that has counted may gain its ending, and any other change is a correction" {
  cases: List<(Text, Bool)> = [
    ("", false),
    ("\n", false),
    ("\r\n", false),
    ("\nsub HAW 3 0\n", false),
    ("\r\nsub HAW 3 0", false),
    ("3", true),
    ("3\n", true),
    (" \n", true),
    (" # fouls\n", true),
  ]
  for (gained, is_correction) in cases {
    var desk = empty_desk(), feed = Feed.new()
    correct(edit feed, edit desk, "lineup HAW 23\nsub HAW 23 3")
    desk.enqueue(jersey("HAW", "23"))
    see(edit feed, edit desk, "lineup HAW 23\nsub HAW 23 3{gained}")
    expect feed.is_rewritten() == is_correction
    expect desk.queue == [jersey("HAW", "23")] and feed.last_bad_line is none
  }
}

test "a player who goes off and on between two reads still loses their caption" {
  var desk = empty_desk(), feed = Feed.new()
  see(edit feed, edit desk, "lineup HAW 23\n")
  desk.enqueue(jersey("HAW", "23"))
  see(edit feed, edit desk, "lineup HAW 23\nsub HAW 23 3\nsub HAW 3 23\n")
  expect desk.queue.is_empty()
}

test "correcting the feed disturbs only what was corrected" {
  var desk = empty_desk(), feed = Feed.new()
  see(edit feed, edit desk, game)
  for number in ["23", "33"] { desk.enqueue(jersey("HAW", number)) }
  desk.air_due()

  correct(edit feed, edit desk, game.replace("{replay_line}oops\n", ""))
  expect desk.on_air?.player == jersey("HAW", "23") and desk.queue == [jersey("HAW", "33")]
  expect desk.replays.is_empty() and feed.last_bad_line is none and feed.line_count == 3

  correct(edit feed, edit desk, "lineup HAW 3\n{replay_line}")
  expect desk.on_air is none and desk.queue.is_empty()
  expect court(desk) == ["Luka Marić"] and desk.replays.size == 1
}

test "a correction counts half a second after the last write, even one that changed no byte" {
  var desk = empty_desk(), feed = Feed.new()
  see(edit feed, edit desk, "lineup HAW 23\n")
  see(edit feed, edit desk, each("", "lineup HAW 3\n"), 1s)
  see(edit feed, edit desk, "lineup HAW 3\n", 1400ms)
  feed.settle(edit desk, at(1899ms).steady)
  expect court(desk) == ["Jordan Okafor"] and feed.is_changing()
  feed.settle(edit desk, at(1900ms).steady)
  expect court(desk) == ["Luka Marić"] and not feed.is_changing()
}

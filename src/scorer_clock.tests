// These tests reach the clock through a Feed, as the program does.
import ./feed { Feed, correct, see }
import ./samples { at, empty_desk }

fn replay_ending(end: Duration) -> Text { "replay {at(end - 1s).wall} {at(end).wall}" }

test "the latest added replay is late only if it ended more than 10 seconds ago" {
  cases: List<(Text, Duration?)> = [
    (replay_ending(-10s), none),
    (replay_ending(-10s - 1ms), 10s + 1ms),
    (replay_ending(1h), none),
    ("{replay_ending(-1h)}\n{replay_ending(0s)}", none),
    ("{replay_ending(0s)}\n{replay_ending(-1h)} # dunk\nsub HAW 23 3", 1h),
    ("replay {at(0s).wall} {at(0s).wall}", 20s),
  ]
  for (lines, lateness) in cases {
    var desk = empty_desk(), feed = Feed.new()
    see(edit feed, edit desk, "")
    see(edit feed, edit desk, "{replay_ending(-20s)}\n")
    see(edit feed, edit desk, "{replay_ending(-20s)}\n{lines}\n")
    expect feed.scorer_clock.lateness == lateness
  }
}

test "a replay that was there at the first read isn't late, however its line is finished" {
  var desk = empty_desk(), feed = Feed.new()
  first = each("", "{replay_ending(-2h)}\n") + replay_ending(-1h)
  see(edit feed, edit desk, first)
  if each(true, false) { feed.stop_waiting() }
  correct(edit feed, edit desk, first + each("", "\n", "\r\n", " # dunk\n"))
  expect desk.replays.last()?.end == at(-1h).wall and feed.scorer_clock.lateness is none
}

test "a replay that's finished or repeated after the first read is an added one" {
  var desk = empty_desk(), feed = Feed.new()
  line = replay_ending(-1h)
  (first, then) = each((line[..30], line), (line[..], "{line}\n{line}"))
  see(edit feed, edit desk, first)
  correct(edit feed, edit desk, then + each("", "\n"))
  expect feed.scorer_clock.lateness == 1h
}

test "a late replay isn't timed again when it gains its newline" {
  var desk = empty_desk(), feed = Feed.new()
  see(edit feed, edit desk, "")
  correct(edit feed, edit desk, replay_ending(-1h))
  desk.pass_time(at(1m))
  see(edit feed, edit desk, replay_ending(-1h) + "\n")
  expect feed.scorer_clock.lateness == 1h
}

test "a replay in a correction neither raises nor clears the warning" {
  var desk = empty_desk(), feed = Feed.new()
  see(edit feed, edit desk, "lineup HAW 23\n")
  correct(edit feed, edit desk, "{replay_ending(-2h)}\n")
  expect feed.scorer_clock.lateness is none
  see(edit feed, edit desk, "{replay_ending(-2h)}\n{replay_ending(-1h)}\n")
  correct(edit feed, edit desk, replay_ending(1m) + each("", "\n"))
  expect feed.scorer_clock.lateness == 1h and desk.replays.size == 1
}

// Runs large inputs through the built program, PROGRAM, on a terminal of its own: a paste of ten
// pages, and then a league's roster with a season's feed.
import exec
import io
import net
import settings
import tasks
import extra/tui

// Plays the program's output on `screen`, which is a terminal emulator, until that shows `text`.
fn wait_for(terminal: net.Conn, edit screen: tui.Pane, text: Str) {
  // A countdown keeps the output coming, so a limit on each read isn't enough.
  deadline = Clock.monotonic() + 30s
  while not screen.frame(0).text().contains(text) {
    if Clock.monotonic() > deadline { panic("it never showed {text}: {screen.frame(0).text()}") }
    output = tasks.limit_waits(10s, () => terminal.next()) catch _ { none }
    _ = screen.push(output else panic("it didn't show {text}, but {screen.frame(0).text()}"))
  }
}

// Returns a roster with a whole league after its first player.
fn large_roster() -> Text {
  var roster = "team,number,name\nHAW,23,Jordan Okafor\n"
  for index in 0..2000 { roster.add("T{index / 20},{index % 20},Player {index}\n") }
  roster
}

// Returns a season's feed of 100,001 lines, a fifth of which are replays.
fn large_feed() -> Text {
  var feed = "lineup T0 0\n"
  for index in 0..20_000 {
    start = Moment.epoch() + index * 1m
    feed.add("sub T0 0 1\nsub T0 1 0\n".repeat(2))
    feed.add("replay {start} {start + 10s}\n")
  }

  feed
}

// Runs the program on this roster and feed.txt, takes the steps, and quits it.
fn with_desk<E>(roster: Str, steps: fn(net.Conn, edit tui.Pane) fails E) {
  program = settings.program("PROGRAM") else panic("PROGRAM isn't set")
  options = exec.Start {
    input: :terminal,
    output: :terminal,
    rows: 24,
    columns: 80,
    input_permit: exec.any_input(),
  }

  io.save("roster.csv", roster)
  :started(child) =
    exec.start("{program} roster.csv feed.txt", options) else panic("it didn't start")
  terminal = Exec.stream(child, :input) else panic("it has no terminal")
  var screen = tui.Pane.new(80, 24, 0)
  steps(terminal, edit screen)
  terminal.add("\x11".bytes)

  // Read to the end, since it can't end while the terminal's buffer is full.
  while tasks.limit_waits(10s, () => terminal.next()) is not none {}
  if not exec.wait_for_end(child) is :exited(0) { panic("it didn't end cleanly") }
}

fn play_season(terminal: net.Conn, edit screen: tui.Pane) {
  // The feed is missing at first, then appears, and then grows.
  wait_for(terminal, edit screen, "Feed lost")
  io.save("feed.txt", large_feed())
  wait_for(terminal, edit screen, "lines read")
  terminal.add("oka\r".bytes)
  wait_for(terminal, edit screen, "held: not on court")
  io.append_lines("feed.txt", "replay {Clock.now()} {Clock.now() + 1h}\nlineup HAW 23\n")
  wait_for(terminal, edit screen, "held: replay ends in")

  // Ctrl-N puts a new caption ahead of his, and then moves his back to the front.
  terminal.add("t99 19\x0e".bytes)
  wait_for(terminal, edit screen, "2. #23 Jordan Okafor")
  terminal.add("oka\x0e".bytes)
  wait_for(terminal, edit screen, "2. #19 Player 1999")

  // A corrected feed, which lacks that replay, takes its place.
  io.save("feed.txt", large_feed() + "lineup HAW 23\n")
  wait_for(terminal, edit screen, "aired")

  // The last line has a comment and no newline, and its replay is long over.
  old_replay = "replay {Clock.now() - 2h} {Clock.now() - 1h} # dunk"
  io.save("feed.txt", large_feed() + "lineup HAW 23\n" + old_replay)
  wait_for(terminal, edit screen, "Check the scorer's clock.")
}

// Ten pages are pasted by mistake, as keys, and then cleared with Ctrl-U.
fn paste_pages(terminal: net.Conn, edit screen: tui.Pane) {
  wait_for(terminal, edit screen, "Feed lost")
  keys = "the quick brown fox ".repeat(1500) + "\x15oka\r"
  _ = tasks.all(
    () => wait_for(terminal, edit screen, "held: the feed can't be read"),
    () => terminal.add(keys.bytes),
  )
}

fn main() {
  with_desk("team,number,name\nHAW,23,Jordan Okafor\n", paste_pages)
  with_desk(large_roster(), play_season)
}

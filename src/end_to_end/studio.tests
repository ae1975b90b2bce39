// Sets up the desk, runs its real main, and reads back what it shows and writes. Time is simulated,
// so waiting takes no time.
import csv
import io
import sim
import tasks
import time
import unix
import extra/term_ui as ui
import extra/tui
import ../broadcast { State }
import ../main { Cable, OverCable }
import ../samples { Shirt, ctrl_c, ctrl_q, demo_roster, header_line, lineup }

with main

pub const out_path: Path = "gfx/caption.txt"
pub const log_path: Path = "logs/asrun.csv"

pub const clock_warning = "after its end. Check the scorer's clock."
pub const no_output = "held: the output can't be written"
pub const still_on_air = "#23 Jordan Okafor may still be on air"

// Gives the desk the demo roster and this feed.
pub fn set_up_demo(feed: Str = lineup) {
  run_as_written()
  sim.set_max_delay(0ms)  // The steps allow one tick, and nothing for a slow disk.
  Fs.write_file("roster.csv", demo_roster)
  Fs.write_file("feed.txt", feed)
}

// Gives it an output and a log as well.
pub fn set_up_studio() {
  set_up_demo()
  io.make_folders("gfx")
  io.make_folders("logs")
  Env.arguments.append(["--out", "gfx/caption.txt", "--log", "logs/asrun.csv"])
}

// Starts the desk, and a second later types these keys and takes the steps, which have to end it.
// If they leave the terminal frozen, it then recovers. Returns the desk's exit status.
pub fn run_desk(keys: Str, steps: fn() fails io.Error | csv.ParseError) -> u8 {
  (_, status) = tasks.all(
    () => {
      wait(1s)
      press(keys)
      steps()
      Cable.thaw()
    },
    () => with Stdout = OverCable {} { main.main() },
  )

  status
}

// Runs the desk for steps that don't care how it ends.
pub fn play(keys: Str, steps: fn() fails io.Error | csv.ParseError) {
  _ = run_desk(keys, () => {
    steps()
    press(ctrl_c)
  })
}

// A pause that's shorter than the half second for which the desk waits on the feed.
pub type PauseTicks = Int where 0 <= it <= 9

pub fn wait(time: Duration) { _ = tasks.sleep(time) }

pub fn press(keys: Str, after: Duration = 0s) { Stdin.after(after, keys) }

// Queues them by the keys, for a test that runs the ticks itself.
pub fn queue_every_shirt(edit state: State) {
  var session = ui.Session.new((80, 24))
  for shirt in Shirt.all { session.send_keys("haw {shirt.number}\r") }
  _ = session.render((edit provider) => with ui.View = edit provider {
    broadcast.handle_event(edit state, "feed.txt")
  })

  expect state.app.desk.queue == Shirt.all.map(shirt => shirt.player())
}

// Each way to end a desk is either a key or a signal.
pub table Ending | key: Str | signal: unix.SignalKind? {
  ctrl_c         | ctrl_c   | none
  ctrl_q         | ctrl_q   | none
  close_terminal | ""       | :hup
  terminate      | ""       | :term
  kill           | ""       | :kill
}

// These leave the desk time to finish its output and its log.
pub type OrderlyEnding = Ending where it is not :kill

pub fn end_desk(ending: OrderlyEnding) {
  if ending.signal is some(kind) { Signals.after(0s, kind) } else { press(ending.key) }
}

pub fn add_to_feed(line: Str) { io.append_lines("feed.txt", "{line}\n") }

// This adds no newline, and doesn't wait for the disk.
pub fn type_into_feed(text: Str) { io.open_to_write("feed.txt", durable: false).add(text) }

pub fn replay_that_ended(ago: Duration) -> Text {
  "replay {Clock.now() - ago - 8s} {Clock.now() - ago}"
}

pub fn screen() -> Text {
  var pane = tui.Pane.new(Terminal.columns, Terminal.rows, 0)
  _ = pane.push(Stdout.out)
  pane.frame(0).text()
}

pub fn shows_on_air(text: Str) -> Bool { screen().lines()[1].contains(text) }

// Returns true if a row has these words, however they're spaced.
pub fn shows_row(text: Str) -> Bool {
  screen().lines().any(line => line.words().list().join(" ").contains(text))
}

// Returns the names in the Queue panel, from its top.
pub fn queued() -> List<Text> {
  rows = screen().lines().filter_map(line => line.cut_text("││").1)
  rows.filter(row => row.contains(". #")).map(row => row.words().list()[2..4].join(" "))
}

pub fn on_stderr() -> Text { Stderr.bytes.utf8_lossy() }

pub fn in_output() -> Text { io.read_text(out_path) }

// Returns the log's rows as in "Theo Bell aired after 4s". A caption's time up may be two ticks
// over.
pub fn logged() -> List<Text> {
  text = io.read_text(log_path)
  expect text.starts_with(header_line)
  csv.rows(text, ',')[1..].map(cells => "{cells[4]} {cells[5]}{time_up(cells[0], cells[1])}")
}

fn time_up(start: Str, end: Str) -> Text {
  if end.is_empty() { return " with no end" }
  if start.is_empty() { return "" }
  length = moment(end) - moment(start)
  nearest = (length + 500ms).seconds()
  " after {if -50ms <= length - nearest * 1s <= 100ms { nearest * 1s } else { length }}"
}

// The row after the header is row 1.
pub fn start_of_row(row: Size) -> Moment { moment(csv.rows(io.read_text(log_path), ',')[row][0]) }

pub fn moment(cell: Str) -> Moment { time.parse(cell) else panic("{cell} isn't a time") }

// These tests run the real main on a fake terminal. Time is simulated, so waiting takes no time.
import sockets { FakeSignals }
import system { FakeDisk, FakeEnv, FakeLog, FakeStdin, FakeStdout }
import tasks
import unix { FakeTerminal }
import extra/tui
import ./samples { roster_csv }

fn disk_with_game() -> FakeDisk {
  var disk = FakeDisk.new()
  disk.write_file("roster.csv", roster_csv)
  disk.write_file("feed.txt", "lineup HAW 23 3\n")
  disk
}

with Env = FakeEnv { vars: Map(), arguments: ["roster.csv", "feed.txt"] },
  Fs, Disk, FileInfo, FileControl = disk_with_game(),
  Log = FakeLog.new(),
  Signals = FakeSignals.new(),
  Stdin = FakeStdin { input: [], stays_open: true },
  Stdout, Console = FakeStdout.new(),
  Terminal = FakeTerminal.new()

test "Ctrl-Q quits, and the terminal is put back" {
  // If the key were lost, the program would rightly keep running.
  run_as_written()
  Stdin.after(1s, "\x11")
  expect main() == 0 and Terminal.mode is :normal
  expect Stdout.out.contains("Find a player")
}

test "Ctrl-C isn't a success" {
  run_as_written()
  Stdin.after(1s, "\x03")
  expect main() == 130
}

test "the terminal is put back after SIGTERM" {
  run_as_written()  // If the signal were lost, the program would rightly keep running.
  Signals.after(1s, :term)
  _ = main()
  expect Terminal.mode is :normal and Signals.exit_signal == :term
}

test "it says so if there's no terminal" {
  Terminal.attached = false
  expect main() == 1 and Log.lines.any(line => line.contains("can't use the terminal"))
}

test "a mistake in the roster is reported with its line" {
  run_as_written()
  Fs.write_file("roster.csv", "team,number,name\nHAW,x,Ann\n")
  expect main() == 1
  expect Log.lines == ["cuedesk: can't read the roster: line 2: a jersey number has only digits"]
}

fn screen() -> Text {
  var pane = tui.Pane.new(80, 24, 0)
  _ = pane.push(Stdout.out)
  pane.frame(0).text()
}

fn shows_on_air(text: Str) -> Bool { screen().lines()[1].contains(text) }

fn wait(time: Duration) { _ = tasks.sleep(time) }

fn add_to_feed(line: Str) { io.append_lines("feed.txt", "{line}\n") }

// Runs main beside the steps of a test, which begin once the screen is up.
fn play(steps: concurrent fn() fails io.Error) {
  _ = tasks.all(
    () => main(),
    () => {
      wait(1s)
      steps()
      Stdin.after(0s, "\x03")
    },
  )
}

test "the operator, the scorer and the replays act together" {
  run_as_written()  // The steps look at the screen at exact times.
  play(() => {
    add_to_feed("replay {Clock.now() + 6s} {Clock.now() + 9s}")
    Stdin.after(0s, "oka\rmaric\r33\r")
    wait(3900ms)
    expect shows_on_air("Okafor") and screen().contains("Queue (2)")
    wait(300ms)
    expect shows_on_air("No caption") and screen().contains("held: won't fit")

    add_to_feed("sub HAW 3 33")
    wait(4700ms)
    expect shows_on_air("No caption")
      and screen().contains("REPLAY")
      and screen().contains("Queue (1)")
    wait(200ms)
    expect shows_on_air("Johnson")
    add_to_feed("sub HAW 33 0")
    wait(100ms)
    expect shows_on_air("No caption")
  })
}

test "nothing new goes on air while the feed is lost" {
  run_as_written()
  play(() => {
    Stdin.after(0s, "oka\rmaric\r")
    wait(1s)
    io.rename("feed.txt", "moved.txt")
    wait(1s)
    expect shows_on_air("Okafor") and screen().contains("Feed lost")
    wait(5s)
    expect shows_on_air("No caption") and screen().contains("held: the feed can't be read")
    io.rename("moved.txt", "feed.txt")
    wait(100ms)
    expect shows_on_air("Marić") and not screen().contains("Feed lost")
  })
}

test "mistakes in the feed are shown" {
  run_as_written()
  play(() => {
    add_to_feed("oops\nsub HAW 3 99")
    wait(100ms)
    expect screen().contains("Feed line 3 (and 1 earlier): the roster has no #99 for HAW")
  })
}

test "--hold sets how long a caption stays" {
  run_as_written()
  Env.arguments.append(["--hold", "10s"])
  play(() => {
    Stdin.after(0s, "oka\r")
    wait(9900ms)
    expect shows_on_air("Okafor")
    wait(300ms)
    expect shows_on_air("No caption")
  })
}

test "a hold of no time is refused" {
  Env.arguments.append(["--hold", "0s"])
  expect main() == 2
}

test "Ctrl-Z doesn't suspend the desk" {
  run_as_written()
  play(() => {
    Stdin.after(0s, "\x1a")
    wait(1s)
  })

  // It leaves the full screen only at the end.
  expect Stdout.out.utf8_lossy().count("\x1b[?1049l") == 1
}

// The tests from here on save over the feed. They use the demo roster, in which Bell is 0, Okafor
// is 23 and Johnson is 33.
const demo_roster: [u8] = embed "../demo/roster.csv"
const lineup = "lineup HAW 0 3 11 23 34\n"

// Starts the desk on this feed, and types these keys just before the steps.
fn play_demo(feed: Str, keys: Str, steps: concurrent fn() fails io.Error) {
  Fs.write_file("roster.csv", demo_roster)
  Fs.write_file("feed.txt", feed)
  play(() => {
    Stdin.after(0s, keys)
    steps()
  })
}

// Opens the feed and empties it, as an editor or a shell's redirect does.
fn begin_save() -> io.File {
  file = io.open_to_write("feed.txt", durable: false)
  file.resize(0)
  file
}

fn save_slowly(first: Str, rest: Str) {
  file = begin_save()
  file.add(first)
  wait(200ms)
  file.add(rest)
}

// The replay has 30 seconds left when the steps of `play` begin.
fn running_replay() -> Text { "replay {Clock.now()} {Clock.now() + 31s}\n" }

// Returns true if a row has these words, however they're spaced.
fn shows_row(text: Str) -> Bool {
  screen().lines().any(line => line.words().list().join(" ").contains(text))
}

test "a slow save that empties the feed costs no caption" {
  run_as_written()
  play_demo(lineup, "okafor\rbell\r", () => {
    wait(1s)
    save_slowly("", lineup)
    wait(2700ms)
    expect shows_on_air("Okafor")
    wait(300ms)
    expect shows_on_air("Bell") and shows_row("Okafor aired")
  })
}

test "a slow save puts no caption over a running replay" {
  run_as_written()
  replay = running_replay()
  play_demo(lineup + replay, "okafor\r", () => {
    wait(1s)
    save_slowly(lineup, replay)
    expect shows_on_air("No caption")
    wait(28700ms)
    expect shows_on_air("No caption") and shows_row("held: replay ends in")
    wait(200ms)
    expect shows_on_air("Okafor")
  })
}

test "a slow save doesn't repeat old substitutions" {
  run_as_written()
  subs = "sub HAW 23 33\nsub HAW 33 23\n"
  play_demo(lineup + subs, "bell\rokafor\r", () => {
    wait(1s)
    save_slowly(lineup, subs)
    wait(3s)
    expect shows_on_air("Okafor") and shows_row("Bell aired")
  })
}

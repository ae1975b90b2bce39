// These tests run the real main on a fake terminal. Time is simulated, so waiting takes no time.
import sockets { FakeSignals }
import system { FakeDisk, FakeEnv, FakeLog, FakeStdin, FakeStdout }
import tasks
import unix { FakeTerminal }
import extra/tui
import ./samples { roster_csv }

fn disk_with_game() -> FakeDisk {
  var disk = FakeDisk.new()
  disk.write_file("roster.csv", roster_csv)
  disk.write_file("feed.txt", "lineup HAW 23 3\n")
  disk
}

with Env = FakeEnv { vars: Map(), arguments: ["roster.csv", "feed.txt"] },
  Fs, Disk, FileInfo, FileControl = disk_with_game(),
  Log = FakeLog.new(),
  Signals = FakeSignals.new(),
  Stdin = FakeStdin { input: [], stays_open: true },
  Stdout, Console = FakeStdout.new(),
  Terminal = FakeTerminal.new()

test "Ctrl-Q quits, and the terminal is put back" {
  // If the key were lost, the program would rightly keep running.
  run_as_written()
  Stdin.after(1s, "\x11")
  expect main() == 0 and Terminal.mode is :normal
  expect Stdout.out.contains("Find a player")
}

test "Ctrl-C isn't a success" {
  run_as_written()
  Stdin.after(1s, "\x03")
  expect main() == 130
}

test "the terminal is put back after SIGTERM" {
  run_as_written()  // If the signal were lost, the program would rightly keep running.
  Signals.after(1s, :term)
  _ = main()
  expect Terminal.mode is :normal and Signals.exit_signal == :term
}

test "it says so if there's no terminal" {
  Terminal.attached = false
  expect main() == 1 and Log.lines.any(line => line.contains("can't use the terminal"))
}

test "a mistake in the roster is reported with its line" {
  run_as_written()
  Fs.write_file("roster.csv", "team,number,name\nHAW,x,Ann\n")
  expect main() == 1
  expect Log.lines == ["cuedesk: can't read the roster: line 2: a jersey number has only digits"]
}

fn screen() -> Text {
  var pane = tui.Pane.new(80, 24, 0)
  _ = pane.push(Stdout.out)
  pane.frame(0).text()
}

fn shows_on_air(text: Str) -> Bool { screen().lines()[1].contains(text) }

fn wait(time: Duration) { _ = tasks.sleep(time) }

fn add_to_feed(line: Str) { io.append_lines("feed.txt", "{line}\n") }

// Runs main beside the steps of a test, which begin once the screen is up.
fn play(steps: concurrent fn() fails io.Error) {
  _ = tasks.all(
    () => main(),
    () => {
      wait(1s)
      steps()
      Stdin.after(0s, "\x03")
    },
  )
}

test "the operator, the scorer and the replays act together" {
  run_as_written()  // The steps look at the screen at exact times.
  play(() => {
    add_to_feed("replay {Clock.now() + 6s} {Clock.now() + 9s}")
    Stdin.after(0s, "oka\rmaric\r33\r")
    wait(3900ms)
    expect shows_on_air("Okafor") and screen().contains("Queue (2)")
    wait(300ms)
    expect shows_on_air("No caption") and screen().contains("held: won't fit")

    add_to_feed("sub HAW 3 33")
    wait(4700ms)
    expect shows_on_air("No caption")
      and screen().contains("REPLAY")
      and screen().contains("Queue (1)")
    wait(200ms)
    expect shows_on_air("Johnson")
    add_to_feed("sub HAW 33 0")
    wait(100ms)
    expect shows_on_air("No caption")
  })
}

test "nothing new goes on air while the feed is lost" {
  run_as_written()
  play(() => {
    Stdin.after(0s, "oka\rmaric\r")
    wait(1s)
    io.rename("feed.txt", "moved.txt")
    wait(1s)
    expect shows_on_air("Okafor") and screen().contains("Feed lost")
    wait(5s)
    expect shows_on_air("No caption") and screen().contains("held: the feed can't be read")
    io.rename("moved.txt", "feed.txt")
    wait(100ms)
    expect shows_on_air("Marić") and not screen().contains("Feed lost")
  })
}

test "mistakes in the feed are shown" {
  run_as_written()
  play(() => {
    add_to_feed("oops\nsub HAW 3 99")
    wait(100ms)
    expect screen().contains("Feed line 3 (and 1 earlier): the roster has no #99 for HAW")
  })
}

test "--hold sets how long a caption stays" {
  run_as_written()
  Env.arguments.append(["--hold", "10s"])
  play(() => {
    Stdin.after(0s, "oka\r")
    wait(9900ms)
    expect shows_on_air("Okafor")
    wait(300ms)
    expect shows_on_air("No caption")
  })
}

test "a hold of no time is refused" {
  Env.arguments.append(["--hold", "0s"])
  expect main() == 2
}

test "Ctrl-Z doesn't suspend the desk" {
  run_as_written()
  play(() => {
    Stdin.after(0s, "\x1a")
    wait(1s)
  })

  // It leaves the full screen only at the end.
  expect Stdout.out.utf8_lossy().count("\x1b[?1049l") == 1
}

// The fake machine on which main runs, in the tests that say `with main`.
import sockets { FakeSignals }
import system { FakeDisk, FakeEnv, FakeLog, FakeStdin, FakeStdout }
import tasks
import unix { FakeStderr, FakeTerminal }
import ./samples { roster_csv }

fn disk_with_game() -> FakeDisk {
  var disk = FakeDisk.new()
  disk.write_file("roster.csv", roster_csv)
  disk.write_file("feed.txt", "lineup HAW 23 3\n")
  disk
}

// Unless a test sets up more, the desk has the sample roster, and no output or log.
with Env = FakeEnv { vars: Map(), arguments: ["roster.csv", "feed.txt"] },
  Fs, Disk, FileInfo, FileControl = disk_with_game(),
  Cable = Wire {},
  Log = FakeLog.new(),
  Signals = FakeSignals.new(),
  Stderr = FakeStderr {},
  Stdin = FakeStdin { input: [], stays_open: true },
  Stdout, Console = FakeStdout.new(),
  Terminal = FakeTerminal.new()

// The line to the terminal. While it's frozen, the terminal takes no output but still sends keys.
pub type Wire { is_frozen: Bool = false, at_stall: (Text, Text)? = none }

pub shared port Cable = Wire { freeze, thaw, is_stopped, note_stall, take_stall }

const thawed = tasks.Notify.new()

pub fn Wire.freeze(edit self) { @is_frozen = true }

pub fn Wire.thaw(edit self) {
  @is_frozen = false
  thawed.wake_all()
}

pub fn Wire.is_stopped(self) -> Bool { @is_frozen }

pub fn Wire.note_stall(edit self, take files: (Text, Text)) {
  if @at_stall is none { @at_stall = files }
}

// Returns the output and the log as they were when a write first had to block.
pub fn Wire.take_stall(edit self) -> (Text, Text)? { @at_stall.take() }

fn on_disk(name: Str) -> Text { Fs.files.get(name)?.utf8_lossy() else "" }

pub data OverCable {}

pub OverCable is Stdout {
  forward flush

  // On a real terminal this would stop every task, which a fake can't do.
  fn write(self, data: [u8]) {
    if Cable.is_stopped() {
      Cable.note_stall((on_disk("gfx/caption.txt"), on_disk("logs/asrun.csv")))
    }

    Stdout.write(data)
  }

  fn write_unbuffered(self, data: [u8], more_ms: Int) -> Stdout.write_unbuffered {
    if not thawed.wait_until(test: () => not Cable.is_stopped()) { return :canceled }
    Stdout.write_unbuffered(data, more_ms)
  }
}

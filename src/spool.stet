// Keeps what's written to the terminal until a task of its own has sent it, so that a frozen
// terminal, as over a dead network link, holds up nothing but the desk's exit.
import screen_io { ScreenIo }
import tasks

// Once this much is waiting, frames are dropped, and the whole screen is drawn again afterward.
const max_waiting_bytes = 4096

const changed = tasks.Notify.new()

pub type Unsent { text: Text = "", has_dropped_frames: Bool = false, is_open: Bool = true }

pub fn Unsent.new() -> Unsent { Unsent {} }

pub shared port Spool = Unsent {
  add,
  add_frame,
  waiting,
  note_sent,
  take_repaint,
  close,
  is_in_use,
}

pub fn Unsent.add(edit self, text: Str) {
  @text.add(text)
  changed.wake_all()
}

// A frame has only what changed since the last one, so those after a dropped one are no use.
pub fn Unsent.add_frame(edit self, frame: Str) {
  if @text.size >= max_waiting_bytes { @has_dropped_frames = true }
  if not @has_dropped_frames { @add(frame) }
}

pub fn Unsent.waiting(self) -> Text? {
  if @text.is_empty() { none } else { @text }
}

pub fn Unsent.note_sent(edit self, sent: Str) {
  @text = @text.trim_prefix(sent)
  changed.wake_all()
}

// Returns true, just once, when the terminal has caught up after frames were dropped.
pub fn Unsent.take_repaint(edit self) -> Bool {
  @text.is_empty() and replace(edit @has_dropped_frames, false)
}

pub fn Unsent.close(edit self) -> Text {
  @is_open = false
  replace(edit @text, "")
}

pub fn Unsent.is_in_use(self) -> Bool { @is_open }

// A plain write blocks every task. One is made on entering the screen, on being resumed, and as the
// interface ends.
pub data SpooledWrites {}

pub SpooledWrites is Stdout {
  forward write_unbuffered, flush

  fn write(self, data: [u8]) {
    if Spool.is_in_use() { Spool.add(data.utf8_lossy()) } else { Stdout.write(data) }
  }
}

// The interface takes no key until its frame has been drawn.
pub data SpooledFrames {}

pub SpooledFrames is ScreenIo {
  forward size, palette, is_full_screen, hold, release, write, read, suspend

  fn draw(self, text: Str) -> ScreenIo.draw {
    Spool.add_frame(text)
    :done
  }

  // The interface draws the whole screen after a resize.
  fn wait_for_resize(self) -> ScreenIo.wait_for_resize {
    (resize, needs_repaint) = tasks.race(
      () => ScreenIo.wait_for_resize(),
      () => changed.wait_until(test: () => Spool.take_repaint()),
    )

    if needs_repaint { :resized } else { resize }
  }
}

fn send_until_canceled() {
  while changed.wait_for_item(() => Spool.waiting()) is :ok(text) {
    if ScreenIo.draw(text) is not :done { return }
    Spool.note_sent(text)
  }
}

// Runs `work` while another task sends what's spooled. From then on, writes wait for the terminal.
pub fn with_sender<R: Plain>(work: fn() -> R) -> R {
  result = tasks.cancel_when(work, () => send_until_canceled())
  ScreenIo.write(Spool.close())
  result
}

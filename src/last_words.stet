// As the interface ends, it makes writes that block every task until the terminal takes them. A
// frozen terminal, as over a dead network link, would then keep a caption on air after a signal.
import screen_io { ScreenIo }

pub type Held { text: Text = "" }

pub shared port LastWords = Held { add, text_so_far }

default LastWords = Held {}

pub fn Held.add(edit self, text: Str) { @text.add(text) }

pub fn Held.text_so_far(self) -> Text { @text }

pub data Postponer {}

pub Postponer is ScreenIo {
  forward size, palette, is_full_screen, hold, release, draw, read, wait_for_resize, suspend

  fn write(self, text: Str) { LastWords.add(text) }
}

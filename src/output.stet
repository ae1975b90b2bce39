// The file that the graphics system watches and shows.
import io
import ./output_lock
import ./roster { Player, PlayerId, Roster }

const line_breaks = ["\r\n", "\n", "\r", "\u{b}", "\u{c}", "\u{85}", "\u{2028}", "\u{2029}"]

// This is the one record of what the file holds, and of whether its last write failed. With no
// path, every write succeeds at once.
pub type Output {
  path: Path?,
  // What the last successful write left in the file.
  pub readonly caption: PlayerId? = none,
  // Why the file couldn't be given what's due.
  pub readonly error: Text? = none,
}

// The file has to be empty already.
pub fn Output.new(path: Path?) -> Output { Output { path } }

pub fn Output.has_failed(self) -> Bool { @error is not none }

// Returns the caption that should have come out of the file, but hasn't.
pub fn Output.stuck(self) -> PlayerId? {
  claim if @error is none { result is none } else { result == @caption }

  if @has_failed() { @caption } else { none }
}

// Makes the file hold just this caption, unless it does already.
pub fn Output.show(edit self, due: PlayerId?, players: Roster) {
  require if due is some(player) { players.has(player) }
  claim if @error is none { @caption == due } else { @caption is none or @caption == old @caption }

  // A caption counts as in the file only once its line has been saved there, or as out of it once
  // the file has been saved empty.
  claim if @caption != old @caption or (@error is none and old @error is not none) {
    last save(path, text) returned _
      and (path is none) == (@path is none)
      and if @caption is some(player) {
        text == line_for(players.player(player))
      } else {
        text == ""
      }
  }

  // It writes just when the caption has to change or the last write failed, and has an error just
  // when this one does.
  claim (save called) == (old @error is not none or old @caption != due)
  claim (@error is not none) == (save failed _)

  if not @has_failed() and @caption == due { return @keep_locked() }

  player = due else return @clear()
  save(@path, line_for(players.player(player))) catch e {
    @clear()  // A full disk may still let the last caption be taken out.
    @error = "{e}"
    return
  }

  (@caption, @error) = (player, none)
}

// Replaces a lock whose file has been deleted. If it can't, the next write says why.
fn Output.keep_locked(self) {
  file = @path else return
  output_lock.renew(file) catch _ {}
}

// Empties the file, whatever it holds.
pub fn Output.clear(edit self) {
  claim (@error is none) == (any save(_, text) returned _ { text == "" })
  claim @caption == if @error is none { none } else { old @caption }

  save(@path, "") catch e {
    @error = "{e}"
    return
  }

  (@caption, @error) = (none, none)
}

fn line_for(player: Player) -> Text {
  var line = player.caption()
  for line_break in line_breaks { line = line.replace(line_break, " ") }
  line + "\n"
}

// The file is replaced in one step. A sync would hold up the tick, and the next start empties the
// file anyway. A signal mustn't interrupt this, or the desk couldn't tell what the file holds.
pub fn save(path: Path?, text: Str) {
  claim if succeeds and path is not none {
    any io.save(_, saved, _) returned _ { saved == text }
  }

  // A desk never writes an output without its lock.
  claim before io.save(saved_path, _, _) { last output_lock.renew(out_path: saved_path) returned _ }

  file = path else return
  as_cleanup(() => {
    output_lock.renew(file)
    io.save(file, text, durable: false)
  })
}

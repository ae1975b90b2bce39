// cuedesk ROSTER FEED
//
// Runs the cue desk on the terminal until the operator quits.

// A panic would undo the tick that it's in, and so could leave a caption on air.
must only panic explicitly

import cli
import io
import screen_io { ScreenIo }
import terminal
import extra/term_ui as ui
import ./broadcast { State }
import ./desk
import ./roster { Roster }

// Queues player captions for a live basketball broadcast.
data Options {
  roster: cli.File,      // a CSV file with the columns team, number and name
  feed: cli.File,        // the file to which the scorer adds lineups, substitutions and replays
  hold: desk.Hold = 4s,  // how long each caption stays on air
}

Options is cli.Cli { roster as "ROSTER", feed as "FEED" }

// How long the program has to finish after a signal such as SIGTERM.
const time_to_stop = 5s

// With `uses_alt`, Esc and the first letter of the next search would be read as one key.
const screen_options = ui.Options { uses_mouse: false, uses_alt: false }

// Takes over the terminal, runs the view until it ends, and then puts the terminal back.
fn run_on_screen(edit state: State, feed_path: Path) -> ui.Ending {
  (ending, received) = terminal.full_screen(time_to_stop, screen => with ScreenIo = screen.io() {
    ui.run(edit state, screen_options, (edit draft, edit provider) => with ui.View = edit provider {
      broadcast.handle_event(edit draft, feed_path)
    })
  })

  // If a signal stopped the program, it exits by that signal once main has returned.
  if received is some(signal) { Signals.exit_with_signal(signal) }
  ending
}

fn main() -> u8 {
  options = cli.read<Options>("cuedesk") catch e { return cli.report(e) }
  players = Roster.parse(io.read_text(options.roster.path())) catch e {
    return io.report(1, "cuedesk: can't read the roster: {e}")
  }

  var state = broadcast.start(players, options.hold, options.feed.path())
  ending = run_on_screen(edit state, options.feed.path()) catch e {
    return io.report(1, "cuedesk: can't use the terminal: {e}")
  }

  match ending {
    :quit => 0
    :interrupted => 130  // as a shell reports Ctrl-C
  }
}

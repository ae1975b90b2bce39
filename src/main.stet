// cuedesk ROSTER
//
// Runs the cue desk on the terminal until the operator quits.
import cli
import io
import screen_io { ScreenIo }
import terminal
import extra/term_ui as ui
import ./app { App }
import ./desk { Desk, Now }
import ./roster { Roster }
import ./view

// Queues player captions for a live basketball broadcast.
data Options {
  roster: cli.File,      // a CSV file with the columns team, number and name
  hold: desk.Hold = 4s,  // how long each caption stays on air
}

Options is cli.Cli { roster as "ROSTER" }

// How long the program has to finish after a signal such as SIGTERM.
const time_to_stop = 5s

// With `uses_alt`, Esc and the first letter of the next search would be read as one key.
const screen_options = ui.Options { uses_mouse: false, uses_alt: false }

fn now() -> Now { Now { wall: Clock.now(), steady: Clock.monotonic() } }

// Takes over the terminal, runs the view until it ends, and then puts the terminal back.
fn run_on_screen(edit app: App) -> ui.Ending {
  (ending, received) = terminal.full_screen(time_to_stop, screen => with ScreenIo = screen.io() {
    ui.run(edit app, screen_options, (edit draft, edit provider) => with ui.View = edit provider {
      view.show(edit draft)
    })
  })

  // If a signal stopped the program, it exits by that signal once main has returned.
  if received is some(signal) { Signals.exit_with_signal(signal) }
  ending
}

fn main() -> u8 {
  options = cli.read<Options>("cuedesk") catch e { return cli.report(e) }
  players = Roster.parse(io.read_text(options.roster.path())) catch e {
    return io.report(1, "cuedesk: can't read the roster: {e}")
  }

  var app = App.new(Desk.new(players, options.hold, now()))
  ending = run_on_screen(edit app) catch e {
    return io.report(1, "cuedesk: can't use the terminal: {e}")
  }

  match ending {
    :quit => 0
    :interrupted => 130  // as a shell reports Ctrl-C
  }
}

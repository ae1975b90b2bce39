// cuedesk ROSTER
//
// Runs the cue desk on the terminal until the operator quits.
import cli
import io
import screen_io { ScreenIo }
import terminal
import extra/term_ui as ui
import ./app { App }
import ./roster { Roster }
import ./view

// Queues player captions for a live basketball broadcast.
data Options {
  roster: cli.File,  // a CSV file with the columns team, number and name
}

Options is cli.Cli { roster as "ROSTER" }

// How long the program has to finish after a signal such as SIGTERM.
const time_to_stop = 5s

// Takes over the terminal, runs the view until it ends, and then puts the terminal back.
fn run_on_screen(edit app: App) -> ui.Ending {
  (ending, received) = terminal.full_screen(time_to_stop, screen => with ScreenIo = screen.io() {
    ui.run(edit app, (edit draft, edit provider) => with ui.View = edit provider {
      view.show(edit draft)
    })
  })

  // If a signal stopped the program, it exits by that signal once main has returned.
  if received is some(signal) { Signals.exit_with_signal(signal) }
  ending
}

fn main() -> u8 {
  options = cli.read<Options>("cuedesk") catch e { return cli.report(e) }
  players = Roster.parse(io.read_text(options.roster.path())) catch e {
    return io.report(1, "cuedesk: can't read the roster: {e}")
  }

  var app = App.new(players)
  ending = run_on_screen(edit app) catch e {
    return io.report(1, "cuedesk: can't use the terminal: {e}")
  }

  match ending {
    :quit => 0
    :interrupted => 130  // as a shell reports Ctrl-C
  }
}

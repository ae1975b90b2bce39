// cuedesk ROSTER FEED [--out FILE] [--log FILE]
//
// Runs the cue desk on the terminal until the operator quits.

// A panic would undo the tick that it's in, and so could leave a caption on air.
must only panic explicitly

import cli
import io
import screen_io { ScreenIo }
import terminal
import extra/term_ui as ui
import ./broadcast { State }
import ./desk
import ./destinations { Paths }
import ./log_file { Backlog }
import ./output_lock { Lease }
import ./roster { Roster }
import ./spool { Spool }

// Queues player captions for a live basketball broadcast.
data Options {
  roster: cli.File,      // a CSV file with the columns team, number and name
  feed: cli.File,        // the file to which the scorer adds lineups, substitutions and replays
  hold: desk.Hold = 4s,  // how long each caption stays on air
  out: cli.File?,        // the file that the graphics system shows
  log: cli.File?,        // the as-run log, a CSV file that gains a row for each caption
}

Options is cli.Cli { roster as "ROSTER", feed as "FEED" }

// How long the program has to finish after a signal such as SIGTERM.
const time_to_stop = 5s

// With `uses_alt`, Esc and the first letter of the next search would be read as one key.
const screen_options = ui.Options { uses_mouse: false, uses_alt: false }

fn run_to_the_end(edit state: State, feed_path: Path, take lease: Lease?) -> ui.Ending {
  ending = ui.run(
    edit state,
    screen_options,
    (edit draft, edit provider) => with ui.View = edit provider {
      broadcast.handle_event(edit draft, feed_path)
    },
  )

  broadcast.finish(edit state)

  // The exit may still wait for the log or the terminal, but a new desk needn't.
  _ = take lease
  ending
}

// Runs the desk beside the tasks that write the log and draw the screen. The log's writer is the
// inner one, so that its last rows are written before the sender waits for a frozen terminal.
fn run_with_tasks(edit state: State, paths: Paths, take lease: Lease?) -> ui.Ending {
  // The sender draws on the real screen, so only its work gets SpooledFrames.
  spool.with_sender(() => with ScreenIo = spool.SpooledFrames {} {
    log_file.with_writer(paths.log, () => run_to_the_end(edit state, paths.feed, lease.take()))
  })
}

// Takes over the terminal, runs the desk until it ends, and then puts the terminal back. The files
// are finished inside `full_screen`, where a second SIGTERM or hangup can't kill the program.
fn run_on_screen(edit state: State, paths: Paths, take lease: Lease?) -> ui.Ending {
  // The spool comes first, since even entering the screen would block on a frozen terminal.
  (ending, received) = with Spool = spool.Unsent.new(), Stdout = spool.SpooledWrites {} {
    terminal.full_screen(time_to_stop, screen => with ScreenIo = screen.io() {
      run_with_tasks(edit state, paths, lease.take())
    })
  }

  // If a signal stopped the program, it exits by that signal once main has returned.
  if received is some(signal) { Signals.exit_with_signal(signal) }
  ending
}

// Says what the desk couldn't finish, and returns true if there's anything.
fn report_loose_ends(state: State) -> Bool {
  if state.output.error is some(reason) {
    io.print_error("cuedesk: the output wasn't emptied: {reason}")
  }

  if state.output.stuck() is some(player) {
    io.print_error("cuedesk: {state.app.desk.roster.player(player).title()} may still be on air")
  }

  if Backlog.last_error() is some(reason) {
    io.print_error("cuedesk: these rows weren't written to the log: {reason}")
    for row in Backlog.kept_rows() { io.print_error(row.trim_suffix("\n")) }
  }

  state.output.has_failed() or Backlog.last_error() is not none
}

fn main() -> u8 {
  options = cli.read<Options>("cuedesk") catch e { return cli.report(e) }
  players = Roster.parse(io.read_text(options.roster.path())) catch e {
    return io.report(1, "cuedesk: can't read the roster: {e}")
  }

  paths = Paths {
    roster: options.roster.path(),
    feed: options.feed.path(),
    out: options.out?.path(),
    log: options.log?.path(),
  }

  lease = destinations.prepare(paths) catch e { return io.report(1, "cuedesk: {e}") }
  var state = broadcast.start(players, options.hold, paths.feed, paths.out, paths.log is not none)
  ending = run_on_screen(edit state, paths, lease) catch e {
    _ = report_loose_ends(state)
    return io.report(1, "cuedesk: can't use the terminal: {e}")
  }

  has_loose_ends = report_loose_ends(state)
  match ending {
    :quit => if has_loose_ends { 1 } else { 0 }
    :interrupted => 130  // as a shell reports Ctrl-C
  }
}

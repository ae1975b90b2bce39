// cuedesk ROSTER FEED
//
// Runs the cue desk on the terminal until the operator quits.
import cli
import io
import screen_io { ScreenIo }
import terminal
import extra/term_ui as ui
import ./app { App }
import ./desk { Desk, Now }
import ./feed
import ./feed_file { FeedFile }
import ./roster { Roster }
import ./view

// Queues player captions for a live basketball broadcast.
data Options {
  roster: cli.File,      // a CSV file with the columns team, number and name
  feed: cli.File,        // the file to which the scorer adds lineups, substitutions and replays
  hold: desk.Hold = 4s,  // how long each caption stays on air
}

Options is cli.Cli { roster as "ROSTER", feed as "FEED" }

// How long the program has to finish after a signal such as SIGTERM.
const time_to_stop = 5s

// With `uses_alt`, Esc and the first letter of the next search would be read as one key.
const screen_options = ui.Options { uses_mouse: false, uses_alt: false }

// This has to be well under `desk.replay_margin`, or a caption could run into a replay.
const tick_interval = 50ms

type State { app: App, feed_file: FeedFile }

fn now() -> Now { Now { wall: Clock.now(), steady: Clock.monotonic() } }

// The feed comes first, so that no caption goes up on old news. The time is read after it, so that
// a slow read isn't counted as part of a hold.
fn tick(edit state: State, feed_path: Path) {
  // While the desk waits for a save to finish, nothing goes up, is pulled or is learned.
  claim if state.app.feed.is_changing() {
    (state.app.desk.on_air is none or state.app.desk.on_air == old state.app.desk.on_air)
      and state.app.desk.queue == old state.app.desk.queue
      and state.app.desk.on_court == old state.app.desk.on_court
      and state.app.desk.replays == old state.app.desk.replays
  }

  // A feed counts as unchanged from after one read until before a later look, so that a stall here
  // can't pass for a pause in a save.
  before_look = Clock.monotonic()
  contents = state.feed_file.read_if_changed(feed_path) catch e {
    state.app.lose_feed("{e}")
    none
  }

  match take contents {
    some(bytes) => state.app.receive_feed(bytes, read_at: Clock.monotonic())
    none => state.app.settle_feed(unchanged_until: before_look)
  }

  state.app.advance(now())
}

// The wait for a save ends between two ticks, so it has a timer, which each new name starts again.
fn is_correction_due(app: App) -> Bool {
  rewrite = app.feed.rewrite else return false
  stamp = (rewrite.read_at - MonotonicTime.distant_past()).micros()
  ui.after("correction {stamp}", feed.settle_time)
}

// Takes over the terminal, runs the view until it ends, and then puts the terminal back.
fn run_on_screen(edit state: State, feed_path: Path) -> ui.Ending {
  (ending, received) = terminal.full_screen(time_to_stop, screen => with ScreenIo = screen.io() {
    ui.run(edit state, screen_options, (edit draft, edit provider) => with ui.View = edit provider {
      if ui.every("tick", tick_interval) { tick(edit draft, feed_path) }
      if is_correction_due(draft.app) { tick(edit draft, feed_path) }
      view.show(edit draft.app)
    })
  })

  // If a signal stopped the program, it exits by that signal once main has returned.
  if received is some(signal) { Signals.exit_with_signal(signal) }
  ending
}

fn main() -> u8 {
  options = cli.read<Options>("cuedesk") catch e { return cli.report(e) }
  players = Roster.parse(io.read_text(options.roster.path())) catch e {
    return io.report(1, "cuedesk: can't read the roster: {e}")
  }

  var state = State {
    app: App.new(Desk.new(players, options.hold, now())),
    feed_file: FeedFile.new(),
  }

  tick(edit state, options.feed.path())
  ending = run_on_screen(edit state, options.feed.path()) catch e {
    return io.report(1, "cuedesk: can't use the terminal: {e}")
  }

  match ending {
    :quit => 0
    :interrupted => 130  // as a shell reports Ctrl-C
  }
}

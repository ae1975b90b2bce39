// Runs the desk in real time. At each tick, it looks at the feed's file and the clock.
import extra/term_ui as ui
import ./app { App }
import ./desk { Desk, Hold, Now }
import ./feed
import ./feed_file { FeedFile }
import ./roster { Roster }
import ./view

// This has to be well under `desk.replay_margin`, or a caption could run into a replay.
pub const tick_interval = 50ms

pub type State { pub app: App, feed_file: FeedFile }

fn now() -> Now { Now { wall: Clock.now(), steady: Clock.monotonic() } }

// Returns a desk that has had its first look at the feed.
pub fn start(take players: Roster, hold: Hold, feed_path: Path) -> State {
  var state = State { app: App.new(Desk.new(players, hold, now())), feed_file: FeedFile.new() }
  tick(edit state, feed_path)
  state
}

// The feed comes first, so that no caption goes up on old news. The time is read after it, so that
// a slow read isn't counted as part of a hold.
pub fn tick(edit state: State, feed_path: Path) {
  // While the desk waits for a save to finish, nothing goes up, is pulled or is learned.
  claim if state.app.feed.is_changing() {
    (state.app.desk.on_air is none or state.app.desk.on_air == old state.app.desk.on_air)
      and state.app.desk.queue == old state.app.desk.queue
      and state.app.desk.on_court == old state.app.desk.on_court
      and state.app.desk.replays == old state.app.desk.replays
  }

  // A feed counts as unchanged from after one read until before a later look, so that a stall here
  // can't pass for a pause in a save.
  before_look = Clock.monotonic()
  contents = state.feed_file.read_if_changed(feed_path) catch e {
    state.app.lose_feed("{e}")
    none
  }

  match take contents {
    some(bytes) => state.app.receive_feed(bytes, read_at: Clock.monotonic())
    none => state.app.settle_feed(unchanged_until: before_look)
  }

  state.app.advance(now())
}

// The wait for a save ends between two ticks, so it has a timer, which each new name starts again.
fn is_correction_due(app: App) -> Bool {
  rewrite = app.feed.rewrite else return false
  stamp = (rewrite.read_at - MonotonicTime.distant_past()).micros()
  ui.after("correction {stamp}", feed.settle_time)
}

// Runs a tick if one is due, and then takes any key and draws the screen.
pub fn handle_event(edit state: State, feed_path: Path) {
  if ui.every("tick", tick_interval) { tick(edit state, feed_path) }
  if is_correction_due(state.app) { tick(edit state, feed_path) }
  view.show(edit state.app)
}

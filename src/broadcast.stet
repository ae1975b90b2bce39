// Runs the desk in real time. At each tick, it looks at the feed's file and the clock, and brings
// the output and the log up to date.
import extra/term_ui as ui
import ./app { App }
import ./as_run { AsRun, Row }
import ./desk { Delay, Desk, Entry, Hold, Now }
import ./feed
import ./feed_file { FeedFile }
import ./feed_meaning as meaning
import ./log_file { Backlog }
import ./output { Output }
import ./roster { PlayerId, Roster }
import ./view

pub const tick_interval = 50ms

pub type State {
  pub readonly app: App,
  feed_file: FeedFile,
  pub readonly output: Output,
  as_run: AsRun?,
}
  // A lost feed is read as soon as it's back, even if it looks as it did.
  claim if @app.feed_error is not none { @feed_file.is_unread() }

  // Unless the output has failed, it holds just the caption on air. If it has, nothing is on air.
  claim airs_only_through(@output, @app.desk)

  // A stuck caption's name can always be shown.
  claim if @output.caption is some(player) { @app.desk.roster.has(player) }

  // The log's place is within the history.
  claim if @as_run is some(as_run) { as_run.seen() <= @app.desk.history.size }

spec fn airs_only_through(output: Output, desk: Desk) -> Bool {
  if output.error is none { desk.on_air?.player == output.caption } else { desk.on_air is none }
}

fn now() -> Now { Now { wall: Clock.now(), steady: Clock.monotonic() } }

// Returns a desk that has had its first look at the feed.
pub fn start(
  take players: Roster,
  hold: Hold,
  feed_path: Path,
  out_path: Path? = none,
  has_log: Bool = false,
) -> State {
  var state = State {
    app: App.new(players, hold, now()),
    feed_file: FeedFile.new(),
    output: Output.new(out_path),
    as_run: if has_log { AsRun.new() } else { none },
  }

  tick(edit state, feed_path)
  state
}

// Nothing has gone up, been pulled or been learned.
spec fn is_held(before: Desk, after: Desk) -> Bool {
  (after.on_air is none or after.on_air == before.on_air)
    and after.queue == before.queue
    and after.on_court == before.on_court
    and after.replays == before.replays
}

// A new line has taken the player off, or a correction has left them off.
spec fn has_gone_off(id: PlayerId, before: App, after: App) -> Bool {
  player = before.desk.roster.player(id)
  meaning.is_taken_off(after.feed.lines(), before.feed.lines().size, player)
    or (before.desk.on_court.has(id) and not after.desk.on_court.has(id))
}

// There's one row for each entry from `first` up to `end`, in order.
spec fn are_rows_for(rows: [Row], history: [Entry], first: Int, end: Int) -> Bool {
  0 <= first
    and first + rows.size == end
    and end <= history.size
    and every at in 0..rows.size { rows[at].entry == history[first + at] }
}

// Time passes before the feed is taken in, so that its lines are judged by the present. A caption
// goes up last, by a fresh reading of the clock, so that a long feed doesn't use up its hold.
pub fn tick(edit state: State, feed_path: Path) {
  // Each tick looks at the file, and the desk is told that it's lost just when that fails.
  claim FeedFile.read_if_changed.calls.size == 1
  claim (state.app.desk.feed_state is :lost) == (FeedFile.read_if_changed failed _)
  claim (state.app.desk.feed_state is :changing) == state.app.feed.is_changing()

  // The desk goes by the clock as it was after that look.
  claim before Clock.now() { FeedFile.read_if_changed called }
  claim last Clock.now() returned wall and state.app.desk.now.wall == wall
  claim before send_to_air(app, _) {
    last Clock.monotonic() returned steady and app.desk.now.steady == steady
  }

  // While the feed is lost, the screen has a reason to show, and no caption goes up or is pulled.
  claim if FeedFile.read_if_changed failed _ {
    state.app.feed_error is not none and is_held(old state.app.desk, state.app.desk)
  }

  // Whatever was read is taken in at once, or else is what the desk now waits on.
  claim if last FeedFile.read_if_changed returned some(contents) {
    if state.app.feed.draft() is some(draft) {
      draft.contents.value == contents
        and (state.app.feed.is_rewritten()
          or state.app.feed.lines() == meaning.finished_lines(contents))
    } else {
      state.app.feed.lines() == meaning.lines_in(contents)
    }
  }

  // If nothing new was read, the lines change only to those of a feed that has been waited for.
  claim if last FeedFile.read_if_changed returned none {
    if (old state).app.feed.draft() is some(draft) and not state.app.feed.is_changing() {
      state.app.feed.lines() == meaning.lines_in(draft.contents.value)
    } else {
      identical(state.app.feed, old state.app.feed)
    }
  }

  // A queued caption is never lost unless the feed has taken its player off.
  claim every id in old state.app.desk.queue {
    state.app.desk.has_caption_for(id) or has_gone_off(id, old state.app, state.app)
  }

  // Nor is one cut short, unless that happens or a replay is near by the clock in this tick.
  claim if old state.app.desk.on_air is some(airing) and state.app.desk.on_air != airing {
    (any Clock.monotonic() returned time { time >= airing.until })
      or has_gone_off(airing.player, old state.app, state.app)
      or any Clock.now() returned time {
        (old state).app.desk.was_near_replay(time) or state.app.desk.was_near_replay(time)
      }
  }

  // One whose hold was over before this tick has aired, whatever the feed now says.
  claim if old state.app.desk.on_air is some(airing)
      and not (any Clock.monotonic() returned time { time < airing.until }) {
    state.app.desk.history.get(old state.app.desk.history.size)
      == Entry { player: airing.player, outcome: :aired, start: airing.since }
  }

  // No caption stays queued once an added line has taken its player off, or without a reason.
  claim if last FeedFile.read_if_changed returned some(_)
      or (old state).app.feed.has_unfinished_line() {
    every id in state.app.desk.queue {
      not meaning.is_taken_off(
        state.app.feed.lines(),
        (old state).app.feed.lines().size,
        state.app.desk.roster.player(id),
      )
    }
  }

  claim every id in state.app.desk.queue {
    state.app.desk.wait_of(id, state.output.error is not none) is not none
  }

  // Only the operator moves a caption to the front.
  claim Desk.put_first never called

  // While the desk waits for a save to finish, nothing goes up, is pulled or is learned.
  claim if state.app.feed.is_rewritten() { is_held(old state.app.desk, state.app.desk) }

  // Nothing goes up while it waits for a line to be finished, either.
  claim if state.app.feed.is_changing() and state.app.desk.on_air is some(airing) {
    old state.app.desk.on_air == airing
  }

  // Each tick brings the output up to date, so a failed write is tried again.
  claim Output.show called

  // Each caption that has left is given to the log, in order, unless a stuck one is holding it up.
  claim if state.as_run is some(as_run) {
    (old state).as_run is some(earlier)
      and send_to_log.calls.size == 1
      and last send_to_log(rows, _) returned _
      and are_rows_for(rows, state.app.desk.history, earlier.given, as_run.given)
      and (as_run.given == state.app.desk.history.size or state.output.stuck() is not none)
  }

  // A feed counts as unchanged from after one read until before a later look, so that a stall here
  // can't pass for a pause in a save.
  claim before FeedFile.read_if_changed(_, _) { Clock.monotonic called }
  claim before App.settle_feed(_, until) { Clock.monotonic.calls.first()?.result == until }
  claim after FeedFile.read_if_changed(_, _) returned some(_) {
    any Clock.monotonic() returned time { App.receive_feed(read_at: time) called }
  }

  before_look = Clock.monotonic()
  contents = state.feed_file.read_if_changed(feed_path) catch e {
    state.app.lose_feed("{e}")
    none
  }

  after_look = now()
  state.app.pass_time(after_look)
  match take contents {
    some(bytes) => state.app.receive_feed(bytes, read_at: after_look.steady)
    none => state.app.settle_feed(unchanged_until: before_look)
  }

  state.app.pass_time(now())
  written_at = send_to_air(edit state.app, edit state.output)
  prove airs_only_through(state.output, state.app.desk)
  hand_over_rows(edit state.as_run, state.app.desk, state.output, written_at, is_last: false)
  state.app.log_error = Backlog.last_error()
}

// Gives the output the caption that's due, and only then puts that up on the desk. Returns the
// time at which the output had it.
fn send_to_air(edit app: App, edit output: Output) -> Moment {
  proved require app.desk.feed_state == app.feed_state()
  proved require if output.caption is some(player) { app.desk.roster.has(player) }
  proved require if app.desk.on_air is some(airing) {
    app.desk.now.steady < airing.until and output.caption == airing.player and output.error is none
  }

  claim Output.show called
  claim airs_only_through(output, app.desk)
  claim if output.caption is some(player) { app.desk.roster.has(player) }
  claim every id in app.desk.queue { app.desk.wait_of(id, output.error is not none) is not none }

  // A caption's hold and its start are counted from after the write.
  claim before time_since(_) { Output.show returned _ }
  claim if old app.desk.on_air is none and app.desk.on_air is some(airing) {
    airing.since == result
      and last time_since(_) returned delay
      and airing.until == app.desk.now.steady + delay + app.desk.hold
  }

  // Unless the write took over a tenth of a second, no known replay will cut that hold short.
  claim if old app.desk.on_air is none and last time_since(_) returned delay and delay <= 100ms {
    app.desk.is_safe_from_replays()
  }

  // All that happens on the desk is that a caption may go up.
  claim app.desk.on_air == old app.desk.on_air
    or (old app.desk.on_air is none and app.desk.feed_state is :current)
  claim app.desk.queue == (old app.desk.queue).filter(id => app.desk.on_air?.player != id)
  claim if app.desk.on_air == old app.desk.on_air { app.desk.queue == old app.desk.queue }
  claim app.desk.now == old app.desk.now and app.desk.feed_state == old app.desk.feed_state
  claim app.desk.history == old app.desk.history and app.desk.replays == old app.desk.replays
  claim identical(app.desk.on_court, old app.desk.on_court)
  claim identical(app.desk.roster, old app.desk.roster)
  claim identical(app.feed, old app.feed) and app.feed_error == old app.feed_error

  output.show(app.desk.due(), app.desk.roster)
  delay = time_since(app.desk.now)
  if not output.has_failed() { app.air_due(delay) }
  app.desk.now.wall + delay
}

// Gives the log, if there is one, a row for each caption that has left. The output was last written
// at `written_at`. Rows wait behind a caption that's stuck there, unless this is their last chance.
fn hand_over_rows(edit log: AsRun?, desk: Desk, output: Output, written_at: Moment, is_last: Bool) {
  proved require if log is some(as_run) { as_run.seen() <= desk.history.size }

  edit as_run = log else return
  as_run.note_ends(desk.history, written_at, is_stuck: output.stuck() is not none)
  rows = if is_last { as_run.take_all(desk.history) } else { as_run.take_ended(desk.history) }
  send_to_log(rows, desk.roster)
}

fn send_to_log(rows: [Row], players: Roster) {
  require every row in rows { players.has(row.entry.player) }
  claim Backlog.add.calls.size == 1
  claim before Backlog.add(lines) { lines == rows.map(row => row.line(players)) }

  Backlog.add(rows.map(row => row.line(players)))
}

fn time_since(earlier: Now) -> Delay {
  Delay.of(Clock.monotonic() - earlier.steady) else panic("the steady clock went back")
}

// Ends the broadcast, however the desk was stopped.
pub fn finish(edit state: State) {
  claim state.app.has_quit() and (state.output.caption is none or state.output.error is not none)
  claim Output.clear called

  // Every caption that's left gets its row.
  claim if state.as_run is some(as_run) {
    as_run.given == state.app.desk.history.size
      and (old state).as_run is some(earlier)
      and send_to_log.calls.size == 1
      and last send_to_log(rows, _) returned _
      and are_rows_for(rows, state.app.desk.history, earlier.given, as_run.given)
  }

  state.app.quit_now(now())
  state.output.clear()
  hand_over_rows(edit state.as_run, state.app.desk, state.output, Clock.now(), is_last: true)
}

// A wait for the feed ends between two ticks, so it has a timer, which each new name starts again.
fn is_wait_over(app: App) -> Bool {
  draft = app.feed.draft() else return false
  stamp = (draft.read_at - MonotonicTime.distant_past()).micros()
  ui.after("wait {stamp}", feed.settle_time)
}

// Runs a tick if one is due, and then takes any key and draws the screen.
pub fn handle_event(edit state: State, feed_path: Path) {
  // A caption that's left on air is clear of every known replay for five ticks. So even if the next
  // tick is four late, it begins to empty the output before the replay starts.
  claim before view.show(app, _) {
    last ui.every(_, period) returned _
      and if app.desk.on_air is not none {
        every replay in app.desk.replays {
          replay.end <= app.desk.now.wall or app.desk.now.wall + 5 * period < replay.start
        }
      }
  }

  // No tick is skipped, and the operator's screen is drawn after it.
  claim view.show called
  claim before view.show(_, _) {
    if ui.every returned true { tick returned _ }
  }

  if ui.every("tick", tick_interval) { tick(edit state, feed_path) }
  if is_wait_over(state.app) { tick(edit state, feed_path) }
  view.show(edit state.app, state.output)
}

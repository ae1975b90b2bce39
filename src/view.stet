// What the screen shows, and what each key does.
import unicode
import extra/term_ui as ui
import extra/tui { Run, Style }
import ./app { App, max_search_bytes }
import ./desk { Desk, Outcome, Wait }
import ./output { Output }
import ./roster { PlayerId }
import ./search { Match }

const lower_third = Style { color: :white, background: :blue, bold: true }
const muted = Style { dim: true }
const warning = Style { color: :yellow }
const alarm = Style { color: :red, bold: true }

// This runs again after every key or timer, so change the state only inside a handler. The search
// is the only control, so typing always goes there.
pub fn show(edit app: App, output: Output) {
  require if output.stuck() is some(player) { app.desk.roster.has(player) }

  // Quitting never cuts a caption short.
  claim if ui.quit called { app.is_quitting and app.desk.on_air is none }
  claim app.desk.on_air == old app.desk.on_air

  // The time and the feed move only in a tick, so its claims cover all that they do.
  claim app.desk.now == old app.desk.now and app.desk.feed_state == old app.desk.feed_state
  claim identical(app.feed, old app.feed)

  // The history is only added to.
  claim (old app.desk.history).is_prefix_of(app.desk.history)

  air_panel(app.desk)
  ui.row(height: :fill, () => {
    search_panel(edit app)
    ui.with_size((_, rows) => {
      queue_panel(edit app, output)
      history_panel(app.desk, max_entries: max(rows / 5, 1))
    })
  })

  output_status(output, app.desk)
  if app.log_error is some(reason) {
    ui.text("Can't write the log, so its rows are being kept: {reason}", style: alarm)
  }

  feed_status(app)
  if app.feed.scorer_clock.lateness is some(late) {
    text = "A replay came in {countdown(late)} after its end. Check the scorer's clock."
    ui.label(text, style: warning)
  }

  if not app.notice.is_empty() { ui.label(app.notice, style: alarm) }
  if app.is_quitting {
    ui.label("Quitting after this caption. Ctrl-C quits now.", style: warning)
  }

  if ui.is_pressed(:char('q'), mods: :ctrl) { app.quit_after_caption() }
  if app.has_quit() { ui.quit() }

  // Ctrl-Z is swallowed, since a suspended desk couldn't take its caption down.
  _ = ui.is_pressed(:char('z'), mods: :ctrl)
  ui.label(
    "↑↓ pick  Enter add  Ctrl-N next  Esc clear  Tab mark  Ctrl-X remove  Ctrl-Q quit",
    style: muted,
  )
}

fn air_panel(desk: Desk) {
  border = if desk.on_air is none { Style {} } else { alarm }
  ui.panel("On air", padding: (1, 0), border_style: border, () => {
    if desk.on_air is some(airing) {
      // Its hold begins a little after the tick that put it up.
      left = min(airing.until - desk.now.steady, desk.hold)
      ui.row(gap: 2, () => {
        caption = desk.roster.player(airing.player).caption()
        ui.label(" {caption}", style: lower_third, width: :fill)
        ui.label(countdown(left), align: :right, width: :fixed(6))
      })

      ui.progress_bar(left.ms(), desk.hold.ms(), style: Style { color: :red })
    } else {
      ui.label("No caption", style: muted)
      ui.label("")
    }

    replay_status(desk)
  })
}

fn replay_status(desk: Desk) {
  replay = desk.next_replay() else return ui.label("No replay announced", style: muted)
  if replay.start <= desk.now.wall {
    ui.label("REPLAY, ends in {countdown(replay.end - desk.now.wall)}", style: alarm)
  } else {
    length = countdown(replay.end - replay.start)
    ui.label("Replay in {countdown(replay.start - desk.now.wall)}, for {length}", style: warning)
  }
}

fn output_status(output: Output, desk: Desk) {
  require if output.stuck() is some(player) { desk.roster.has(player) }

  if output.stuck() is some(player) {
    ui.text("{desk.roster.player(player).title()} may still be on air", style: alarm)
  }

  if output.error is some(reason) { ui.text("Can't write the output: {reason}", style: alarm) }
}

fn feed_status(app: App) {
  if app.feed_error is some(reason) { return ui.label("Feed lost: {reason}", style: alarm) }

  unfinished = if app.feed.has_unfinished_line() { ", and one that has no newline yet" } else { "" }
  ui.label("Feed: {app.feed.line_count.with_noun("line", "lines")} read{unfinished}", style: muted)
  if app.feed.last_bad_line is some(bad) {
    earlier = app.feed.bad_line_count - 1
    others = if earlier > 0 { " (and {earlier} earlier)" } else { "" }
    ui.label("Feed line {bad.number}{others}: {bad.problem.message()}", style: alarm)
  }
}

fn search_panel(edit app: App) {
  ui.panel("Find a player", width: :fill, height: :fill, () => {
    var typed = copy app.typed
    is_submitted = ui.text_input("search", edit typed, placeholder: "part of a name or number")
    kept = typed.first_bytes(max_search_bytes)
    if kept != app.typed { app.search_for(kept) }
    if is_submitted { app.queue_selected(:back) }
    if ui.is_pressed(:char('n'), mods: :ctrl) { app.queue_selected(:front) }
    if ui.is_pressed(:escape) { app.search_for("") }

    ui.separator()
    if app.typed.is_blank() { return court_list(app.desk) }
    if app.matches.is_empty() { return ui.label("Nobody matches.", style: muted) }
    app.selected = ui.list("matches", app.matches.size, app.selected, takes_focus: false, row => {
      match_row(app.desk, app.matches[row])
    })
  })
}

fn court_list(desk: Desk) {
  playing = desk.roster.ids().filter(id => desk.on_court.has(id))
  if playing.is_empty() { return ui.text("Nobody is on court yet.", style: muted) }
  ui.scroll_list("court", playing.size, takes_focus: false, row => {
    match_row(desk, Match { player: playing[row], offsets: [] })
  })
}

fn match_row(desk: Desk, found: Match) {
  require desk.roster.has(found.player)

  player = desk.roster.player(found.player)
  (status, style) = status_of(desk, found.player)
  ui.row(gap: 1, () => {
    ui.styled_text(
      with_matches_underlined(player.title(), found.offsets),
      wraps: false,
      width: :fill,
    )
    ui.label(player.team)
    ui.label(status, style: style, width: :fixed(8))
  })
}

fn status_of(desk: Desk, player: PlayerId) -> (Text, Style) {
  if desk.on_air?.player == player { return ("on air", alarm) }
  if desk.queue.has(player) { return ("queued", warning) }
  if desk.on_court.has(player) { ("on court", Style { color: :green }) } else { ("bench", muted) }
}

// It goes by graphemes, so that an accent stays in the same run as its letter.
fn with_matches_underlined(title: Str, offsets: [Size]) -> List<Run> {
  var runs = List<Run>(), offset = 0
  for grapheme in unicode.graphemes(title) {
    is_matched = offsets.has(offset)
    runs.push(Run { text: grapheme, style: Style { bold: is_matched, underline: is_matched } })
    offset += grapheme.size
  }

  runs
}

fn queue_panel(edit app: App, output: Output) {
  ui.panel("Queue ({app.desk.queue.size})", width: :fill, height: :fill, () => {
    ui.scroll_list("queue", app.desk.queue.size, takes_focus: false, row => {
      queue_item(app.desk, output, row, is_marked: app.marked_row() == row)
    })

    if ui.is_pressed(:char('x'), mods: :ctrl) { app.remove_marked() }
    if ui.is_pressed(:tab) {
      app.mark_next()
      ui.scroll_to("queue", app.marked_row() else 0)
    }
  })
}

fn queue_item(desk: Desk, output: Output, row: Size, is_marked: Bool) {
  require row < desk.queue.size

  player = desk.queue[row]
  ui.label("{row + 1}. {desk.roster.player(player).caption()}", style: Style { reverse: is_marked })

  reason = if desk.wait_of(player, output.has_failed()) is some(wait) {
    wait_text(desk, wait)
  } else {
    "going on air"
  }

  ui.label("   {reason}", style: warning)
}

fn wait_text(desk: Desk, wait: Wait) -> Text {
  require if wait is :behind(other) { desk.roster.has(other) }

  match wait {
    :no_output => "held: the output can't be written"
    :no_feed => "held: the feed can't be read"
    :feed_is_changing => "held: the feed is being changed"
    :off_court => "held: not on court"
    :replay(replay) if replay.start <= desk.now.wall =>
      "held: replay ends in {countdown(replay.end - desk.now.wall)}"
    :replay(replay) => "held: won't fit, replay in {countdown(replay.start - desk.now.wall)}"
    :behind(other) => "held: after {desk.roster.player(other).title()}"
    :air_is_taken => "held: another caption is on air"
  }
}

// Shows what became of the latest captions, with the newest first.
fn history_panel(desk: Desk, max_entries: Size) {
  if desk.history.is_empty() { return }
  ui.panel("Recent", () => {
    for entry in reverse desk.history.last_items(max_entries) {
      ui.row(gap: 1, () => {
        ui.label(desk.roster.player(entry.player).title(), width: :fill)
        ui.label(entry.outcome.text, style: outcome_style(entry.outcome))
      })
    }
  })
}

table outcome_style(outcome: Outcome) -> Style {
  :aired or :removed => muted
  :pulled            => warning
  :cut_by_substitution or :cut_by_replay or :cut_by_quit => alarm
}

// Rounds up, so that it shows 0 only when the time has come.
fn countdown(left: Duration) -> Text {
  tenths = left.round_up(100ms).ms() / 100
  if tenths < 600 { return "{tenths / 10}.{tenths % 10}s" }
  seconds = left.round_up(1s).seconds()
  "{seconds / 60}m{(seconds % 60).zero_pad(2)}s"
}

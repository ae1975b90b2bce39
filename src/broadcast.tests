// Plays generated games through the keys, the feed's file and the tick, and compares them with a
// plain model of the rules. The model counts quarters of a second, and shares no code with the
// program.
import csv
import io
import sim
import system { FakeDisk }
import tasks
import time
import ./samples { sample_roster }

with Fs, Disk, FileInfo, FileControl = FakeDisk.new()

table Team | code: Str {
  hawks    | "HAW"
  owls     | "OWL"
}

// Both teams have a 23. Only the Hawks have a 3 and a 33, and only the Owls have a 7.
table Jersey   | number: Str {
  twenty_three | "23"
  three        | "3"
  thirty_three | "33"
  seven        | "7"
}

table Shirt | team: Team | jersey: Jersey | name: Str {
  okafor    | :hawks     | :twenty_three  | "Jordan Okafor"
  maric     | :hawks     | :three         | "Luka Marić"
  johnson   | :hawks     | :thirty_three  | "Sam Johnson"
  jones     | :owls      | :twenty_three  | "Mike Jones"
  hawkins   | :owls      | :seven         | "Dante Hawkins"
}

fn Shirt.title(self) -> Text { "#{@jersey.number} {@name}" }

fn shirts_of(team: Team, jerseys: [Jersey]) -> List<Shirt> {
  Shirt.all.filter(shirt => shirt.team == team and jerseys.has(shirt.jersey))
}

type Quarters = Int where 0 <= it <= 12
type Jerseys = List<Jersey> where it.size <= 5

type Step =
  | call(Shirt)
  | call_next(Shirt)
  | call_everyone
  | remove(row: u8)
  | lineup(Team, Jerseys)
  | sub(Team, off: Jersey, on: Jersey)
  | replay(delay: Quarters, length: Quarters)
  | old_replay(Quarters)
  | nonsense
  | erase_line(from_end: u8)
  | undo_erase
  | hide_or_show_feed
  | drop_or_keep_last_newline
  | hide_or_show_output

// Each step is followed by a wait. If that's 0, the next step comes before the same tick.
type Steps = List<(Step, Quarters)> where it.size <= 40

type Line =
  | lineup(Team, Jerseys)
  | sub(Team, off: Jersey, on: Jersey)
  | replay(start: Int, end: Int)
  | nonsense

fn Line.written(self, tip_off: Moment) -> Text {
  match self {
    :lineup(team, jerseys) => "lineup {team.code} {jerseys.map(jersey => jersey.number).join(" ")}"
    :sub(team, off, on) => "sub {team.code} {off.number} {on.number}"
    :replay(start, end) => "replay {tip_off + start * quarter} {tip_off + end * quarter}"
    :nonsense => "foul HAW 23 3"
  }
}

fn feed_text(lines: [Line], tip_off: Moment, newline: Str) -> Text {
  lines.map(line => line.written(tip_off) + newline).join("")
}

const quarter = 250ms
const hold_quarters = 6

const starters: List<Line> = [
  :lineup(:hawks, [:twenty_three, :three]),
  :lineup(:owls, [:twenty_three]),
]

// A row of the log. Its end is none until the tick that finds its caption gone from the output.
data Record { shirt: Shirt, outcome: Text, start: Int?, end: Int? = none }

type Model {
  time: Int = 0,
  file: List<Line> = starters,
  lacks_newline: Bool = false,
  is_missing: Bool = false,
  was_missing: Bool = false,
  was_changing: Bool = false,
  changed_at: Int = 0,
  known: List<Line> = [],
  known_lacks_newline: Bool = false,
  court: Set<Shirt> = Set(),
  replay_quarters: Set<Int> = Set(),
  queue: List<Shirt> = [],
  on_air: Shirt? = none,
  since: Int = 0,
  recent: List<Record> = [],
  is_output_hidden: Bool = false,
  has_write_failed: Bool = false,
  in_output: Shirt? = none,
  late_quarters: Int = 0,
  is_closing: Bool = false,
}

fn Model.is_clear_for(self, length: Duration) -> Bool {
  not @replay_quarters.any(time => 0s <= (time - @time) * quarter <= length)
}

fn Model.has_room_for_hold(self) -> Bool { @is_clear_for(hold_quarters * quarter + 350ms) }

fn Model.take_down(edit self, outcome: Str) {
  if @on_air.take() is some(shirt) { @recent.push(Record { shirt, outcome, start: @since }) }
}

fn Model.take_from_queue(edit self, shirts: [Shirt], outcome: Str) {
  for shirt in @queue.filter(shirt => shirts.has(shirt)) {
    @recent.push(Record { shirt, outcome, start: none })
  }

  @queue.retain(shirt => not shirts.has(shirt))
}

fn Model.change_court(edit self, off: [Shirt], on: [Shirt]) {
  @court.retain(shirt => not off.has(shirt))
  @court.extend(on)
  if @on_air is some(shirt) and not @court.has(shirt) { @take_down("cut: went off") }
  @take_from_queue(off, "pulled: went off")
}

fn Model.cut_for_replay(edit self) {
  if not @is_clear_for(quarter) { @take_down("cut: replay") }
}

fn Model.add_line(edit self, line: Line) {
  @known.push(line)
  match line {
    :lineup(team, jerseys) => {
      on = shirts_of(team, jerseys)
      @change_court(@court.keys().filter(shirt => shirt.team == team and not on.has(shirt)), on)
    }
    :sub(team, off, on) => @change_court(shirts_of(team, [off]), shirts_of(team, [on]))
    :replay(start, end) => {
      for time in start..end { @replay_quarters.add(time) }
      if start < end { @late_quarters = @time - end }
    }
    :nonsense => {}
  }

  @cut_for_replay()
}

fn Model.finished_count(self) -> Int { max(@file.size - Int(@lacks_newline), 0) }

// A line that was read with its newline has to keep it.
fn Model.is_rewritten(self) -> Bool {
  @file.first_items(@known.size) != @known
    or (@finished_count() < @known.size and not @known_lacks_newline)
}

fn Model.read_file(edit self) {
  has_rested = @time - @changed_at >= 2
  if not @is_rewritten() {
    count = if has_rested { @file.size } else { @finished_count() }
    while @known.size < count { @add_line(@file[@known.size]) }
  } else if has_rested {
    var fresh = Model {}
    for line in @file { fresh.add_line(line) }
    @change_court(@court.keys().filter(shirt => not fresh.court.has(shirt)), fresh.court.keys())
    @known = fresh.known
    @replay_quarters = fresh.replay_quarters
    @cut_for_replay()
  } else {
    return
  }

  @known_lacks_newline = @known.size > @finished_count()
}

fn Model.tick(edit self, time: Int) {
  @time = time
  if @time - @since >= hold_quarters { @take_down("aired") }
  @cut_for_replay()

  if not @is_missing { @read_file() }
  @was_missing = @is_missing
  @was_changing = @is_rewritten() or @known != @file

  wanted = @on_air else @next_caption()
  if @has_write_failed or wanted != @in_output { @write_output(wanted) }
  if @on_air is none and not @has_write_failed {
    @queue.retain(shirt => wanted != shirt)
    (@on_air, @since) = (wanted, @time)
  }

  @end_records()
}

fn Model.next_caption(self) -> Shirt? {
  if @was_missing or @was_changing or not @has_room_for_hold() { return none }
  @queue.first_where(shirt => @court.has(shirt))
}

fn Model.write_output(edit self, wanted: Shirt?) {
  @has_write_failed = @is_output_hidden
  if not @is_output_hidden { @in_output = wanted }
}

fn Model.end_records(edit self) {
  for edit record in @recent {
    is_out = record.start is none or not @has_write_failed
    if record.end is none and is_out { record.end = @time }
  }
}

fn Model.stop(edit self) {
  @take_down("cut: quit")
  @take_from_queue(Shirt.all, "removed")
  @write_output(none)
  @end_records()
}

fn Model.output_warnings(self) -> List<Text> {
  if not @has_write_failed { return [] }
  var warnings = List<Text>()
  if @in_output is some(shirt) { warnings.push("{shirt.title()} may still be on air") }
  warnings.push(`Can't write the output: "gfx/caption.txt": no such file or folder`)
  warnings
}

// Returns how the reason that's shown for a queued caption begins.
fn Model.reason_for(self, shirt: Shirt) -> Text {
  if @has_write_failed { return "held: the output can't be written" }
  if @was_missing { return "held: the feed can't be read" }
  if @was_changing { return "held: the feed is being changed" }
  if not @court.has(shirt) { return "held: not on court" }
  if @replay_quarters.has(@time) { return "held: replay ends in" }
  if not @has_room_for_hold() { return "held: won't fit" }
  if @queue.first_where(other => @court.has(other)) is some(next) and next != shirt {
    return "held: after {next.title()}"
  }

  if @on_air is none { "going on air" } else { "held: another caption is on air" }
}

// Returns how each row begins in the Queue panel, and then in the Recent panel.
fn Model.right_rows(self) -> List<Text> {
  var rows = List<Text>()
  for row, shirt in @queue {
    rows.append(["{row + 1}. {shirt.title()} · {shirt.team.code}", @reason_for(shirt)])
  }

  rows + @recent.last_items(4).reversed().map(record => "{record.shirt.title()} {record.outcome}")
}

fn Model.clock_warning(self) -> Text? {
  if @late_quarters <= 40 { return none }
  seconds = (@late_quarters + 3) / 4
  time = if @late_quarters < 240 {
    "{@late_quarters / 4}.{["0", "3", "5", "8"][@late_quarters % 4]}s"
  } else {
    "{seconds / 60}m{(seconds % 60).zero_pad(2)}s"
  }

  "A replay came in {time} after its end. Check the scorer's clock."
}

// Returns the rows of the panels on the right that aren't blank, with single spaces.
fn right_rows(screen: Str) -> List<Text> {
  rows = screen.lines().filter_map(line => line.cut_text("││").1)
  rows.map(row => row.trim_suffix("│").words().list().join(" ")).filter(row => not row.is_empty())
}

type Game {
  state: State,
  tip_off: Moment,
  newline: Text,
  has_files: Bool,
  session: ui.Session = ui.Session.new((80, 31)),
  model: Model = Model {},
  erased: List<Line> = [],
}

// Steps are taken halfway between two ticks, so that a file's time shows each save.
fn Game.new(newline: Str = "\n", has_files: Bool = false) -> Game {
  run_as_written()
  sim.set_max_delay(0ms)  // The model allows nothing for a slow disk.
  Fs.write_file("gfx/caption.txt", "")
  out_path: Path? = if has_files { "gfx/caption.txt" } else { none }
  tip_off = Clock.now()
  io.save("feed.txt", feed_text(starters, tip_off, newline))
  state = start(sample_roster(), hold_quarters * quarter, "feed.txt", out_path, has_log: has_files)
  var game = Game { state, tip_off, newline, has_files }
  game.model.tick(0)
  game.press("")
  _ = tasks.sleep(quarter / 2)
  game
}

fn Game.write(edit self, take file: List<Line>) {
  @model.file = file
  @model.changed_at = @model.time + 1
  if @model.is_missing { return io.remove("feed.txt") }
  text = feed_text(@model.file, @tip_off, @newline)
  dropped = if @model.lacks_newline { @newline } else { "" }
  io.save("feed.txt", text.trim_suffix(dropped), durable: false)
}

// Handles any keys and timers that are due, and returns the text on the screen.
fn Game.draw(edit self) -> Text {
  frame = @session.render((edit provider) => with ui.View = edit provider {
    handle_event(edit @state, "feed.txt")
  })

  frame.text()
}

// Types these keys, and compares the desk and its screen with the model.
fn Game.press(edit self, keys: Str) {
  warnings = @model.output_warnings()
  @session.resize((80, 31 + warnings.size))
  @session.send_keys(keys, uses_alt: false)
  screen = @draw()
  desk = @state.app.desk
  expect desk.on_court.map(id => desk.roster.player(id).title()).sorted()
    == @model.court.map(shirt => shirt.title()).sorted()
  expect desk.history.size == @model.recent.size
  expect @session.has_quit() == (@model.is_closing and @model.on_air is none)

  expect screen.lines()[1].contains(@model.on_air.map(shirt => shirt.title()) else "No caption")
  warning = screen.lines().first_where(line => line.contains("clock"))
  expect warning.map(line => Text(line.trim())) == @model.clock_warning()
  shown = right_rows(screen)
  expected = @model.right_rows()
  expect shown.size == expected.size
  for row, text in expected { expect shown[row].first_bytes(text.size) == text }

  alarms = screen.lines().filter(line => line.contains("still") or line.contains("Can't write"))
  expect alarms.map(line => Text(line.trim())) == warnings
  @check_files(@model.recent.find_where(record => record.end is none) else @model.recent.size)
}

// Compares the output with the model, and the rows for the log with its first `count` records.
fn Game.check_files(self, count: Size) {
  rows = Backlog.kept_rows()
  caption =
    io.read_text(if @model.is_output_hidden { "hidden/caption.txt" } else { "gfx/caption.txt" })
  if not @has_files {
    expect rows.is_empty() and caption == ""
    return
  }

  expect caption == (@model.in_output.map(shirt => "{shirt.title()} · {shirt.team.code}\n") else "")
  expect rows.size == count
  for at, cells in csv.rows(rows.join(""), ',') {
    Record { shirt, outcome, start, end } = @model.recent[at]
    expect @quarter_of(cells[0]) == start and @quarter_of(cells[1]) == end
    expect cells[2..].join("|") == "{shirt.team.code}|{shirt.jersey.number}|{shirt.name}|{outcome}"
  }
}

fn Game.quarter_of(self, cell: Str) -> Int? {
  (try time.parse(cell) - @tip_off + 1ms).ms() / quarter.ms()
}

fn Game.wait(edit self, quarters: Int) {
  for _ in 0..quarters {
    if @session.has_quit() { return }

    // Drawing takes a little simulated time, which mustn't move the tick off its quarter.
    _ = tasks.sleep(@tip_off + (@model.time + 1) * quarter - Clock.now())
    @session.advance(quarter)
    @model.tick(@model.time + 1)
    @press("")
    _ = tasks.sleep(quarter / 2)
  }
}

fn Game.play(edit self, step: Step) {
  match step {
    :call(shirt) => {
      if @model.on_air != shirt and not @model.is_closing { @model.queue.push_unique(shirt) }
      @press("{shirt.team.code} {shirt.jersey.number}\r")
    }
    :call_next(shirt) => {
      if @model.on_air != shirt and not @model.is_closing {
        @model.queue.sort_by(queued => queued != shirt)
        if not @model.queue.has(shirt) { @model.queue.insert(0, shirt) }
      }

      @press("{shirt.team.code} {shirt.jersey.number}\x0e")
    }
    :call_everyone => for shirt in Shirt.all { @play(:call(shirt)) }
    :remove(row) => {
      // One Tab more than there are rows marks nothing.
      tabs = row % (@model.queue.size + 1) + 1
      if @model.queue.get(tabs - 1) is some(shirt) { @model.take_from_queue([shirt], "removed") }
      @press("\t".repeat(tabs) + "\x18")
    }
    :lineup(team, jerseys) => @write(@model.file + [Line.lineup(team, jerseys)])
    :sub(team, off, on) => @write(@model.file + [Line.sub(team, off, on)])
    :replay(delay, length) => {
      start = @model.time + delay - 2  // Some are announced after they've begun.
      @write(@model.file + [Line.replay(start, start + length)])
    }
    :old_replay(age) => {
      end = @model.time - 33 - age  // It's over by about 10 seconds, more or less.
      @write(@model.file + [Line.replay(end - 4, end)])
    }
    :nonsense => @write(@model.file + [Line.nonsense])
    :erase_line(from_end) => if not @model.file.is_empty() {
      @erased.push(@model.file.remove(@model.file.size - 1 - from_end % @model.file.size))
      @write(@model.file)
    }
    :undo_erase => if @erased.pop() is some(line) { @write(@model.file + [line]) }
    :hide_or_show_feed => {
      @model.is_missing = not @model.is_missing
      @write(@model.file)
    }
    :drop_or_keep_last_newline => {
      @model.lacks_newline = not @model.lacks_newline
      @write(@model.file)
    }
    :hide_or_show_output => if @has_files {
      if @model.is_output_hidden { io.rename("hidden", "gfx") } else { io.rename("gfx", "hidden") }
      @model.is_output_hidden = not @model.is_output_hidden
    }
  }
}

fn Game.play_all(edit self, steps: Steps) {
  for (step, quarters) in steps {
    if @session.has_quit() { return }
    @play(step)
    @wait(quarters)
  }
}

fn Game.quit(edit self) {
  @model.is_closing = true
  @model.take_from_queue(Shirt.all, "removed")
  @press("\x11")
}

fn Game.stop(edit self) {
  @model.stop()
  finish(edit @state)
  @check_files(@model.recent.size)
}

test "the desk agrees with the model" (
  steps: Steps,
  after_quit: Steps,
  is_crlf: Bool,
  has_files: Bool,
) {
  var game = Game.new(if is_crlf { "\r\n" } else { "\n" }, has_files)
  game.play_all(steps)
  game.quit()
  game.play_all(after_quit)
  game.wait(hold_quarters)
  expect game.session.has_quit()
  game.stop()
}

test "the output and the log agree with the model, wherever the desk is stopped" (steps: Steps) {
  var game = Game.new(has_files: true)
  game.play(:call_everyone)
  game.play_all(steps)
  game.stop()
}

test "a correction counts when its half second is up, even between two ticks" {
  var game = Game.new()
  game.write([])
  game.session.advance(20ms)
  tick(edit game.state, "feed.txt")
  for (pause, is_changing) in [(0ms, true), (499ms, true), (1ms, false)] {
    _ = tasks.sleep(pause)
    game.session.advance(pause)
    _ = game.draw()
    expect game.state.app.feed.is_changing() == is_changing
  }
}

// Plays generated games through the keys, the feed's file and the tick, and compares them with a
// plain model of the rules. The model counts quarters of a second, and shares no code with the
// program.
import io
import sim
import system { FakeDisk }
import tasks
import ./samples { sample_roster }

with Fs, Disk, FileInfo, FileControl = FakeDisk.new()

table Shirt | number: Str {
  okafor    | "23"
  maric     | "3"
  johnson   | "33"
}

type Quarters = Int where 0 <= it <= 12

type Step =
  | call(Shirt)
  | remove_first
  | sub(off: Shirt, on: Shirt)
  | replay(delay: Quarters, length: Quarters)
  | erase_last_line
  | undo_erase
  | hide_or_show_feed

// Each step is followed by a wait. If that's 0, the next step comes before the same tick.
type Steps = List<(Step, Quarters)> where it.size <= 40

type Line = lineup | sub(off: Shirt, on: Shirt) | replay(start: Int, end: Int)

fn Line.written(self, tip_off: Moment) -> Text {
  match self {
    :lineup => "lineup HAW 23 3\n"
    :sub(off, on) => "sub HAW {off.number} {on.number}\n"
    :replay(start, end) => "replay {tip_off + start * quarter} {tip_off + end * quarter}\n"
  }
}

const quarter = 250ms
const hold_quarters = 6

type Model {
  time: Int = 0,
  file: List<Line> = [:lineup],
  is_missing: Bool = false,
  changed_at: Int = 0,
  known: List<Line> = [],
  court: Set<Shirt> = Set(),
  replay_quarters: Set<Int> = Set(),
  queue: List<Shirt> = [],
  on_air: Shirt? = none,
  since: Int = 0,
  is_closing: Bool = false,
}

fn Model.is_clear_for(self, quarters: Int) -> Bool {
  not @replay_quarters.any(time => @time <= time <= @time + quarters + 1)
}

fn Model.cut_if_needed(edit self) {
  if @on_air is some(shirt) and (not @court.has(shirt) or not @is_clear_for(0)) { @on_air = none }
}

fn Model.add_line(edit self, line: Line) {
  @known.push(line)
  match line {
    :lineup => {
      if @court.has(:johnson) { @queue.retain(shirt => shirt != :johnson) }
      @court = Set.of([Shirt.okafor, Shirt.maric])
    }
    :sub(off, on) => {
      @court.retain(shirt => shirt != off)
      @court.add(on)
      @queue.retain(shirt => shirt != off)
    }
    :replay(start, end) => for time in start..end { @replay_quarters.add(time) }
  }

  @cut_if_needed()
}

fn Model.read_file(edit self, time: Int) {
  if @file.first_items(@known.size) == @known {
    for line in copy @file[@known.size..] { @add_line(line) }
  } else if time - @changed_at >= 2 {
    var fresh = Model {}
    for line in @file { fresh.add_line(line) }
    @queue = @queue.filter(shirt => fresh.court.has(shirt) or not @court.has(shirt))
    @known = fresh.known
    @court = fresh.court
    @replay_quarters = fresh.replay_quarters
    @cut_if_needed()
  }
}

fn Model.tick(edit self, time: Int) {
  if not @is_missing { @read_file(time) }
  @time = time
  @cut_if_needed()
  if @time - @since >= hold_quarters { @on_air = none }

  if @is_missing or @known != @file { return }
  if @on_air is not none or not @is_clear_for(hold_quarters) { return }
  row = @queue.find_where(shirt => @court.has(shirt)) else return
  @on_air = @queue.remove(row)
  @since = @time
}

type Game {
  state: State,
  tip_off: Moment,
  session: ui.Session = ui.Session.new((72, 28)),
  model: Model = Model {},
  erased: List<Line> = [],
}

// Steps are taken halfway between two ticks, so that a file's time shows each save.
fn Game.new() -> Game {
  run_as_written()
  sim.set_max_delay(0ms)  // The model allows nothing for a slow disk.
  tip_off = Clock.now()
  io.save("feed.txt", Line.lineup.written(tip_off))
  var game = Game { state: start(sample_roster(), hold_quarters * quarter, "feed.txt"), tip_off }
  game.model.tick(0)
  game.press("")
  _ = tasks.sleep(quarter / 2)
  game
}

fn Game.write(edit self, take file: List<Line>) {
  @model.file = file
  @model.changed_at = @model.time + 1
  if @model.is_missing { return io.remove("feed.txt") }
  io.save("feed.txt", @model.file.map(line => line.written(@tip_off)).join(""), durable: false)
}

// Handles these keys and any timer that's due, and compares the desk with the model.
fn Game.press(edit self, keys: Str) {
  @session.send_keys(keys, uses_alt: false)
  _ = @session.render((edit provider) => with ui.View = edit provider {
    handle_event(edit @state, "feed.txt")
  })

  desk = @state.app.desk
  expect desk.queue.map(id => desk.roster.player(id).number).join(" ")
    == @model.queue.map(shirt => shirt.number).join(" ")
  expect desk.on_air.map(airing => "{desk.roster.player(airing.player).number}")
    == @model.on_air.map(shirt => "{shirt.number}")
  expect @session.has_quit() == (@model.is_closing and @model.on_air is none)
}

fn Game.wait(edit self, quarters: Int) {
  for _ in 0..quarters {
    if @session.has_quit() { return }
    _ = tasks.sleep(quarter / 2)
    @session.advance(quarter)
    @model.tick(@model.time + 1)
    @press("")
    _ = tasks.sleep(quarter / 2)
  }
}

fn Game.play(edit self, step: Step) {
  match step {
    :call(shirt) => {
      if @model.on_air != shirt and not @model.is_closing { @model.queue.push_unique(shirt) }
      @press("haw {shirt.number}\r")
    }
    :remove_first => {
      if not @model.queue.is_empty() { _ = @model.queue.remove(0) }
      @press("\t\x18")
    }
    :sub(off, on) => @write(@model.file + [Line.sub(off, on)])
    :replay(delay, length) => {
      start = @model.time + delay - 2  // Some are announced after they've begun.
      @write(@model.file + [Line.replay(start, start + length)])
    }
    :erase_last_line => if @model.file.pop() is some(line) {
      @erased.push(line)
      @write(@model.file)
    }
    :undo_erase => if @erased.pop() is some(line) { @write(@model.file + [line]) }
    :hide_or_show_feed => {
      @model.is_missing = not @model.is_missing
      @write(@model.file)
    }
  }
}

fn Game.play_all(edit self, steps: Steps) {
  for (step, quarters) in steps {
    if @session.has_quit() { return }
    @play(step)
    @wait(quarters)
  }
}

fn Game.quit(edit self) {
  @model.is_closing = true
  @model.queue.clear()
  @press("\x11")
}

test "the desk agrees with the model" (steps: Steps, after_quit: Steps) {
  var game = Game.new()
  game.play_all(steps)
  game.quit()
  game.play_all(after_quit)
  game.wait(hold_quarters)
  expect game.session.has_quit()
}

test "a correction counts when its half second is up, even between two ticks" {
  var game = Game.new()
  game.write([])
  game.session.advance(20ms)
  tick(edit game.state, "feed.txt")
  game.press("")
  for (pause, is_changing) in [(499ms, true), (1ms, false)] {
    _ = tasks.sleep(pause)
    game.session.advance(pause)
    game.press("")
    expect game.state.app.feed.is_changing() == is_changing
  }
}

// Plays generated games through the search, the feed and the desk, and compares them with a plain
// model of the rules. The model counts quarters of a second, and shares no code with the program.
import ./samples { at, sample_roster }

table Shirt | number: Str {
  okafor    | "23"
  maric     | "3"
  johnson   | "33"
}

type Quarters = Int where 0 <= it <= 12

type Step =
  | call(Shirt)
  | remove_first
  | sub(off: Shirt, on: Shirt)
  | replay(delay: Quarters, length: Quarters)
  | wait(Quarters)
  | erase_last_line
  | undo_erase
  | hide_or_show_feed

type Line = lineup | sub(off: Shirt, on: Shirt) | replay(start: Int, end: Int)

fn Line.written(self) -> Text {
  match self {
    :lineup => "lineup HAW 23 3\n"
    :sub(off, on) => "sub HAW {off.number} {on.number}\n"
    :replay(start, end) => "replay {at(start * quarter).wall} {at(end * quarter).wall}\n"
  }
}

const quarter = 250ms
const hold_quarters = 6

type Model {
  time: Int = 0,
  file: List<Line> = [:lineup],
  is_missing: Bool = false,
  changed_at: Int = 0,
  known: List<Line> = [],
  court: Set<Shirt> = Set(),
  replay_quarters: Set<Int> = Set(),
  queue: List<Shirt> = [],
  on_air: Shirt? = none,
  since: Int = 0,
}

fn Model.is_clear_for(self, quarters: Int) -> Bool {
  not @replay_quarters.any(time => @time <= time <= @time + quarters + 1)
}

fn Model.cut_if_needed(edit self) {
  if @on_air is some(shirt) and (not @court.has(shirt) or not @is_clear_for(0)) { @on_air = none }
}

fn Model.add_line(edit self, line: Line) {
  @known.push(line)
  match line {
    :lineup => {
      if @court.has(:johnson) { @queue.retain(shirt => shirt != :johnson) }
      @court = Set.of([Shirt.okafor, Shirt.maric])
    }
    :sub(off, on) => {
      @court.retain(shirt => shirt != off)
      @court.add(on)
      @queue.retain(shirt => shirt != off)
    }
    :replay(start, end) => for time in start..end { @replay_quarters.add(time) }
  }

  @cut_if_needed()
}

fn Model.read_file(edit self, time: Int) {
  if @file.first_items(@known.size) == @known {
    for line in copy @file[@known.size..] { @add_line(line) }
  } else if time - @changed_at >= 2 {
    var fresh = Model {}
    for line in @file { fresh.add_line(line) }
    @queue = @queue.filter(shirt => fresh.court.has(shirt) or not @court.has(shirt))
    @known = fresh.known
    @court = fresh.court
    @replay_quarters = fresh.replay_quarters
    @cut_if_needed()
  }
}

fn Model.tick(edit self, time: Int) {
  if not @is_missing { @read_file(time) }
  @time = time
  @cut_if_needed()
  if @time - @since >= hold_quarters { @on_air = none }

  if @is_missing or @known != @file { return }
  if @on_air is not none or not @is_clear_for(hold_quarters) { return }
  row = @queue.find_where(shirt => @court.has(shirt)) else return
  @on_air = @queue.remove(row)
  @since = @time
}

type Game { app: App, model: Model = Model {}, erased: List<Line> = [], is_written: Bool = true }

fn Game.write(edit self, take file: List<Line>) {
  @model.file = file
  @model.changed_at = @model.time
  @is_written = true
}

fn Game.tick_and_compare(edit self, time: Int) {
  now = at(time * quarter)
  if @model.is_missing {
    @app.lose_feed("missing")
  } else if replace(edit @is_written, false) {
    @app.receive_feed(@model.file.map(line => line.written()).join("").into_bytes(), now.steady)
  }

  @app.settle_feed(now.steady)
  @app.advance(now)
  @model.tick(time)

  players = @app.desk.roster
  expect @app.desk.queue.map(id => players.player(id).number).join(" ")
    == @model.queue.map(shirt => shirt.number).join(" ")
  expect @app.desk.on_air.map(airing => "{players.player(airing.player).number}")
    == @model.on_air.map(shirt => "{shirt.number}")
}

fn Game.play(edit self, step: Step) {
  match step {
    :call(shirt) => {
      @app.search_for("haw {shirt.number}")
      @app.queue_selected()
      if @model.on_air != shirt { @model.queue.push_unique(shirt) }
    }
    :remove_first => {
      @app.mark_next()
      @app.remove_marked()
      if not @model.queue.is_empty() { _ = @model.queue.remove(0) }
    }
    :sub(off, on) => @write(@model.file + [Line.sub(off, on)])
    :replay(delay, length) => {
      start = @model.time + delay - 2  // Some are announced after they've begun.
      @write(@model.file + [Line.replay(start, start + length)])
    }
    :wait(quarters) => for _ in 0..quarters { @tick_and_compare(@model.time + 1) }
    :erase_last_line => if @model.file.pop() is some(line) {
      @erased.push(line)
      @write(@model.file)
    }
    :undo_erase => if @erased.pop() is some(line) { @write(@model.file + [line]) }
    :hide_or_show_feed => {
      @model.is_missing = not @model.is_missing
      @write(@model.file)
    }
  }

  @tick_and_compare(@model.time)
}

test "the desk agrees with the model" (steps: List<Step>) {
  var game = Game { app: App.new(Desk.new(sample_roster(), hold_quarters * quarter, at(0s))) }
  game.tick_and_compare(0)
  for step in steps { game.play(step) }
}

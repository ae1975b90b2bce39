// Plays generated games through the search, the feed and the desk, and compares them with a plain
// model of the rules. The model counts quarters of a second, and shares no code with the program.
import ./app { App }
import ./desk { Desk }
import ./samples { at, sample_roster }

table Shirt | number: Str {
  okafor    | "23"
  maric     | "3"
  johnson   | "33"
}

type Quarters = Int where 0 <= it <= 12

type Step =
  | call(Shirt)
  | remove_first
  | sub(off: Shirt, on: Shirt)
  | replay(delay: Quarters, length: Quarters)
  | wait(Quarters)

const quarter = 250ms
const hold_quarters = 6

type Model {
  time: Int = 0,
  court: Set<Shirt> = Set.of([Shirt.okafor, Shirt.maric]),
  replay_quarters: Set<Int> = Set(),
  queue: List<Shirt> = [],
  on_air: Shirt? = none,
  since: Int = 0,
}

fn Model.is_clear_for(self, quarters: Int) -> Bool {
  not @replay_quarters.any(time => @time <= time <= @time + quarters + 1)
}

fn Model.tick(edit self) {
  if @on_air is some(shirt) {
    is_over = @time - @since >= hold_quarters
    if is_over or not @court.has(shirt) or not @is_clear_for(0) { @on_air = none }
  }

  if @on_air is not none or not @is_clear_for(hold_quarters) { return }
  row = @queue.find_where(shirt => @court.has(shirt)) else return
  @on_air = @queue.remove(row)
  @since = @time
}

type Game { app: App, feed: Text = "lineup HAW 23 3\n", model: Model = Model {} }

fn Game.tick_and_compare(edit self) {
  now = at(@model.time * quarter)
  @app.receive_feed(copy @feed.bytes, now.steady)
  @app.advance(now)
  @model.tick()

  players = @app.desk.roster
  expect @app.desk.queue.map(id => players.player(id).number).join(" ")
    == @model.queue.map(shirt => shirt.number).join(" ")
  expect @app.desk.on_air.map(airing => "{players.player(airing.player).number}")
    == @model.on_air.map(shirt => "{shirt.number}")
}

fn Game.play(edit self, step: Step) {
  match step {
    :call(shirt) => {
      @app.search_for("haw {shirt.number}")
      @app.queue_selected()
      if @model.on_air != shirt { @model.queue.push_unique(shirt) }
    }
    :remove_first => {
      @app.mark_next()
      @app.remove_marked()
      if not @model.queue.is_empty() { _ = @model.queue.remove(0) }
    }
    :sub(off, on) => {
      @feed.add("sub HAW {off.number} {on.number}\n")
      @model.court.retain(shirt => shirt != off)
      @model.court.add(on)
      @model.queue.retain(shirt => shirt != off)
    }
    :replay(delay, length) => {
      start = @model.time + delay - 2  // Some are announced after they've begun.
      @feed.add("replay {at(start * quarter).wall} {at((start + length) * quarter).wall}\n")
      for time in start..start + length { @model.replay_quarters.add(time) }
    }
    :wait(quarters) => for _ in 0..quarters {
      @model.time += 1
      @tick_and_compare()
    }
  }

  @tick_and_compare()
}

test "the desk agrees with the model" (steps: List<Step>) {
  var game = Game { app: App.new(Desk.new(sample_roster(), hold_quarters * quarter, at(0s))) }
  for step in steps { game.play(step) }
}

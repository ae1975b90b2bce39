// A Session runs the view with no terminal.
import ./samples { at, ctrl_n, ctrl_q, ctrl_x, down, sample_roster }

type Rig { app: App, session: ui.Session, feed: Text = "" }

// Okafor, Marić and Jones are on court, and the hold is 4 seconds.
fn Rig.new(size: (Int, Int) = (80, 24)) -> Rig {
  var rig = Rig { app: App.new(sample_roster(), 4s, at(0s)), session: ui.Session.new(size) }
  rig.add_to_feed("lineup HAW 23 3\nlineup OWL 23\n")
  rig
}

fn Rig.add_to_feed(edit self, text: Str) {
  @feed.add(text)
  @app.receive_feed(copy @feed.bytes, @app.desk.now.steady)
}

fn Rig.tick(edit self, elapsed: Duration, delay: desk.Delay = 0s) {
  @app.pass_time(at(elapsed))
  @app.air_due(delay)
}

fn Rig.announce(edit self, start: Duration, end: Duration) {
  @add_to_feed("replay {at(start).wall} {at(end).wall}\n")
}

// Returns the text on the screen after these keys are typed.
fn Rig.press(edit self, keys: Str) -> Text {
  @session.send_keys(keys, uses_alt: false)
  @session
    .render((edit provider) => with ui.View = edit provider { show(edit @app, Output.new(none)) })
    .text()
}

fn Rig.queued(self) -> List<Text> { @app.desk.queue.map(id => @app.desk.roster.player(id).name) }

test "the list follows each key, and shows the court when nothing is typed" {
  var rig = Rig()
  court = rig.press("")
  expect court.contains("Okafor") and not court.contains("Johnson")
  found = rig.press("joh")
  expect found.contains("#33 Sam Johnson")
    and found.contains("bench")
    and not found.contains("Okafor")
  expect rig.press("z").contains("Nobody matches")
  expect rig.press("\x1b") == court
}

test "Enter queues the selected player, and a second Enter queues nobody" {
  var rig = Rig()
  _ = rig.press("23{down}\r\rzz\r")
  expect rig.queued() == ["Mike Jones"]
}

test "a substitution doesn't move the selection to another player" {
  var rig = Rig()
  _ = rig.press("23")
  rig.add_to_feed("lineup HAW 3\n")
  _ = rig.press("\r")
  expect rig.queued() == ["Jordan Okafor"]
}

test "the screen says why a caption wasn't queued again" {
  var rig = Rig()
  expect rig.press("oka\roka\r").contains("#23 Jordan Okafor is already queued.")
  rig.tick(0s)
  expect rig.press("oka\r").contains("#23 Jordan Okafor is already on air.")
}

test "Ctrl-N moves a caption that's already queued, and clears the search and the mark" {
  var rig = Rig()
  screen = rig.press("oka\rmaric\rjones\r\t\tmaric{ctrl_n}")
  expect rig.queued() == ["Luka Marić", "Jordan Okafor", "Mike Jones"]
  expect rig.app.typed == "" and rig.app.marked_row() is none and not screen.contains("already")
}

test "Ctrl-N for the player on air is refused, as Enter is" {
  var rig = Rig()
  _ = rig.press("oka\rmaric\r")
  rig.tick(0s)
  expect rig.press("\toka{ctrl_n}").contains("#23 Jordan Okafor is already on air.")
  expect rig.queued() == ["Luka Marić"] and rig.app.typed == "" and rig.app.marked_row() is none
}

test "Ctrl-N changes nothing with nothing typed, with no match or after Ctrl-Q" {
  var rig = Rig()
  _ = rig.press("oka\rmaric\r")
  rig.tick(0s)
  screen = rig.press(each("\t", "\t ", "\tzzzz", "{ctrl_q}jones"))
  marked = rig.app.marked_row()
  expect rig.press(ctrl_n) == screen and rig.app.marked_row() == marked
}

test "the queue says why each caption is held" {
  var rig = Rig()
  _ = rig.press("oka\rjohns\rmaric\rjones\r")
  rig.tick(0s)
  reasons = ["not on court", "another caption is on air", "after #3 Luka Marić"]
  for reason in reasons { expect rig.press("").contains("held: {reason}") }

  rig.announce(6s, 80s)
  rig.tick(4s)
  expect rig.press("").contains("held: won't fit, replay in 2.0s")
  rig.tick(6s)
  expect rig.press("").contains("held: replay ends in 1m14s")
}

test "Tab marks a caption, and Ctrl-X removes it" {
  var rig = Rig()
  _ = rig.press("oka\rmaric\rjones\r\t\t{ctrl_x}")
  expect rig.queued() == ["Jordan Okafor", "Mike Jones"]
}

test "Ctrl-X removes nothing once the marked caption has gone on air" {
  var rig = Rig()
  _ = rig.press("oka\rmaric\r\t")
  rig.tick(0s)
  expect rig.press(ctrl_x).contains("No queued caption is marked")
  expect rig.queued() == ["Luka Marić"]
}

test "a long queue scrolls to the mark" {
  var rig = Rig((80, 14))
  _ = rig.press("oka\rmaric\rjohns\roster\rbell\rjones\rdante\r")
  expect not rig.press("").contains("Hawkins")
  expect rig.press("\t".repeat(7)).contains("7. #7 Dante Hawkins")
}

test "the screen says why a caption was pulled or cut" {
  var rig = Rig()
  _ = rig.press("oka\rmaric\rjones\r")
  rig.tick(0s)
  rig.add_to_feed("lineup HAW\n")
  rig.tick(1s)
  rig.announce(1s, 5s)

  rows = rig.press("").lines().map(line => line.words().list().join(" "))
  expected = [
    "Mike Jones cut: replay",
    "Luka Marić pulled: went off",
    "Jordan Okafor cut: went off",
  ]
  for text in expected { expect rows.any(row => row.contains(text)) }
}

test "the screen says what's wrong with a line of the feed" {
  time = "1970-01-01T00:00:01Z"
  cases: List<(Text, Text)> = [
    ("foul HAW 23", "expected lineup TEAM N..., sub TEAM OFF ON or replay START END"),
    ("replay 20:15 {time}", "a replay's times look like 2027-01-07T20:15:30Z"),
    ("replay {time} 20:15", "a replay's times look like 2027-01-07T20:15:30Z"),
    ("replay {time} {time}", "a replay has to end after it starts"),
    ("lineup elk 1", "the roster has no team ELK"),
    ("lineup owl 23 3", "the roster has no #3 for OWL"),
    ("sub owl 99 7", "the roster has no #99 for OWL"),
    ("sub owl 7 23", "#7 of OWL wasn't on court"),
  ]
  for (line, message) in cases {
    var rig = Rig()
    rig.add_to_feed(line)
    unfinished = rig.press("")
    expect unfinished.contains("Feed: 2 lines read, and one that has no newline yet")
    expect not unfinished.contains("Feed line")
    rig.add_to_feed("\n")
    expect rig.press("").contains("Feed line 3: {message}")
  }
}

test "a replay that's thousands of years long or away doesn't break the screen" {
  var rig = Rig()
  _ = rig.press("oka\r")
  rig.add_to_feed("replay 9999-12-31T23:59:58Z 9999-12-31T23:59:59Z\n")
  rig.tick(0s)
  expect rig.press("").contains("Replay in 4223371679m58s, for 1.0s")
  expect rig.app.desk.on_air is not none
  rig.add_to_feed("replay 0000-01-01T00:00:00Z 9999-12-31T23:59:59Z\n")
  expect rig.press("").contains("REPLAY, ends in 4223371679m59s") and rig.app.desk.on_air is none
}

test "the clock's warning hides no bad line, and stays while the feed is lost" {
  var rig = Rig()
  rig.add_to_feed("oops\n")
  rig.announce(-1h, -3570s)
  rig.tick(1m)
  late = "A replay came in 59m30s after its end. Check the scorer's clock."
  expect rig.press("").contains(late) and rig.press("").contains("Feed line 3: expected")
  rig.app.lose_feed("it's missing")
  expect rig.press("").contains(late) and rig.press("").contains("Feed lost")
}

test "Ctrl-Q lets the caption on air finish, and airs no more" {
  var rig = Rig()
  _ = rig.press("oka\rmaric\r")
  rig.tick(0s)
  expect rig.press("{ctrl_q}jones\r").contains("Quitting") and not rig.session.has_quit()
  rig.tick(4s)
  _ = rig.press("")
  expect rig.session.has_quit() and rig.app.desk.on_air is none
}

// Each choice draws a whole frame.
type Choices = List<u8> where it.size <= 100

test "no keys break the screen, at any size" (choices: Choices, columns: u8, rows: u8) {
  keys = ["o", "a", "2", "3", " ", "ć", "\r", "\t", "\x7f", "\x1b", down, ctrl_n, ctrl_x]
  var rig = Rig((columns, rows))
  for step, choice in choices {
    _ = rig.press(keys[choice % keys.size])
    rig.tick(step * 300ms)
    expect rig.app.matches.is_empty() or rig.app.selected < rig.app.matches.size
  }
}

test "on a short screen, recent captions leave room for the queue's reason" {
  var rig = Rig((80, 14))
  _ = rig.press("oka\rmaric\rjones\rjohns\r")
  for time in [0s, 4s, 8s, 12s] { rig.tick(time) }
  expect rig.press("").contains("aired") and rig.press("").contains("held: not on court")
}

test "a full search takes no more, whether it's typed or pasted" {
  var rig = Rig()
  text = "a" + "ć".repeat(60)
  _ = rig.press(each(text, "\x1b[200~{text}\x1b[201~"))
  expect rig.app.typed == "a" + "ć".repeat(49)
  _ = rig.press("\x7fxyzw")
  expect rig.app.typed == "a" + "ć".repeat(48) + "xyz"
}

test "a key that sticks doesn't stall the desk" {
  var rig = Rig()
  expect rig.press("a".repeat(2399)).contains("Nobody matches")
  _ = rig.press("\x1boka\r")
  expect rig.queued() == ["Jordan Okafor"]
}

test "a stop cuts the caption on air unless it has had its hold, and then removes the others" {
  var rig = Rig()
  _ = rig.press("oka\rmaric\rjones\r")
  rig.tick(1s, delay: 5ms)
  (time, outcome) = each((5004ms, "cut: quit"), (5005ms, "aired"))
  rig.app.quit_now(at(time))
  history = rig.app.desk.history
  expect history.map(entry => entry.outcome.text) == [outcome, "removed", "removed"]
  expect history.map(entry => entry.start) == [some(at(1005ms).wall), none, none]
}

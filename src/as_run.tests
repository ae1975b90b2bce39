import ./samples { at, jersey, sample_roster }

const aired = Entry { player: jersey("HAW", "23"), outcome: :aired, start: at(1s).wall }
const pulled = Entry { player: jersey("HAW", "0"), outcome: :pulled }
const removed = Entry { player: jersey("HAW", "33"), outcome: :removed }

fn AsRun.rows_at(edit self, time: Duration, history: [Entry], is_stuck: Bool) -> List<Row> {
  @note_ends(history, at(time).wall, is_stuck)
  @take_ended(history)
}

fn row(entry: Entry, end: Duration) -> Row { Row { entry, end: at(end).wall } }

test "a row has its times to the millisecond, and leaves out those that it lacks" {
  players = sample_roster()
  expect row(aired, 5050ms).line(players)
    == "1970-01-01T00:00:01.000Z,1970-01-01T00:00:05.050Z,HAW,23,Jordan Okafor,aired\n"
  expect row(pulled, 2s).line(players)
    == ",1970-01-01T00:00:02.000Z,HAW,0,Theo Bell,pulled: went off\n"
  expect Row { entry: aired, end: none }.line(players)
    == "1970-01-01T00:00:01.000Z,,HAW,23,Jordan Okafor,aired\n"
}

test "a name is quoted if it has to be" {
  cell = each(`"Gary Trent, Jr."`, `"Earvin ""Magic"" Johnson"`, "\"Jordan\nOkafor\"")
  players = Roster.parse("team,number,name\nHAW,8,{cell}\n")
  entry = Entry { player: players.ids()[0], outcome: :removed }
  expect row(entry, 0s).line(players) == ",1970-01-01T00:00:00.000Z,HAW,8,{cell},removed\n"
}

test "a stuck caption's row waits for its real end, and later rows keep their own" {
  var as_run = AsRun.new()
  expect as_run.rows_at(5s, [pulled, aired], is_stuck: true) == [row(pulled, 5s)]
  history = [pulled, aired, removed]
  expect as_run.rows_at(6s, history, is_stuck: true).is_empty()
  expect as_run.rows_at(8s, history, is_stuck: false) == [row(aired, 8s), row(removed, 6s)]
  expect as_run.rows_at(9s, history, is_stuck: false).is_empty()
}

test "if the desk ends first, a stuck caption's row has no end" {
  var as_run = AsRun.new()
  history = [aired, removed]
  expect as_run.rows_at(6s, history, is_stuck: true).is_empty()
  expect as_run.take_all(history) == [Row { entry: aired, end: none }, row(removed, 6s)]
}

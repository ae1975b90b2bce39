// Which outputs and logs a desk refuses at the start, whether it's alone or beside other desks.
import sim
import server/scenarios { HostProcess, main_host, read_file, start_command }
import ./end_to_end/studio { Ending, log_path, press, run_desk, set_up_studio, wait }
import ./main
import ./samples { bell_line, ctrl_q, demo_roster, header_line, lineup, okafor_line }

test "the desk refuses a path that it can't write or might spoil, and changes no file" with main {
  set_up_studio()
  Fs.write_file("logs/asrun.csv", header_line + ",2027-01-07T20:15:30.000Z,HAW,0,Theo Bell,removed")
  Fs.write_file("gfx/caption.txt", bell_line)
  Fs.write_file("hello.txt", "hello")
  Fs.write_file("wider.csv", "start,end,team,number,name,outcome,notes\n")
  Fs.write_file("locked.txt", "")
  file_details.chmod("locked.txt", 0o444)
  file_details.make_symlink("feed.txt", "link")
  file_details.make_symlink("new.txt", "link_to_new")
  file_details.make_hard_link("feed.txt", "twin")
  is_feed = "the output is the same file as the feed"
  is_output = "the log is the same file as the output"
  no_header = "the log doesn't begin with its header"
  (arguments, reason) = each(
    ("feed.txt --out ./feed.txt", is_feed),
    ("feed.txt --out link", is_feed),
    ("feed.txt --out twin", is_feed),
    ("new.txt --out gfx/../new.txt", is_feed),
    ("new.txt --out link_to_new", is_feed),
    ("link_to_new --out new.txt", is_feed),
    ("new.txt --log new.txt", "the log is the same file as the feed"),
    ("feed.txt --log roster.csv", "the log is the same file as the roster"),
    ("feed.txt --out new.txt --log ./new.txt", is_output),
    ("feed.txt --out link_to_new --log new.txt", is_output),
    ("feed.txt --out nowhere/caption.txt --log new.txt", "can't write the output"),
    ("feed.txt --out gfx", `can't write the output: "gfx": it's a folder`),
    ("feed.txt --out locked.txt", "can't write the output"),
    ("feed.txt --out gfx/caption.txt --log nowhere/asrun.csv", "can't write the log"),
    ("feed.txt --out new.txt --log locked.txt", "can't write the log"),
    ("feed.txt --out logs/asrun.csv", "the output has more than one line"),
    ("feed.txt --out gfx/caption.txt --log hello.txt", no_header),
    ("feed.txt --log wider.csv", no_header),
  )
  Env.arguments = ["roster.csv"]
  for word in arguments.words() { Env.arguments.push(word) }
  before = copy Fs.files
  expect main.main() == 1 and Log.lines.size == 1 and Log.lines[0].starts_with("cuedesk: {reason}")
  expect io.exists("link") and not io.exists("nowhere")

  // The fake disk lists a removed file until the call after it's closed, so this comes last.
  expect Fs.files == before
}

test "a log that's locked refuses the start at once, and no lock's file is left" with main {
  set_up_studio()
  Fs.write_file("logs/asrun.csv", header_line)
  _lock = io.lock(log_path)
  started_at = Clock.now()
  expect main.main() == 1 and Clock.now() - started_at < 10ms
  expect Log.lines == [`cuedesk: can't write the log: "logs/asrun.csv": it's busy`]
  expect io.read_text(log_path) == header_line and io.list_names("gfx").is_empty()
}

test "an output that can't be locked refuses the start, and neither file is created" with main {
  set_up_studio()
  io.make_folders("gfx/caption.txt.desk-lock")
  expect main.main() == 1
  expect Log.lines
    == [`cuedesk: can't write the output: "gfx/caption.txt.desk-lock": it's a folder`]
  expect io.list_names("gfx") == ["caption.txt.desk-lock"] and io.list_names("logs").is_empty()
}

test "the desk starts with an empty log, or one that a spreadsheet has saved" with main {
  set_up_studio()
  bare = header_line.trim_end()
  old_log = each("", bare, "\u{feff}{bare}\r\n")
  Fs.write_file("logs/asrun.csv", old_log)
  expect run_desk("sam johnson\r", () => press(ctrl_q)) == 0
  text = io.read_text(log_path)
  expect text.starts_with(old_log) and text.lines().size == 2 and text.lines()[0].ends_with(bare)
}

const in_use = "cuedesk: another desk is using the output"

// Lets a test run several desks, each as a process of its own, on one simulated disk.
fn with_shared_disk(scene: fn()) {
  files: List<(Str, [u8])> = [("roster.csv", demo_roster), ("feed.txt", lineup), ("gfx/readme", "")]
  scenarios.run(main.main, autostart: false, files: files, () => {
    run_as_written()
    sim.set_max_delay(0ms)
    main_host().run_function(() => {
      file_details.make_symlink("gfx/caption.txt", "link")
      file_details.make_symlink("gfx", "linked_folder")
    })

    scene()
  })
}

fn start_desk(out: Str, log: Str = "asrun.csv", has_terminal: Bool = true) -> HostProcess {
  process = start_command("roster.csv feed.txt --out {out} --log {log}", has_terminal: has_terminal)
  wait(200ms)
  process
}

fn is_refused(process: HostProcess, message: Str = in_use) -> Bool {
  process.exit_code() == 1 and (process.stdout() + process.stderr()).contains(message)
}

test "a second desk is refused the output of one that's running, until that's killed"
    with scenarios {
  with_shared_disk(() => {
    first = start_desk("gfx/caption.txt")
    first.type_text("okafor\rbell\r")
    wait(500ms)
    second = start_desk(each("gfx/caption.txt", "link"), has_terminal: each(true, false))
    expect read_file("gfx/caption.txt") == okafor_line and is_refused(second)
    expect read_file("asrun.csv") == header_line

    other = start_desk("gfx/other.txt")
    wait(3050ms)
    expect read_file("gfx/caption.txt") == okafor_line and other.exit_code() is none
    wait(200ms)
    expect read_file("gfx/caption.txt") == bell_line
    expect read_file("asrun.csv") is some(log)
      and log.lines().size == 2
      and log.ends_with("Jordan Okafor,aired\n")

    first.signal(:kill)
    next = start_desk("gfx/caption.txt")
    expect read_file("gfx/caption.txt") == "" and next.exit_code() is none
  })
}

table Spelling  | written: Str                | file: Str {
  plain         | "gfx/caption.txt"           | "gfx/caption.txt"
  roundabout    | "./gfx/../gfx/caption.txt"  | "gfx/caption.txt"
  link          | "link"                      | "gfx/caption.txt"
  linked_folder | "linked_folder/caption.txt" | "gfx/caption.txt"
  neighbor      | "gfx/other.txt"             | "gfx/other.txt"
}

// After Ctrl-Q, a desk keeps its output until the hold is over.
type SuddenEnding = Ending where it is not :ctrl_q

type Move =
  | start(Spelling)
  | start_two_at_once(Spelling)
  | start_logging_to(Spelling)
  | end(Spelling, SuddenEnding)
  | delete_extra_files

type Moves = List<Move> where it.size <= 8

fn delete_extra_files() {
  for name in io.list_names("gfx") {
    if not name.ends_with(".txt") { io.remove("gfx/{name}") }
  }
}

// Each desk that starts puts Okafor up for an hour.
fn make_move(move: Move, edit users: Map<Text, HostProcess>) {
  match move {
    :start(out) | :start_two_at_once(out) => {
      log = read_file("asrun.csv")
      arguments = "roster.csv feed.txt --out {out.written} --log asrun.csv --hold 1h"
      count = if move is :start(_) { 1 } else { 2 }
      desks = List.filled_by(count, _ => start_command(arguments, has_terminal: true))
      wait(200ms)
      running = desks.filter(process => not is_refused(process))
      if users.has(out.file) {
        expect running.is_empty() and read_file("asrun.csv") == log
      } else {
        expect running.size == 1 and read_file(out.file) == ""
        running[0].type_text("okafor\r")
        users[out.file] = running[0]
      }
    }
    :start_logging_to(log) => if users.has(log.file) {
      expect start_desk("third.txt", log.written).exit_code() == 1
    }
    :end(out, ending) => if users.swap_remove(out.file) is some(process) {
      if ending.signal is some(kind) { process.signal(kind) } else { process.type_text(ending.key) }
    }
    :delete_extra_files => main_host().run_function(() => delete_extra_files())
  }
}

test "an output has one desk at a time, and no other changes it" (moves: Moves) with scenarios {
  with_shared_disk(() => {
    var users = Map<Text, HostProcess>()
    for move in moves {
      make_move(move, edit users)
      wait(100ms)
      for file, process in users {
        expect process.exit_code() is none and read_file(file) == okafor_line
      }
    }
  })
}

// An empty output would pass for a new log, and a new log for an output with one line.
test "one desk's output can't be another's log, whichever starts first" with scenarios {
  with_shared_disk(() => {
    desk = start_desk("gfx/caption.txt")
    expect is_refused(
      start_desk("third.txt", "link"),
      "another desk is using the log as its output",
    )
    expect is_refused(start_desk("asrun.csv", "third.csv"), "the output begins with a log's header")
    expect read_file("gfx/caption.txt") == "" and read_file("asrun.csv") == header_line
    expect desk.exit_code() is none
  })
}

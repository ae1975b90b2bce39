// These tests run several desks, each as a process of its own, on one simulated disk.
import sim
import tasks
import server/scenarios { HostProcess, main_host, read_file, start_command }
import ./end_to_end/studio { Ending, wait }
import ./main
import ./samples { bell_line, demo_roster, header_line, lineup, okafor_line }

const in_use = "cuedesk: another desk is using the output"

fn with_shared_disk(scene: fn()) {
  files: List<(Str, [u8])> = [("roster.csv", demo_roster), ("feed.txt", lineup), ("gfx/readme", "")]
  scenarios.run(main.main, autostart: false, files: files, () => {
    run_as_written()
    sim.set_max_delay(0ms)
    main_host().run_function(() => {
      file_details.make_symlink("gfx/caption.txt", "link")
      file_details.make_symlink("gfx", "linked_folder")
    })

    scene()
  })
}

fn start_desk(out: Str, log: Str = "asrun.csv", has_terminal: Bool = true) -> HostProcess {
  process = start_command("roster.csv feed.txt --out {out} --log {log}", has_terminal: has_terminal)
  wait(200ms)
  process
}

fn is_refused(process: HostProcess, message: Str = in_use) -> Bool {
  process.exit_code() == 1 and (process.stdout() + process.stderr()).contains(message)
}

test "a second desk is refused the output of one that's running, until that's killed"
    with scenarios {
  with_shared_disk(() => {
    first = start_desk("gfx/caption.txt")
    first.type_text("okafor\rbell\r")
    wait(500ms)
    second = start_desk(each("gfx/caption.txt", "link"), has_terminal: each(true, false))
    expect read_file("gfx/caption.txt") == okafor_line and is_refused(second)
    expect read_file("asrun.csv") == header_line

    other = start_desk("gfx/other.txt")
    wait(3050ms)
    expect read_file("gfx/caption.txt") == okafor_line and other.exit_code() is none
    wait(200ms)
    expect read_file("gfx/caption.txt") == bell_line
    expect read_file("asrun.csv") is some(log)
      and log.lines().size == 2
      and log.ends_with("Jordan Okafor,aired\n")

    first.signal(:kill)
    next = start_desk("gfx/caption.txt")
    expect read_file("gfx/caption.txt") == "" and next.exit_code() is none
  })
}

table Spelling  | written: Str                | file: Str {
  plain         | "gfx/caption.txt"           | "gfx/caption.txt"
  roundabout    | "./gfx/../gfx/caption.txt"  | "gfx/caption.txt"
  link          | "link"                      | "gfx/caption.txt"
  linked_folder | "linked_folder/caption.txt" | "gfx/caption.txt"
  neighbor      | "gfx/other.txt"             | "gfx/other.txt"
}

// After Ctrl-Q, a desk keeps its output until the hold is over.
type SuddenEnding = Ending where it is not :ctrl_q

type Move =
  | start(Spelling)
  | start_two_at_once(Spelling)
  | start_logging_to(Spelling)
  | end(Spelling, SuddenEnding)
  | delete_extra_files

type Moves = List<Move> where it.size <= 8

fn delete_extra_files() {
  for name in io.list_names("gfx") {
    if not name.ends_with(".txt") { io.remove("gfx/{name}") }
  }
}

// Each desk that starts puts Okafor up for an hour.
fn make_move(move: Move, edit users: Map<Text, HostProcess>) {
  match move {
    :start(out) | :start_two_at_once(out) => {
      log = read_file("asrun.csv")
      arguments = "roster.csv feed.txt --out {out.written} --log asrun.csv --hold 1h"
      count = if move is :start(_) { 1 } else { 2 }
      desks = List.filled_by(count, _ => start_command(arguments, has_terminal: true))
      wait(200ms)
      running = desks.filter(process => not is_refused(process))
      if users.has(out.file) {
        expect running.is_empty() and read_file("asrun.csv") == log
      } else {
        expect running.size == 1 and read_file(out.file) == ""
        running[0].type_text("okafor\r")
        users[out.file] = running[0]
      }
    }
    :start_logging_to(log) => if users.has(log.file) {
      expect start_desk("third.txt", log.written).exit_code() == 1
    }
    :end(out, ending) => if users.swap_remove(out.file) is some(process) {
      if ending.signal is some(kind) { process.signal(kind) } else { process.type_text(ending.key) }
    }
    :delete_extra_files => main_host().run_function(() => delete_extra_files())
  }
}

test "an output has one desk at a time, and no other changes it" (moves: Moves) with scenarios {
  with_shared_disk(() => {
    var users = Map<Text, HostProcess>()
    for move in moves {
      make_move(move, edit users)
      wait(100ms)
      for file, process in users {
        expect process.exit_code() is none and read_file(file) == okafor_line
      }
    }
  })
}

// An empty output would pass for a new log, and a new log for an output with one line.
test "one desk's output can't be another's log, whichever starts first" with scenarios {
  with_shared_disk(() => {
    desk = start_desk("gfx/caption.txt")
    expect is_refused(
      start_desk("third.txt", "link"),
      "another desk is using the log as its output",
    )
    expect is_refused(start_desk("asrun.csv", "third.csv"), "the output begins with a log's header")
    expect read_file("gfx/caption.txt") == "" and read_file("asrun.csv") == header_line
    expect desk.exit_code() is none
  })
}

// These tests run the real main on a fake terminal.
import csv
import tasks
import unix
import ./broadcast { tick_interval }
import ./samples {
  Shirt, bell_line, ctrl_c, ctrl_n, ctrl_q, ctrl_x, demo_roster, down, lineup, maric_line,
  okafor_line, whitfield_line,
}
import ./end_to_end/studio {
  OrderlyEnding, PauseTicks, add_to_feed, end_desk, in_output, log_path, logged, on_stderr,
  out_path, play, press, queued, run_desk, screen, set_up_studio, shows_on_air, shows_row,
  still_on_air, type_into_feed, wait,
}

with main

test "Ctrl-Q quits, and the terminal is put back" {
  // If the key were lost, the program would rightly keep running.
  run_as_written()
  press(ctrl_q, after: 1s)
  expect main() == 0 and Terminal.mode is :normal
  expect Stdout.out.contains("Find a player")
}

test "Ctrl-C isn't a success" {
  run_as_written()
  press(ctrl_c, after: 1s)
  expect main() == 130
}

test "the terminal is put back after SIGTERM" {
  run_as_written()  // If the signal were lost, the program would rightly keep running.
  Signals.after(1s, :term)
  _ = main()
  expect Terminal.mode is :normal and Signals.exit_signal == :term
}

test "it says so if there's no terminal" {
  Terminal.attached = false
  expect main() == 1 and Log.lines.any(line => line.contains("can't use the terminal"))
}

test "a mistake in the roster is reported with its line" {
  run_as_written()
  Fs.write_file("roster.csv", "team,number,name\nHAW,x,Ann\n")
  expect main() == 1
  expect Log.lines == ["cuedesk: can't read the roster: line 2: a jersey number has only digits"]
}

test "a roster with no players is refused" {
  run_as_written()
  Fs.write_file("roster.csv", "team,number,name\n")
  expect main() == 1 and Log.lines == ["cuedesk: can't read the roster: it has no players"]
}

test "--hold sets how long a caption stays" {
  run_as_written()
  Env.arguments.append(["--hold", "10s"])
  play("oka\r", () => {
    wait(9900ms)
    expect shows_on_air("Okafor")
    wait(300ms)
    expect shows_on_air("No caption")
  })
}

test "a hold of thousands of years doesn't break the screen" {
  run_as_written()
  Env.arguments.append(["--hold", "100000000h"])
  play("oka\r", () => {
    wait(1s)
    expect shows_on_air("Okafor")
  })
}

test "a hold of no time is refused" {
  Env.arguments.append(["--hold", "0s"])
  expect main() == 2
}

test "Ctrl-Z doesn't suspend the desk" {
  run_as_written()
  play("\x1a", () => { wait(1s) })

  // It leaves the full screen only at the end.
  expect Stdout.out.utf8_lossy().count("\x1b[?1049l") == 1
}

test "the output is emptied by Ctrl-C or a signal" {
  set_up_studio()
  signal: unix.SignalKind? = each(none, :term, :hup, :int, :quit)
  status = run_desk("okafor\rbell\r", () => {
    wait(1s)
    expect in_output() == okafor_line
    if signal is some(kind) { Signals.after(0s, kind) } else { press(ctrl_c) }
  })

  expect status == 130 and Signals.exit_signal == signal
  expect in_output() == "" and on_stderr() == ""
  expect logged() == ["Jordan Okafor cut: quit after 1s", "Theo Bell removed"]
}

test "after Ctrl-Q, the output is emptied once its caption has had its hold" {
  set_up_studio()
  status = run_desk("okafor\rbell\r", () => {
    wait(1s)
    press(ctrl_q)
    wait(2950ms)
    expect in_output() == okafor_line
  })

  expect status == 0 and in_output() == ""
  expect logged() == ["Theo Bell removed", "Jordan Okafor aired after 4s"]
}

test "a desk that ends with a caption in the output says so" {
  set_up_studio()
  (key, expected) = each((ctrl_q, 1), (ctrl_c, 130))
  status = run_desk("okafor\rbell\r", () => {
    wait(1s)
    io.rename("gfx", "moved")
    wait(5s)
    press(key)
  })

  expect status == expected
  expect logged() == ["Jordan Okafor aired with no end", "Theo Bell removed"]
  expect on_stderr().lines() == [
    `cuedesk: the output wasn't emptied: "gfx/caption.txt": no such file or folder`,
    "cuedesk: {still_on_air}",
  ]
}

test "a desk that ends with rows unwritten prints them" {
  set_up_studio()
  status = run_desk("okafor\rbell\r", () => {
    _lock = io.lock(log_path)
    wait(1s)
    press(ctrl_q)
    wait(6s)
  })

  expect status == 1 and in_output() == "" and logged().is_empty()
  lines = on_stderr().lines().map(line => Text(line))
  expect lines.size == 3
    and lines[0].starts_with("cuedesk: these rows weren't written to the log: ")
  expect lines[1].ends_with("Z,HAW,0,Theo Bell,removed")
    and lines[2].ends_with("Z,HAW,23,Jordan Okafor,aired")
}

test "either option works alone" {
  set_up_studio()
  is_out = each(true, false)
  Env.arguments.remove_range(if is_out { 4 } else { 2 }, if is_out { 6 } else { 4 })
  status = run_desk("okafor\r", () => {
    wait(1s)
    if is_out { expect in_output() == okafor_line }
    press(ctrl_q)
  })

  expect status == 0 and io.exists(out_path) == is_out and io.exists(log_path) != is_out
  if not is_out { expect logged() == ["Jordan Okafor aired after 4s"] }
}

test "Ctrl-N's caption goes next, and is then an ordinary one" {
  set_up_studio()
  _ = run_desk("okafor\rbell\rwhitfield\r", () => {
    var seen = List<Text>()
    for step in 0..1700 {
      if step == 100 { press("maric{ctrl_n}") }
      if step == 110 {
        expect shows_row("part of a name or number")
        expect queued() == ["Luka Marić", "Theo Bell", "Andre Whitfield"]
        expect screen().count("held: after #3 Luka Marić") == 2
      }

      wait(10ms)
      seen.push(in_output())
    }

    for line in [okafor_line, maric_line, bell_line, whitfield_line] {
      expect 400 <= seen.count(text => text == line) <= 406
    }

    seen.dedup()
    expect seen == ["", okafor_line, maric_line, bell_line, whitfield_line, ""]
    expect logged() == [
      "Jordan Okafor aired after 4s",
      "Luka Marić aired after 4s",
      "Theo Bell aired after 4s",
      "Andre Whitfield aired after 4s",
    ]
    press(ctrl_q)
  })
}

test "a later Ctrl-N goes ahead of an earlier one, and Enter still adds at the back" {
  set_up_studio()
  play("okafor\rbell\r", () => {
    wait(200ms)
    press("maric{ctrl_n}whitfield{ctrl_n}ostergaard\r")
    wait(100ms)
    expect queued() == ["Andre Whitfield", "Luka Marić", "Theo Bell", "Nils Østergaard"]
  })
}

test "on an idle desk, Ctrl-N's caption goes up at the next tick" {
  set_up_studio()
  _ = run_desk("", () => {
    press("bell{ctrl_n}", after: 75ms)
    wait(110ms)
    expect in_output() == bell_line
    wait(4100ms)
    expect in_output() == "" and logged() == ["Theo Bell aired after 4s"]
    press(ctrl_q)
  })
}

test "Ctrl-N's caption for the bench stays first while others pass it" {
  set_up_studio()
  _ = run_desk("okafor\rbell\rwhitfield\r", () => {
    wait(200ms)
    press("sam johnson{ctrl_n}")
    wait(3700ms)
    expect queued() == ["Sam Johnson", "Theo Bell", "Andre Whitfield"]
    expect shows_row("held: not on court") and in_output() == okafor_line
    wait(300ms)
    expect queued() == ["Sam Johnson", "Andre Whitfield"] and in_output() == bell_line
    wait(800ms)
    add_to_feed("sub HAW 34 33")
    for (pause, name) in [
      (2900ms, "Bell"),
      (300ms, "Johnson"),
      (3700ms, "Johnson"),
      (300ms, "Whit"),
    ] {
      wait(pause)
      expect in_output().contains(name)
    }

    press(ctrl_q)
  })
}

test "Ctrl-N queues nobody with nothing typed, with no match or after Ctrl-Q" {
  set_up_studio()
  status = run_desk("okafor\rbell\r", () => {
    wait(200ms)
    press("{ctrl_n}zzzz{ctrl_n}")
    wait(200ms)
    expect queued() == ["Theo Bell"] and shows_row("zzzz")
    press("\x1b{ctrl_q}maric{ctrl_n}")
    wait(200ms)
    expect shows_row("Queue (0)") and shows_row("#3 Luka Marić")
  })

  expect status == 0 and logged() == ["Theo Bell removed", "Jordan Okafor aired after 4s"]
}

test "Ctrl-N takes the player who was picked and clears the mark, and the help line has it" {
  set_up_studio()
  play("okafor\rbell\r", () => {
    wait(200ms)
    press("\t23{down}{ctrl_n}")
    wait(200ms)
    expect queued() == ["Mike Jones", "Theo Bell"]
    expect screen().lines()[23]
      == "↑↓ pick  Enter add  Ctrl-N next  Esc clear  Tab mark  Ctrl-X remove  Ctrl-Q quit"
    press(ctrl_x)
    wait(200ms)
    expect shows_row("No queued caption is marked") and queued().size == 2
  })
}

test "a caption that Ctrl-N moves while a replay holds the queue goes first, and has one row" {
  set_up_studio()
  _ = run_desk("", () => {
    add_to_feed("replay {Clock.now()} {Clock.now() + 5s}")
    press("okafor\rbell\rwhitfield\rwhitfield{ctrl_n}")
    wait(18s)
    expect logged() == [
      "Andre Whitfield aired after 4s",
      "Jordan Okafor aired after 4s",
      "Theo Bell aired after 4s",
    ]
    press(ctrl_q)
  })
}

fn set_up_namesakes(court: Str) {
  set_up_studio()
  added = "HAW,55,Isaiah Hartenstein\nHAW,4,Josh Hart\n"
    + "HAW,6,Jalen Williamson\nHAW,8,Jalen Williams\n"
  Fs.write_file("roster.csv", concat([demo_roster, added]))
  add_to_feed("lineup HAW {court}")
}

test "of two on court who match alike, Enter airs the one whose whole word was typed" {
  set_up_namesakes("55 4 6 8 33")
  (typed, title) = each(
    ("hart", "#4 Josh Hart"),
    ("HART", "#4 Josh Hart"),
    ("haw hart", "#4 Josh Hart"),
    ("har", "#55 Isaiah Hartenstein"),
    ("williams", "#8 Jalen Williams"),
    ("Jalen Williams", "#8 Jalen Williams"),
  )
  play("{typed}\r", () => {
    wait(200ms)
    expect in_output() == "{title} · HAW\n"
  })
}

test "one whole word doesn't lift a player on the bench over one on court" {
  set_up_namesakes("55 6 0 3 33")
  (typed, title) = each(("hart", "#55 Isaiah Hartenstein"), ("williams", "#6 Jalen Williamson"))
  play("{typed}\r", () => {
    wait(200ms)
    expect in_output() == "{title} · HAW\n"
  })
}

test "a name that's typed in full is queued, even from the bench" {
  set_up_namesakes("55 6 0 3 33")
  play(each("jalen williams\r", "williams jalen\r"), () => {
    wait(200ms)
    expect queued() == ["Jalen Williams"] and shows_row("held: not on court") and in_output() == ""
  })
}

fn freeze_after(time: Duration) {
  wait(time)
  Cable.freeze()
}

test "Ctrl-C stops the captions at once while the terminal is frozen" {
  set_up_studio()
  status = run_desk("okafor\rbell\rmaric\r", () => {
    freeze_after(500ms)
    wait(500ms)
    press(ctrl_c)
    for _ in 0..1000 {
      wait(10ms)
      expect in_output() == ""
    }

    expect logged()
      == ["Jordan Okafor cut: quit after 1s", "Theo Bell removed", "Luka Marić removed"]
  })

  expect status == 130 and Terminal.mode is :normal
}

test "Ctrl-Q lets no other caption go up while the terminal is frozen" {
  set_up_studio()
  status = run_desk("okafor\rbell\rmaric\r", () => {
    freeze_after(1s)
    wait(500ms)
    press(ctrl_q)
    wait(2700ms)
    expect in_output() == ""
    expect logged() == ["Theo Bell removed", "Luka Marić removed", "Jordan Okafor aired after 4s"]
  })

  expect status == 0
}

test "Ctrl-X works while the terminal is frozen, which shows the desk as it is on recovering" {
  set_up_studio()
  play("okafor\rbell\rmaric\r", () => {
    freeze_after(1s)
    wait(500ms)
    press("\t{ctrl_x}")
    wait(3500ms)
    expect in_output() == maric_line and shows_on_air("Okafor")
    expect logged() == ["Theo Bell removed", "Jordan Okafor aired after 4s"]
    Cable.thaw()
    wait(50ms)
    expect shows_on_air("Marić") and shows_row("Queue (0)") and queued().is_empty()
  })
}

test "dropped frames are made up for, even if the terminal recovers just at a key or a tick" {
  set_up_studio()
  play("okafor\rbell\r", () => {
    freeze_after(1s)
    wait(4s)
    delay = each(0..=50) * 1ms
    press("zz", after: delay)
    wait(delay)
    Cable.thaw()
    wait(10ms)
    expect shows_on_air("Bell") and shows_row("Okafor aired") and shows_row("Nobody matches")
  })
}

test "a replay cuts a caption in time as the terminal freezes" {
  set_up_studio()
  play("okafor\r", () => {
    wait(100ms)
    add_to_feed("replay {Clock.now() + 2900ms} {Clock.now() + 5900ms}")
    freeze_after(2400ms)
    wait(310ms)
    expect in_output() == "" and logged()[0].starts_with("Jordan Okafor cut: replay")
  })
}

test "a sub cuts a caption at the next tick as the terminal freezes" {
  set_up_studio()
  play("okafor\r", () => {
    freeze_after(1s)
    wait(each(60ms, 110ms, 160ms))
    add_to_feed("sub HAW 23 33")
    wait(tick_interval)
    expect in_output() == ""
  })
}

type Act =
  | call(Shirt)
  | call_next(Shirt)
  | remove_first
  | sub(off: Shirt, on: Shirt)
  | replay(PauseTicks)
  | resize
  | resume
  | freeze
  | thaw

type Acts = List<(Act, PauseTicks)> where it.size <= 16

// What viewers and the log had at each tick, and what the screen showed after each recovery.
data Seen { output: Text, outcomes: List<Text>, screen: List<Text>? = none }

fn act_out(act: Act, can_freeze: Bool) {
  match act {
    :call(shirt) => press("haw {shirt.number}\r")
    :call_next(shirt) => press("haw {shirt.number}{ctrl_n}")
    :remove_first => press("\t{ctrl_x}")
    :sub(off, on) => type_into_feed("sub HAW {off.number} {on.number}\n")
    :replay(delay) => {
      start = Clock.now() + delay * tick_interval
      type_into_feed("replay {start} {start + 200ms}\n")
    }
    :resize => Signals.after(0s, :winch)
    :resume => Signals.after(0s, :cont)
    :freeze => if can_freeze { Cable.freeze() }
    :thaw => Cable.thaw()
  }
}

// Acts and looks halfway between ticks, and no hold ends at a tick, so that two runs can't differ
// by a rounding.
fn broadcast_seen(acts: Acts, ending: OrderlyEnding, can_freeze: Bool) -> List<Seen> {
  Fs.write_file("feed.txt", lineup)
  Fs.write_file("logs/asrun.csv", "")
  Stdout.out.clear()
  var seen = List<Seen>(), time = Clock.now() + 1s + tick_interval / 2
  act_out(:freeze, can_freeze)
  _ = run_desk("", () => {
    wait(time - Clock.now())
    for (act, pause) in acts {
      act_out(act, can_freeze)
      for _ in 0..=pause { seen.push(look(edit time, at_screen: act is :thaw)) }
    }

    act_out(:freeze, can_freeze)
    end_desk(ending)

    // Only the exit may wait for the terminal, so nothing is left to happen by then.
    for _ in 0..20 { seen.push(look(edit time, at_screen: false)) }
    if Cable.take_stall() is some(files) { expect files == ("", io.read_text(log_path)) }
  })

  seen
}

// The screen's third row is left out, since its bar shows even a microsecond.
fn look(edit time: Moment, at_screen: Bool) -> Seen {
  time += tick_interval
  wait(time - Clock.now())
  var seen = Seen {
    output: in_output(),
    outcomes: csv.rows(io.read_text(log_path), ',').map(cells => "{cells[4]} {cells[5]}"),
  }

  if at_screen {
    var rows = screen().lines().map(row => Text(row))
    _ = rows.remove(2)
    seen.screen = rows
  }

  seen
}

test "whenever the terminal freezes, the output, the log and the recovered screen are as ever" (
  acts: Acts,
  ending: OrderlyEnding,
) {
  set_time_limit(120s)
  set_up_studio()
  Env.arguments.append(["--hold", "425ms"])
  expect broadcast_seen(acts, ending, can_freeze: true)
    == broadcast_seen(acts, ending, can_freeze: false)
}

test "the desk empties the output, and then waits for a log that's locked for a moment" {
  set_up_studio()
  _ = run_desk("okafor\rbell\r", () => {
    _lock = io.lock(log_path)
    wait(5s)
    end_desk(each(:close_terminal, :ctrl_c, :terminate))
    wait(1ms)
    expect in_output() == ""
    wait(499ms)
  })

  expect logged() == ["Jordan Okafor aired after 4s", "Theo Bell cut: quit after 1s"]
  expect on_stderr() == ""
}

type LockedMs = Int where 0 <= it <= 4000

// A signal may come on top of that, as when the terminal is closed after Ctrl-C.
test "however the desk ends, its rows reach a log that's free within 2 seconds, or are printed then" (
  ending: OrderlyEnding,
  locked: LockedMs,
  later_signal: LockedMs?,
  has_failed_before: Bool,
) {
  set_up_studio()
  stop_time = Clock.now() + 2s
  (ended_at, _) = tasks.all(
    () => {
      _ = main()
      Clock.now()
    },
    () => {
      wait(1s)
      _lock = io.lock(log_path)
      press("sam johnson\rmorita\r" + if has_failed_before { "\t{ctrl_x}" } else { "" })
      wait(stop_time - Clock.now())
      end_desk(ending)
      if later_signal is some(delay) { Signals.after(delay * 1ms + 1ms, :hup) }
      wait(locked * 1ms)
    },
  )

  printed = on_stderr().lines().filter(line => line.ends_with(",removed"))
  if printed.is_empty() {
    expect logged() == ["Sam Johnson removed", "Kenji Morita removed"] and locked <= 2100
  } else {
    expect logged().is_empty() and printed.size == 2 and locked >= 2000
  }

  expect ended_at - stop_time <= min(locked * 1ms, 2s) + 100ms
}

// These tests run the real main on a fake terminal.
import tasks
import unix
import ./samples { ctrl_c, ctrl_q, ctrl_x, okafor_line }
import ./end_to_end/studio {
  OrderlyEnding, end_desk, in_output, log_path, logged, on_stderr, out_path, play, press, run_desk,
  set_up_studio, shows_on_air, still_on_air, wait,
}

with main

test "Ctrl-Q quits, and the terminal is put back" {
  // If the key were lost, the program would rightly keep running.
  run_as_written()
  press(ctrl_q, after: 1s)
  expect main() == 0 and Terminal.mode is :normal
  expect Stdout.out.contains("Find a player")
}

test "Ctrl-C isn't a success" {
  run_as_written()
  press(ctrl_c, after: 1s)
  expect main() == 130
}

test "the terminal is put back after SIGTERM" {
  run_as_written()  // If the signal were lost, the program would rightly keep running.
  Signals.after(1s, :term)
  _ = main()
  expect Terminal.mode is :normal and Signals.exit_signal == :term
}

test "it says so if there's no terminal" {
  Terminal.attached = false
  expect main() == 1 and Log.lines.any(line => line.contains("can't use the terminal"))
}

test "a mistake in the roster is reported with its line" {
  run_as_written()
  Fs.write_file("roster.csv", "team,number,name\nHAW,x,Ann\n")
  expect main() == 1
  expect Log.lines == ["cuedesk: can't read the roster: line 2: a jersey number has only digits"]
}

test "a roster with no players is refused" {
  run_as_written()
  Fs.write_file("roster.csv", "team,number,name\n")
  expect main() == 1 and Log.lines == ["cuedesk: can't read the roster: it has no players"]
}

test "--hold sets how long a caption stays" {
  run_as_written()
  Env.arguments.append(["--hold", "10s"])
  play("oka\r", () => {
    wait(9900ms)
    expect shows_on_air("Okafor")
    wait(300ms)
    expect shows_on_air("No caption")
  })
}

test "a hold of thousands of years doesn't break the screen" {
  run_as_written()
  Env.arguments.append(["--hold", "100000000h"])
  play("oka\r", () => {
    wait(1s)
    expect shows_on_air("Okafor")
  })
}

test "a hold of no time is refused" {
  Env.arguments.append(["--hold", "0s"])
  expect main() == 2
}

test "the output is emptied by Ctrl-C or a signal" {
  set_up_studio()
  signal: unix.SignalKind? = each(none, :term, :hup, :int, :quit)
  status = run_desk("okafor\rbell\r", () => {
    wait(1s)
    expect in_output() == okafor_line
    if signal is some(kind) { Signals.after(0s, kind) } else { press(ctrl_c) }
  })

  expect status == 130 and Signals.exit_signal == signal
  expect in_output() == "" and on_stderr() == ""
  expect logged() == ["Jordan Okafor cut: quit after 1s", "Theo Bell removed"]
}

test "after Ctrl-Q, the output is emptied once its caption has had its hold" {
  set_up_studio()
  status = run_desk("okafor\rbell\r", () => {
    wait(1s)
    press(ctrl_q)
    wait(2950ms)
    expect in_output() == okafor_line
  })

  expect status == 0 and in_output() == ""
  expect logged() == ["Theo Bell removed", "Jordan Okafor aired after 4s"]
}

test "a desk that ends with a caption in the output says so" {
  set_up_studio()
  (key, expected) = each((ctrl_q, 1), (ctrl_c, 130))
  status = run_desk("okafor\rbell\r", () => {
    wait(1s)
    io.rename("gfx", "moved")
    wait(5s)
    press(key)
  })

  expect status == expected
  expect logged() == ["Jordan Okafor aired with no end", "Theo Bell removed"]
  expect on_stderr().lines() == [
    `cuedesk: the output wasn't emptied: "gfx/caption.txt": no such file or folder`,
    "cuedesk: {still_on_air}",
  ]
}

test "a desk that ends with rows unwritten prints them" {
  set_up_studio()
  status = run_desk("okafor\rbell\r", () => {
    _lock = io.lock(log_path)
    wait(1s)
    press(ctrl_q)
    wait(6s)
  })

  expect status == 1 and in_output() == "" and logged().is_empty()
  lines = on_stderr().lines().map(line => Text(line))
  expect lines.size == 3
    and lines[0].starts_with("cuedesk: these rows weren't written to the log: ")
  expect lines[1].ends_with("Z,HAW,0,Theo Bell,removed")
    and lines[2].ends_with("Z,HAW,23,Jordan Okafor,aired")
}

test "either option works alone" {
  set_up_studio()
  is_out = each(true, false)
  Env.arguments.remove_range(if is_out { 4 } else { 2 }, if is_out { 6 } else { 4 })
  status = run_desk("okafor\r", () => {
    wait(1s)
    if is_out { expect in_output() == okafor_line }
    press(ctrl_q)
  })

  expect status == 0 and io.exists(out_path) == is_out and io.exists(log_path) != is_out
  if not is_out { expect logged() == ["Jordan Okafor aired after 4s"] }
}

test "the desk empties the output, and then waits for a log that's locked for a moment" {
  set_up_studio()
  _ = run_desk("okafor\rbell\r", () => {
    _lock = io.lock(log_path)
    wait(5s)
    end_desk(each(:close_terminal, :ctrl_c, :terminate))
    wait(1ms)
    expect in_output() == ""
    wait(499ms)
  })

  expect logged() == ["Jordan Okafor aired after 4s", "Theo Bell cut: quit after 1s"]
  expect on_stderr() == ""
}

type LockedMs = Int where 0 <= it <= 4000

// A signal may come on top of that, as when the terminal is closed after Ctrl-C.
test "however the desk ends, its rows reach a log that's free within 2 seconds, or are printed then" (
  ending: OrderlyEnding,
  locked: LockedMs,
  later_signal: LockedMs?,
  has_failed_before: Bool,
) {
  set_up_studio()
  stop_time = Clock.now() + 2s
  (ended_at, _) = tasks.all(
    () => {
      _ = main()
      Clock.now()
    },
    () => {
      wait(1s)
      _lock = io.lock(log_path)
      press("sam johnson\rmorita\r" + if has_failed_before { "\t{ctrl_x}" } else { "" })
      wait(stop_time - Clock.now())
      end_desk(ending)
      if later_signal is some(delay) { Signals.after(delay * 1ms + 1ms, :hup) }
      wait(locked * 1ms)
    },
  )

  printed = on_stderr().lines().filter(line => line.ends_with(",removed"))
  if printed.is_empty() {
    expect logged() == ["Sam Johnson removed", "Kenji Morita removed"] and locked <= 2100
  } else {
    expect logged().is_empty() and printed.size == 2 and locked >= 2000
  }

  expect ended_at - stop_time <= min(locked * 1ms, 2s) + 100ms
}

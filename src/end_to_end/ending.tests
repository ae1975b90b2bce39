// What each way of ending the desk leaves in the terminal, the output and the log.
import io
import tasks
import unix
import ../main
import ../samples { ctrl_c, ctrl_q, ctrl_x, okafor_line }
import ./studio {
  OrderlyEnding, end_desk, in_output, log_path, logged, on_stderr, press, run_desk, set_up_studio,
  still_on_air, wait,
}

with main

test "Ctrl-Q quits, and the terminal is put back" {
  // If the key were lost, the program would rightly keep running.
  run_as_written()
  press(ctrl_q, after: 1s)
  expect main.main() == 0 and Terminal.mode is :normal
  expect Stdout.out.contains("Find a player")
}

test "Ctrl-C isn't a success" {
  run_as_written()
  press(ctrl_c, after: 1s)
  expect main.main() == 130
}

test "the terminal is put back after SIGTERM" {
  run_as_written()  // If the signal were lost, the program would rightly keep running.
  Signals.after(1s, :term)
  _ = main.main()
  expect Terminal.mode is :normal and Signals.exit_signal == :term
}

test "the output is emptied by Ctrl-C or a signal" {
  set_up_studio()
  signal: unix.SignalKind? = each(none, :term, :hup, :int, :quit)
  status = run_desk("okafor\rbell\r", () => {
    wait(1s)
    expect in_output() == okafor_line
    if signal is some(kind) { Signals.after(0s, kind) } else { press(ctrl_c) }
  })

  expect status == 130 and Signals.exit_signal == signal
  expect in_output() == "" and on_stderr() == "" and io.list_names("gfx") == ["caption.txt"]
  expect logged() == ["Jordan Okafor cut: quit after 1s", "Theo Bell removed"]
}

test "after Ctrl-Q, the output is emptied once its caption has had its hold" {
  set_up_studio()
  status = run_desk("okafor\rbell\r", () => {
    wait(1s)
    press(ctrl_q)
    wait(2950ms)
    expect in_output() == okafor_line
  })

  expect status == 0 and in_output() == ""
  expect logged() == ["Theo Bell removed", "Jordan Okafor aired after 4s"]
}

test "a desk that ends with a caption in the output says so" {
  set_up_studio()
  (key, expected) = each((ctrl_q, 1), (ctrl_c, 130))
  status = run_desk("okafor\rbell\r", () => {
    wait(1s)
    io.rename("gfx", "moved")
    wait(5s)
    press(key)
  })

  expect status == expected
  expect logged() == ["Jordan Okafor aired with no end", "Theo Bell removed"]
  expect on_stderr().lines() == [
    `cuedesk: the output wasn't emptied: "gfx/caption.txt": no such file or folder`,
    "cuedesk: {still_on_air}",
  ]
}

test "a desk that ends with rows unwritten prints them" {
  set_up_studio()
  status = run_desk("okafor\rbell\r", () => {
    _lock = io.lock(log_path)
    wait(1s)
    press(ctrl_q)
    wait(6s)
  })

  expect status == 1 and in_output() == "" and logged().is_empty()
  lines = on_stderr().lines().map(line => Text(line))
  expect lines.size == 3
    and lines[0].starts_with("cuedesk: these rows weren't written to the log: ")
  expect lines[1].ends_with("Z,HAW,0,Theo Bell,removed")
    and lines[2].ends_with("Z,HAW,23,Jordan Okafor,aired")
}

test "a desk that can write neither file reports the output first, and then the rows" {
  set_up_studio()
  status = run_desk("okafor\rbell\r", () => {
    wait(1s)
    io.rename("gfx", "moved_gfx")
    io.rename("logs", "moved_logs")
    press(ctrl_c)
  })

  lines = on_stderr().lines().map(line => Text(line))
  expect status == 130 and lines.size == 5
  expect lines[0].starts_with("cuedesk: the output wasn't emptied: ")
  expect lines[1] == "cuedesk: {still_on_air}"
  expect lines[2].starts_with("cuedesk: these rows weren't written to the log: ")
  expect lines[3].ends_with("Z,,HAW,23,Jordan Okafor,cut: quit")
  expect lines[4].starts_with(",") and lines[4].ends_with("Z,HAW,0,Theo Bell,removed")
}

test "the desk empties the output, and then waits for a log that's locked for a moment" {
  set_up_studio()
  _ = run_desk("okafor\rbell\r", () => {
    _lock = io.lock(log_path)
    wait(5s)
    end_desk(each(:close_terminal, :ctrl_c, :terminate))
    wait(1ms)
    expect in_output() == ""
    wait(499ms)
  })

  expect logged() == ["Jordan Okafor aired after 4s", "Theo Bell cut: quit after 1s"]
  expect on_stderr() == ""
}

type LockedMs = Int where 0 <= it <= 4000

// A signal may come on top of that, as when the terminal is closed after Ctrl-C.
test "however the desk ends, its rows reach a log that's free within 2 seconds, or are printed then" (
  ending: OrderlyEnding,
  locked: LockedMs,
  later_signal: LockedMs?,
  has_failed_before: Bool,
) {
  set_up_studio()
  stop_time = Clock.now() + 2s
  (ended_at, _) = tasks.all(
    () => {
      _ = main.main()
      Clock.now()
    },
    () => {
      wait(1s)
      _lock = io.lock(log_path)
      press("sam johnson\rmorita\r" + if has_failed_before { "\t{ctrl_x}" } else { "" })
      wait(stop_time - Clock.now())
      end_desk(ending)
      if later_signal is some(delay) { Signals.after(delay * 1ms + 1ms, :hup) }
      wait(locked * 1ms)
    },
  )

  printed = on_stderr().lines().filter(line => line.ends_with(",removed"))
  if printed.is_empty() {
    expect logged() == ["Sam Johnson removed", "Kenji Morita removed"] and locked <= 2100
  } else {
    expect logged().is_empty() and printed.size == 2 and locked >= 2000
  }

  expect ended_at - stop_time <= min(locked * 1ms, 2s) + 100ms
}

// The log's rows, and what happens when its disk is missing, slow or failing.
import csv
import io
import ../main
import ../samples { bell_line, ctrl_c, ctrl_q, demo_roster, header_line, okafor_line }
import ./studio {
  add_to_feed, in_output, log_path, logged, moment, on_stderr, press, run_desk, set_up_studio,
  shows_on_air, shows_row, type_into_feed, wait,
}

with main

test "an old log is only added to, on a new line" {
  set_up_studio()
  Fs.write_file("roster.csv", concat([demo_roster, "HAW,8,\"Gary Trent, Jr.\"\n"]))
  add_to_feed("sub HAW 0 8")
  old_log = header_line + ",2027-01-07T20:15:30.000Z,HAW,0,Theo Bell,removed"
  Fs.write_file("logs/asrun.csv", old_log)
  _ = run_desk("trent\r", () => {
    wait(1s)
    expect in_output() == "#8 Gary Trent, Jr. · HAW\n"
    press(ctrl_q)
  })

  text = io.read_text(log_path)
  expect text.starts_with(old_log + "\n") and text.lines().size == 3
  expect text.ends_with("Z,HAW,8,\"Gary Trent, Jr.\",aired\n")
}

test "rows are kept while the log can't be written, and a deleted log starts again" {
  set_up_studio()
  status = run_desk("okafor\rbell\r", () => {
    io.rename("logs", "moved")
    wait(3900ms)
    expect in_output() == okafor_line and not shows_row("the log")
    wait(300ms)
    expect in_output() == bell_line and shows_row("Can't write the log")
    wait(5800ms)
    io.rename("moved", "logs")
    wait(110ms)
    expect logged() == ["Jordan Okafor aired after 4s", "Theo Bell aired after 4s"]
    expect not shows_row("the log")

    io.remove(log_path)
    press("maric\r")
    wait(4200ms)
    expect logged() == ["Luka Marić aired after 4s"]
    press(ctrl_q)
  })

  expect status == 0 and on_stderr() == ""
}

test "a log whose disk is slow holds up no caption, and loses no row" {
  set_up_studio()

  // The first two syncs are the header's.
  status = simulate(
    replay: "slow(Disk.sync_yielding, 3, 4s)",
    () => run_desk("okafor\rbell\rmaric\r", () => {
      wait(1s)
      type_into_feed("sub HAW 23 33\n")
      wait(1s)
      expect in_output() == bell_line and shows_on_air("Bell")
      type_into_feed("sub HAW 0 5\n")
      wait(1s)
      expect in_output().contains("Marić") and logged().size == 1
      press(ctrl_c)
      wait(10ms)
      expect in_output() == ""
    }),
  )

  expect status == 130
  expect logged() == [
    "Jordan Okafor cut: went off after 1s",
    "Theo Bell cut: went off after 1s",
    "Luka Marić cut: quit after 1s",
  ]
}

// The desk's hold is 100 ms, so the signal can come at any point in its captions' lives.
type SignalMs = Int where 0 <= it <= 400

test "whatever the disk does, and whenever a signal comes, each caption has one true row" (
  signal: SignalMs,
) {
  set_up_studio()
  Env.arguments.append(["--hold", "100ms"])
  _ = run_desk("okafor\rbell\rsam johnson\r", () => {
    wait(1ms)
    simulate(only: [:error, :slow], () => {
      Signals.after(signal * 1ms, :term)
      wait(10s)
    })
  })

  // Standard error can fail too, and then the desk can do no more than try.
  said = concat(Stderr.write.calls.map(call => call.args.bytes)).utf8_lossy()
  expect in_output() == "" or said.contains("the output wasn't emptied")
  printed = said.lines().filter(line => not line.starts_with("cuedesk: "))
  unwritten = printed.map(line => "{line}\n").join("")

  // If the disk is still failing at the end, the log may have the beginning of the printed rows.
  lines = io.read_text(log_path).lines().map(line => Text(line))
  kept = lines.filter(line => not printed.any(row => row.starts_with(line)))
  rows = csv.rows(kept.join("\n") + "\n" + unwritten, ',')[1..]
  expect rows.map(cells => cells[4]).sorted() == ["Jordan Okafor", "Sam Johnson", "Theo Bell"]
  for cells in rows {
    expect cells[0].is_empty() == (cells[5] == "removed")
    if cells[5] == "aired" and not cells[1].is_empty() {
      expect moment(cells[1]) - moment(cells[0]) >= 100ms
    }
  }
}

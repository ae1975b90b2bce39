// What the output holds while the desk runs, and what happens when it can't be written.
import io
import ../main
import ../samples {
  bell_line, ctrl_q, ctrl_x, header_line, maric_line, okafor_line, whitfield_line,
}
import ./studio {
  add_to_feed, clock_warning, in_output, log_path, logged, no_output, on_stderr, play, press,
  queued, replay_that_ended, run_desk, screen, set_up_studio, shows_on_air, shows_row, start_of_row,
  still_on_air, wait,
}

with main

test "the output is emptied at the start, and then holds each caption for its hold" {
  set_up_studio()
  Fs.write_file("gfx/caption.txt", bell_line)
  status = run_desk("", () => {
    expect in_output() == "" and io.read_text(log_path) == header_line
    press("okafor\rmaric\r")
    var seen = List<Text>()
    for _ in 0..900 {
      wait(10ms)
      seen.push(in_output())
    }

    for line in [okafor_line, maric_line] { expect 400 <= seen.count(text => text == line) <= 406 }
    seen.dedup()
    expect seen == ["", okafor_line, maric_line, ""]
    expect logged() == ["Jordan Okafor aired after 4s", "Luka Marić aired after 4s"]
    press(ctrl_q)
  })

  expect status == 0 and on_stderr() == ""
}

test "the output follows a sub and a replay" {
  set_up_studio()
  _ = run_desk("okafor\rbell\rwhitfield\rsam johnson\r", () => {
    wait(1s)
    add_to_feed("sub HAW 0 5")
    wait(100ms)
    press("\t\t{ctrl_x}")
    wait(900ms)
    expect in_output() == okafor_line
    add_to_feed("sub HAW 23 42")
    wait(60ms)
    expect in_output() == whitfield_line
    wait(940ms)
    add_to_feed("replay {Clock.now() - 1s} {Clock.now() + 10s}")
    wait(60ms)
    expect in_output() == ""
    expect logged() == [
      "Theo Bell pulled: went off",
      "Sam Johnson removed",
      "Jordan Okafor cut: went off after 2s",
      "Andre Whitfield cut: replay after 1s",
    ]
    press(ctrl_q)
  })
}

test "a line break in a name is a space in the output" {
  set_up_studio()
  line_break = each("\n", "\r\n", "\r", "\u{2028}")
  Fs.write_file("roster.csv", "team,number,name\nHAW,23,\"Jordan{line_break}Okafor\"\n")
  play("23\r", () => {
    wait(1s)
    expect in_output() == okafor_line
  })
}

test "captions wait for an output that can't be written, and subs still count" {
  set_up_studio()
  _ = run_desk("", () => {
    io.rename("gfx", "moved")
    press("okafor\rbell\r")
    wait(100ms)
    expect screen().count(no_output) == 2 and shows_on_air("No caption")
    expect shows_row(`Can't write the output: "gfx/caption.txt": no such file or folder`)
    expect logged().is_empty()
    add_to_feed("sub HAW 0 5")
    wait(4900ms)
    expect shows_row("Bell pulled: went off") and not shows_row("may still be on air")
    expect logged() == ["Theo Bell pulled: went off"]
    back_at = Clock.now()
    io.rename("moved", "gfx")
    wait(60ms)
    expect shows_on_air("Okafor") and not screen().contains("output")
    wait(3930ms)
    expect in_output() == okafor_line
    wait(150ms)
    expect in_output() == "" and shows_row("Okafor aired")
    expect logged() == ["Theo Bell pulled: went off", "Jordan Okafor aired after 4s"]
    expect back_at - 1ms <= start_of_row(2) <= back_at + 60ms
    press(ctrl_q)
  })
}

test "captions keep their places while the output is lost, and that's the first reason" {
  set_up_studio()
  play("", () => {
    io.rename("gfx", "moved")
    press("sam johnson\rokafor\rmaric\r")
    wait(1s)
    expect shows_on_air("No caption")
    io.rename("feed.txt", "moved.txt")
    wait(1s)
    expect screen().count(no_output) == 3 and shows_row("Feed lost")
    io.rename("moved.txt", "feed.txt")
    io.rename("moved", "gfx")
    wait(60ms)
    expect in_output() == okafor_line and queued() == ["Sam Johnson", "Luka Marić"]
  })
}

test "a caption that can't be taken out may still be on air, until a write succeeds" {
  set_up_studio()
  play("okafor\rbell\r", () => {
    wait(1s)
    io.rename("gfx", "moved")
    wait(2900ms)
    expect shows_on_air("Okafor") and not screen().contains("output")
    wait(250ms)
    expect shows_row(still_on_air) and shows_row(no_output)
    expect shows_on_air("No caption") and shows_row("Okafor aired")
    wait(2850ms)
    expect logged().is_empty()
    io.rename("moved", "gfx")
    wait(60ms)
    expect in_output() == bell_line and logged() == ["Jordan Okafor aired after 7s"]
    expect not shows_row(still_on_air) and not screen().contains("output")
  })
}

test "a full disk doesn't keep the last caption on air" {
  set_up_studio()
  _ = run_desk("okafor\rbell\r", () => {
    wait(1s)
    Fs.max_file_size = 0
    wait(4s)
    expect in_output() == "" and shows_row(no_output) and not shows_row(still_on_air)
    press(ctrl_q)
  })
}

test "the output's warnings stand above every other" {
  set_up_studio()
  Terminal.columns = 100
  play("okafor\rbell\rmaric\r", () => {
    wait(1s)
    io.rename("logs", "moved_logs")
    press("\t{ctrl_x}")
    io.rename("gfx", "moved_gfx")
    add_to_feed("oops\n{replay_that_ended(1h)}")
    wait(3500ms)
    press("maric\r")
    wait(100ms)
    expect shows_row("1. #3 Luka Marić") and shows_row(no_output)
    bottom = [
      still_on_air,
      "Can't write the output",
      "Can't write the log",
      "Feed: 3 lines read",
      "Feed line 2: expected lineup",
      clock_warning,
      "#3 Luka Marić is already queued.",
      "↑↓ pick",
    ]
    for row, text in bottom { expect screen().lines()[16 + row].contains(text) }
  })
}

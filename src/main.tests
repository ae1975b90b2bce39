// Starting the desk: its options, its roster and its terminal. The rest is in end_to_end/.
import ./end_to_end/studio {
  in_output, log_path, logged, out_path, play, press, run_desk, set_up_studio, shows_on_air, wait,
}
import ./samples { bell_line, ctrl_q, header_line, okafor_line }

with main

test "it says so if there's no terminal" {
  Terminal.attached = false
  expect main() == 1 and Log.lines.any(line => line.contains("can't use the terminal"))
}

test "a desk with no terminal has still emptied the output and begun the log, and leaves no lock" {
  set_up_studio()
  Fs.write_file("gfx/caption.txt", bell_line)
  Terminal.attached = false
  expect main() == 1 and Log.lines.size == 1 and Log.lines[0].contains("can't use the terminal")
  expect in_output() == "" and io.read_text(log_path) == header_line
  expect io.list_names("gfx") == ["caption.txt"]
}

test "a mistake in the roster is reported with its line" {
  run_as_written()
  Fs.write_file("roster.csv", "team,number,name\nHAW,x,Ann\n")
  expect main() == 1
  expect Log.lines == ["cuedesk: can't read the roster: line 2: a jersey number has only digits"]
}

test "a roster with no players is refused" {
  run_as_written()
  Fs.write_file("roster.csv", "team,number,name\n")
  expect main() == 1 and Log.lines == ["cuedesk: can't read the roster: it has no players"]
}

test "--hold sets how long a caption stays" {
  run_as_written()
  Env.arguments.append(["--hold", "10s"])
  play("oka\r", () => {
    wait(9900ms)
    expect shows_on_air("Okafor")
    wait(300ms)
    expect shows_on_air("No caption")
  })
}

test "a hold of thousands of years doesn't break the screen" {
  run_as_written()
  Env.arguments.append(["--hold", "100000000h"])
  play("oka\r", () => {
    wait(1s)
    expect shows_on_air("Okafor")
  })
}

test "a hold of no time is refused" {
  Env.arguments.append(["--hold", "0s"])
  expect main() == 2
}

test "either option works alone" {
  set_up_studio()
  is_out = each(true, false)
  Env.arguments.remove_range(if is_out { 4 } else { 2 }, if is_out { 6 } else { 4 })
  status = run_desk("okafor\r", () => {
    wait(1s)
    if is_out { expect in_output() == okafor_line }
    press(ctrl_q)
  })

  expect status == 0 and io.exists(out_path) == is_out and io.exists(log_path) != is_out
  if not is_out { expect logged() == ["Jordan Okafor aired after 4s"] }
}

// Ctrl-N and Ctrl-Z. The keys that end the desk are in ending.tests.
import ../main
import ../samples {
  bell_line, ctrl_n, ctrl_q, ctrl_x, down, maric_line, okafor_line, whitfield_line,
}
import ./studio {
  add_to_feed, in_output, logged, play, press, queued, run_desk, screen, set_up_studio, shows_row,
  wait,
}

with main

test "Ctrl-N's caption goes next, and is then an ordinary one" {
  set_up_studio()
  _ = run_desk("okafor\rbell\rwhitfield\r", () => {
    var seen = List<Text>()
    for step in 0..1700 {
      if step == 100 { press("maric{ctrl_n}") }
      if step == 110 {
        expect shows_row("part of a name or number")
        expect queued() == ["Luka Marić", "Theo Bell", "Andre Whitfield"]
        expect screen().count("held: after #3 Luka Marić") == 2
      }

      wait(10ms)
      seen.push(in_output())
    }

    for line in [okafor_line, maric_line, bell_line, whitfield_line] {
      expect 400 <= seen.count(text => text == line) <= 406
    }

    seen.dedup()
    expect seen == ["", okafor_line, maric_line, bell_line, whitfield_line, ""]
    expect logged() == [
      "Jordan Okafor aired after 4s",
      "Luka Marić aired after 4s",
      "Theo Bell aired after 4s",
      "Andre Whitfield aired after 4s",
    ]
    press(ctrl_q)
  })
}

test "a later Ctrl-N goes ahead of an earlier one, and Enter still adds at the back" {
  set_up_studio()
  play("okafor\rbell\r", () => {
    wait(200ms)
    press("maric{ctrl_n}whitfield{ctrl_n}ostergaard\r")
    wait(100ms)
    expect queued() == ["Andre Whitfield", "Luka Marić", "Theo Bell", "Nils Østergaard"]
  })
}

test "on an idle desk, Ctrl-N's caption goes up at the next tick" {
  set_up_studio()
  _ = run_desk("", () => {
    press("bell{ctrl_n}", after: 75ms)
    wait(110ms)
    expect in_output() == bell_line
    wait(4100ms)
    expect in_output() == "" and logged() == ["Theo Bell aired after 4s"]
    press(ctrl_q)
  })
}

test "Ctrl-N's caption for the bench stays first while others pass it" {
  set_up_studio()
  _ = run_desk("okafor\rbell\rwhitfield\r", () => {
    wait(200ms)
    press("sam johnson{ctrl_n}")
    wait(3700ms)
    expect queued() == ["Sam Johnson", "Theo Bell", "Andre Whitfield"]
    expect shows_row("held: not on court") and in_output() == okafor_line
    wait(300ms)
    expect queued() == ["Sam Johnson", "Andre Whitfield"] and in_output() == bell_line
    wait(800ms)
    add_to_feed("sub HAW 34 33")
    for (pause, name) in [
      (2900ms, "Bell"),
      (300ms, "Johnson"),
      (3700ms, "Johnson"),
      (300ms, "Whit"),
    ] {
      wait(pause)
      expect in_output().contains(name)
    }

    press(ctrl_q)
  })
}

test "Ctrl-N queues nobody with nothing typed, with no match or after Ctrl-Q" {
  set_up_studio()
  status = run_desk("okafor\rbell\r", () => {
    wait(200ms)
    press("{ctrl_n}zzzz{ctrl_n}")
    wait(200ms)
    expect queued() == ["Theo Bell"] and shows_row("zzzz")
    press("\x1b{ctrl_q}maric{ctrl_n}")
    wait(200ms)
    expect shows_row("Queue (0)") and shows_row("#3 Luka Marić")
  })

  expect status == 0 and logged() == ["Theo Bell removed", "Jordan Okafor aired after 4s"]
}

test "Ctrl-N takes the player who was picked and clears the mark, and the help line has it" {
  set_up_studio()
  play("okafor\rbell\r", () => {
    wait(200ms)
    press("\t23{down}{ctrl_n}")
    wait(200ms)
    expect queued() == ["Mike Jones", "Theo Bell"]
    expect screen().lines()[23]
      == "↑↓ pick  Enter add  Ctrl-N next  Esc clear  Tab mark  Ctrl-X remove  Ctrl-Q quit"
    press(ctrl_x)
    wait(200ms)
    expect shows_row("No queued caption is marked") and queued().size == 2
  })
}

test "a caption that Ctrl-N moves while a replay holds the queue goes first, and has one row" {
  set_up_studio()
  _ = run_desk("", () => {
    add_to_feed("replay {Clock.now()} {Clock.now() + 5s}")
    press("okafor\rbell\rwhitfield\rwhitfield{ctrl_n}")
    wait(18s)
    expect logged() == [
      "Andre Whitfield aired after 4s",
      "Jordan Okafor aired after 4s",
      "Theo Bell aired after 4s",
    ]
    press(ctrl_q)
  })
}

test "Ctrl-Z doesn't suspend the desk" {
  run_as_written()
  play("\x1a", () => { wait(1s) })

  // It leaves the full screen only at the end.
  expect Stdout.out.utf8_lossy().count("\x1b[?1049l") == 1
}

// The terminal takes no output for a while, but still sends keys.
import csv
import io
import ../broadcast { tick_interval }
import ../main { Cable }
import ../samples { Shirt, ctrl_c, ctrl_n, ctrl_q, ctrl_x, lineup, maric_line }
import ./studio {
  OrderlyEnding, PauseTicks, add_to_feed, end_desk, in_output, log_path, logged, play, press,
  queued, run_desk, screen, set_up_studio, shows_on_air, shows_row, type_into_feed, wait,
}

with main

fn freeze_after(time: Duration) {
  wait(time)
  Cable.freeze()
}

test "Ctrl-C stops the captions at once while the terminal is frozen" {
  set_up_studio()
  status = run_desk("okafor\rbell\rmaric\r", () => {
    freeze_after(500ms)
    wait(500ms)
    press(ctrl_c)
    for _ in 0..1000 {
      wait(10ms)
      expect in_output() == ""
    }

    expect logged()
      == ["Jordan Okafor cut: quit after 1s", "Theo Bell removed", "Luka Marić removed"]
  })

  expect status == 130 and Terminal.mode is :normal
}

test "Ctrl-Q lets no other caption go up while the terminal is frozen" {
  set_up_studio()
  status = run_desk("okafor\rbell\rmaric\r", () => {
    freeze_after(1s)
    wait(500ms)
    press(ctrl_q)
    wait(2700ms)
    expect in_output() == ""
    expect logged() == ["Theo Bell removed", "Luka Marić removed", "Jordan Okafor aired after 4s"]
  })

  expect status == 0
}

test "Ctrl-X works while the terminal is frozen, which shows the desk as it is on recovering" {
  set_up_studio()
  play("okafor\rbell\rmaric\r", () => {
    freeze_after(1s)
    wait(500ms)
    press("\t{ctrl_x}")
    wait(3500ms)
    expect in_output() == maric_line and shows_on_air("Okafor")
    expect logged() == ["Theo Bell removed", "Jordan Okafor aired after 4s"]
    Cable.thaw()
    wait(50ms)
    expect shows_on_air("Marić") and shows_row("Queue (0)") and queued().is_empty()
  })
}

test "dropped frames are made up for, even if the terminal recovers just at a key or a tick" {
  set_up_studio()
  play("okafor\rbell\r", () => {
    freeze_after(1s)
    wait(4s)
    delay = each(0..=50) * 1ms
    press("zz", after: delay)
    wait(delay)
    Cable.thaw()
    wait(10ms)
    expect shows_on_air("Bell") and shows_row("Okafor aired") and shows_row("Nobody matches")
  })
}

test "a replay cuts a caption in time as the terminal freezes" {
  set_up_studio()
  play("okafor\r", () => {
    wait(100ms)
    add_to_feed("replay {Clock.now() + 2900ms} {Clock.now() + 5900ms}")
    freeze_after(2400ms)
    wait(310ms)
    expect in_output() == "" and logged()[0].starts_with("Jordan Okafor cut: replay")
  })
}

test "a sub cuts a caption at the next tick as the terminal freezes" {
  set_up_studio()
  play("okafor\r", () => {
    freeze_after(1s)
    wait(each(60ms, 110ms, 160ms))
    add_to_feed("sub HAW 23 33")
    wait(tick_interval)
    expect in_output() == ""
  })
}

type Act =
  | call(Shirt)
  | call_next(Shirt)
  | remove_first
  | sub(off: Shirt, on: Shirt)
  | replay(PauseTicks)
  | resize
  | resume
  | freeze
  | thaw

type Acts = List<(Act, PauseTicks)> where it.size <= 16

// What viewers and the log had at each tick, and what the screen showed after each recovery.
data Seen { output: Text, outcomes: List<Text>, screen: List<Text>? = none }

fn act_out(act: Act, can_freeze: Bool) {
  match act {
    :call(shirt) => press("haw {shirt.number}\r")
    :call_next(shirt) => press("haw {shirt.number}{ctrl_n}")
    :remove_first => press("\t{ctrl_x}")
    :sub(off, on) => type_into_feed("sub HAW {off.number} {on.number}\n")
    :replay(delay) => {
      start = Clock.now() + delay * tick_interval
      type_into_feed("replay {start} {start + 200ms}\n")
    }
    :resize => Signals.after(0s, :winch)
    :resume => Signals.after(0s, :cont)
    :freeze => if can_freeze { Cable.freeze() }
    :thaw => Cable.thaw()
  }
}

// Acts and looks halfway between ticks, and no hold ends at a tick, so that two runs can't differ
// by a rounding.
fn broadcast_seen(acts: Acts, ending: OrderlyEnding, can_freeze: Bool) -> List<Seen> {
  Fs.write_file("feed.txt", lineup)
  Fs.write_file("logs/asrun.csv", "")
  Stdout.out.clear()
  var seen = List<Seen>(), time = Clock.now() + 1s + tick_interval / 2
  act_out(:freeze, can_freeze)
  _ = run_desk("", () => {
    wait(time - Clock.now())
    for (act, pause) in acts {
      act_out(act, can_freeze)
      for _ in 0..=pause { seen.push(look(edit time, at_screen: act is :thaw)) }
    }

    act_out(:freeze, can_freeze)
    end_desk(ending)

    // Only the exit may wait for the terminal, so nothing is left to happen by then.
    for _ in 0..20 { seen.push(look(edit time, at_screen: false)) }
    if Cable.take_stall() is some(files) { expect files == ("", io.read_text(log_path)) }
  })

  seen
}

// The screen's third row is left out, since its bar shows even a microsecond.
fn look(edit time: Moment, at_screen: Bool) -> Seen {
  time += tick_interval
  wait(time - Clock.now())
  var seen = Seen {
    output: in_output(),
    outcomes: csv.rows(io.read_text(log_path), ',').map(cells => "{cells[4]} {cells[5]}"),
  }

  if at_screen {
    var rows = screen().lines().map(row => Text(row))
    _ = rows.remove(2)
    seen.screen = rows
  }

  seen
}

test "whenever the terminal freezes, the output, the log and the recovered screen are as ever" (
  acts: Acts,
  ending: OrderlyEnding,
) {
  set_time_limit(120s)
  set_up_studio()
  Env.arguments.append(["--hold", "425ms"])
  expect broadcast_seen(acts, ending, can_freeze: true)
    == broadcast_seen(acts, ending, can_freeze: false)
}

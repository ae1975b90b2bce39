// Captions make way for replays, whether those are known ahead or announced late.
import ../broadcast { tick_interval }
import ../main
import ../samples { ctrl_q, okafor_line }
import ./studio {
  add_to_feed, in_output, logged, play, press, run_desk, screen, set_up_studio, shows_on_air,
  shows_row, start_of_row, type_into_feed, wait,
}

with main

test "the operator, the scorer and the replays act together" {
  run_as_written()  // The steps look at the screen at exact times.
  play("", () => {
    add_to_feed("replay {Clock.now() + 6s} {Clock.now() + 9s}")
    press("oka\rmaric\r33\r")
    wait(3900ms)
    expect shows_on_air("Okafor") and screen().contains("Queue (2)")
    wait(300ms)
    expect shows_on_air("No caption") and screen().contains("held: won't fit")

    add_to_feed("sub HAW 3 33")
    wait(4700ms)
    expect shows_on_air("No caption")
      and screen().contains("REPLAY")
      and screen().contains("Queue (1)")
    wait(200ms)
    expect shows_on_air("Johnson")
    add_to_feed("sub HAW 33 0")
    wait(100ms)
    expect shows_on_air("No caption")
  })
}

// A replay starts at any moment between two ticks, and may be over before the next one.
type NoticeMs = Int where 100 <= it <= 600
type LengthMs = Int where 1 <= it <= 200

test "the screen is clear all through a replay that's announced late" (
  notice: NoticeMs,
  length: LengthMs,
) {
  run_as_written()
  play("oka\rmaric\r", () => {
    wait(100ms)
    expect shows_on_air("Okafor")
    start = Clock.now() + notice * 1ms
    end = start + length * 1ms
    add_to_feed("replay {start} {end}")
    wait(notice * 1ms)
    while Clock.now() < end {
      expect shows_on_air("No caption")
      wait(25ms)
    }

    wait(100ms)
    expect shows_on_air("Marić") and shows_row("Okafor cut: replay")
  })
}

test "a replay that's over when it's first read cuts no caption" {
  run_as_written()
  play("oka\r", () => {
    wait(1025ms)
    add_to_feed("replay {Clock.now() - 8s} {Clock.now()}")
    wait(2900ms)
    expect shows_on_air("Okafor")
    wait(300ms)
    expect shows_row("Okafor aired")
  })
}

// Announces a replay of 2 seconds, and queues Okafor. Returns the time of the first tick at which
// he could go up, which is `lead` before the replay. The steps of a test begin on a tick.
fn queue_okafor_before_replay(lead: Duration) -> Moment {
  first_chance = Clock.now() + 2 * tick_interval
  type_into_feed("replay {first_chance + lead} {first_chance + lead + 2s}\n")
  press("okafor\r", after: tick_interval * 3 / 2)
  wait(tick_interval * 3 / 2)
  first_chance
}

test "a caption won't fit with 0.3 seconds to spare before a replay" {
  set_up_studio()
  _ = run_desk("", () => {
    replay_end = queue_okafor_before_replay(4300ms) + 6300ms
    wait(100ms)
    expect shows_row("held: won't fit") and in_output() == ""
    wait(11s)
    expect logged() == ["Jordan Okafor aired after 4s"]
    expect replay_end - 1ms <= start_of_row(1) <= replay_end + tick_interval
    press(ctrl_q)
  })
}

test "a caption with 0.36 seconds to spare has its hold after a write of a tenth of a second" {
  set_up_studio()
  _ = run_desk("", () => {
    written_at = queue_okafor_before_replay(4360ms) + 100ms
    simulate(replay: "slow(Disk.write_at, 1, 100ms)", () => wait(200ms))
    wait(written_at + 3999ms - Clock.now())
    expect in_output() == okafor_line
    wait(100ms)
    expect in_output() == "" and logged() == ["Jordan Okafor aired after 4s"]
    expect written_at - 1ms <= start_of_row(1) <= written_at + 1ms
    press(ctrl_q)
  })
}

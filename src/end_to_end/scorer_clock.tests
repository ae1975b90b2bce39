// The warning that the scorer's clock may be wrong.
import io
import ../main
import ../samples { lineup }
import ./studio {
  add_to_feed, clock_warning, play, press, replay_that_ended, set_up_demo, shows_on_air, shows_row,
  wait,
}

with main

test "an added replay that's long over brings a warning, which stays until the next one" {
  first = replay_that_ended(1h) + "\n"
  set_up_demo(lineup + first)
  play("", () => {
    expect not shows_row(clock_warning)
    add_to_feed(replay_that_ended(5s))
    wait(60ms)
    expect shows_row("3 lines read") and not shows_row(clock_warning)

    add_to_feed(replay_that_ended(90s))
    wait(60ms)
    warning = "A replay came in 1m31s {clock_warning}"  // The tick comes a little later.
    expect shows_row(warning) and not shows_row("Feed line")
    press("okafor\r")
    wait(100ms)
    expect shows_on_air("Okafor")

    io.save("feed.txt", io.read_text("feed.txt").replace(first, ""))
    wait(5s)
    expect shows_row("3 lines read") and shows_row(warning)
    add_to_feed("replay {Clock.now() + 20s} {Clock.now() + 25s}")
    wait(60ms)
    expect not shows_row(clock_warning)
  })
}

test "a feed that's missing at the start brings no warning for the replays that it comes with" {
  run_as_written()
  io.remove("feed.txt")
  play("", () => {
    io.save("feed.txt", lineup + replay_that_ended(1h) + each("", "\n"))
    wait(1s)
    expect shows_row("2 lines read") and not shows_row(clock_warning)
  })
}

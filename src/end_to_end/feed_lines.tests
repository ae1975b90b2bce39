// The scorer adds lines to the feed, some with comments or mistakes.
import io
import ../broadcast { tick }
import ../desk
import ../main
import ../samples { ctrl_q, demo_roster, jersey, lineup, sample_roster }
import ./studio {
  add_to_feed, logged, play, press, queue_every_shirt, run_desk, screen, set_up_demo, set_up_studio,
  shows_on_air, shows_row, wait,
}

with main

test "a caption that has had its hold has aired, even if its player goes off before the tick" {
  run_as_written()
  var state = broadcast.start(sample_roster(), 4s, "feed.txt")
  queue_every_shirt(edit state)
  tick(edit state, "feed.txt")
  start = state.app.desk.on_air?.since
  wait(4010ms)
  add_to_feed("sub HAW 23 33")
  tick(edit state, "feed.txt")
  expect state.app.desk.history
    == [desk.Entry { player: jersey("HAW", "23"), outcome: :aired, start }]
}

test "a number in a lineup's comment isn't on court" {
  set_up_demo("lineup HAW 0 3 11 33 34 # 23 is out\n")
  play("okafor\r", () => {
    wait(1s)
    expect shows_on_air("No caption") and shows_row("held: not on court")
    expect not shows_row("Feed line")
  })
}

test "a sub and a replay count with a comment, but #7 doesn't start one" {
  set_up_demo()
  play("bell\rokafor\r", () => {
    wait(1s)
    add_to_feed("sub HAW 23 33 #fouls")
    add_to_feed("replay {Clock.now() + 20s} {Clock.now() + 25s} # dunk")
    wait(60ms)
    expect shows_row("Okafor pulled: went off") and shows_row("for 5.0s")
    expect not shows_row("Feed line")
    add_to_feed("lineup OWL #00 #7")
    wait(60ms)
    expect shows_row("Feed line 4: the roster has no ##00 for OWL")
  })
}

test "the feed can't name a team that would start a comment" {
  set_up_demo(lineup + "lineup #A 1\n")
  Fs.write_file("roster.csv", concat([demo_roster, "#A,1,Ann Lee\n"]))
  play("ann lee\r", () => {
    wait(100ms)
    expect shows_row("Feed line 2: expected lineup TEAM N..., sub TEAM OFF ON or replay START END")
    expect shows_row("1. #1 Ann Lee") and shows_row("held: not on court")
  })
}

test "mistakes in the feed are shown" {
  run_as_written()
  play("", () => {
    add_to_feed("oops\nsub HAW 3 99")
    wait(100ms)
    expect screen().contains("Feed line 3 (and 1 earlier): the roster has no #99 for HAW")
  })
}

test "a sub for a player who was already on court is reported until it's mended" {
  set_up_studio()
  _ = run_desk("okafor\rbell\r", () => {
    wait(1s)
    add_to_feed("sub HAW 0 23")
    wait(60ms)
    expect shows_row("Feed line 2: #23 of HAW was already on court")
    wait(3100ms)
    expect logged() == ["Theo Bell pulled: went off", "Jordan Okafor aired after 4s"]
    io.save("feed.txt", lineup + "sub HAW 0 33\n")
    wait(600ms)
    expect not shows_row("Feed line")
    press(ctrl_q)
  })
}

test "a sub of a player for themselves is reported, and costs nobody the air" {
  set_up_studio()
  _ = run_desk("okafor\rbell\r", () => {
    wait(1s)
    add_to_feed("sub HAW 23 23")
    wait(60ms)
    expect shows_row("Feed line 2: #23 of HAW was already on court")
    wait(7200ms)
    expect logged() == ["Jordan Okafor aired after 4s", "Theo Bell aired after 4s"]
    press(ctrl_q)
  })
}

test "a lineup that names a player twice is reported, and other lines say what they did" {
  set_up_studio()
  (line, message, count) = each(
    ("lineup HAW 0 3 11 23 23", "Feed line 2: #23 of HAW is named twice", 4),
    ("sub HAW 5 23", "Feed line 2: #5 of HAW wasn't on court", 5),
    ("lineup HAW 0 3 11 23 34", "↑↓ pick", 5),
  )
  _ = run_desk("", () => {
    add_to_feed(line)
    wait(60ms)
    expect screen().cut_text("Feed: 2 lines read").1?.trim().starts_with(message) == true
    expect screen().count("HAW on court") == count
    press(ctrl_q)
  })
}

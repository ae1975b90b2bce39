// Which player Enter queues when one name begins with another.
import ../main
import ../samples { demo_roster }
import ./studio { add_to_feed, in_output, play, queued, set_up_studio, shows_row, wait }

with main

fn set_up_namesakes(court: Str) {
  set_up_studio()
  added = "HAW,55,Isaiah Hartenstein\nHAW,4,Josh Hart\n"
    + "HAW,6,Jalen Williamson\nHAW,8,Jalen Williams\n"
  Fs.write_file("roster.csv", concat([demo_roster, added]))
  add_to_feed("lineup HAW {court}")
}

test "of two on court who match alike, Enter airs the one whose whole word was typed" {
  set_up_namesakes("55 4 6 8 33")
  (typed, title) = each(
    ("hart", "#4 Josh Hart"),
    ("HART", "#4 Josh Hart"),
    ("haw hart", "#4 Josh Hart"),
    ("har", "#55 Isaiah Hartenstein"),
    ("williams", "#8 Jalen Williams"),
    ("Jalen Williams", "#8 Jalen Williams"),
  )
  play("{typed}\r", () => {
    wait(200ms)
    expect in_output() == "{title} · HAW\n"
  })
}

test "one whole word doesn't lift a player on the bench over one on court" {
  set_up_namesakes("55 6 0 3 33")
  (typed, title) = each(("hart", "#55 Isaiah Hartenstein"), ("williams", "#6 Jalen Williamson"))
  play("{typed}\r", () => {
    wait(200ms)
    expect in_output() == "{title} · HAW\n"
  })
}

test "a name that's typed in full is queued, even from the bench" {
  set_up_namesakes("55 6 0 3 33")
  play(each("jalen williams\r", "williams jalen\r"), () => {
    wait(200ms)
    expect queued() == ["Jalen Williams"] and shows_row("held: not on court") and in_output() == ""
  })
}

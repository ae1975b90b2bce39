// The feed goes missing, or can't be read.
import file_details
import io
import ../main
import ./studio { play, press, screen, shows_on_air, wait }

with main

test "nothing new goes on air while the feed is lost" {
  run_as_written()
  play("oka\rmaric\r", () => {
    wait(1s)
    io.rename("feed.txt", "moved.txt")
    wait(1s)
    expect shows_on_air("Okafor") and screen().contains("Feed lost")
    wait(5s)
    expect shows_on_air("No caption") and screen().contains("held: the feed can't be read")
    io.rename("moved.txt", "feed.txt")
    wait(100ms)
    expect shows_on_air("Marić") and not screen().contains("Feed lost")
  })
}

test "a feed that can no longer be opened is lost, though nothing was written to it" {
  run_as_written()
  play("", () => {
    file_details.chmod("feed.txt", 0o000)
    wait(100ms)
    press("oka\r")
    wait(1s)
    expect shows_on_air("No caption") and screen().contains("Feed lost")
    file_details.chmod("feed.txt", 0o644)
    wait(100ms)
    expect shows_on_air("Okafor") and not screen().contains("Feed lost")
  })
}

test "a feed that isn't an ordinary file is lost" {
  run_as_written()
  play("", () => {
    io.remove("feed.txt")
    io.make_folders("feed.txt")
    press("oka\r", after: 100ms)
    wait(1s)
    expect shows_on_air("No caption") and screen().contains("held: the feed can't be read")
  })
}

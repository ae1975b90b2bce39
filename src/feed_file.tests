import file_details
import system { FakeDisk, FileTime }
import tasks

with Fs, Disk, FileInfo, FileControl = FakeDisk.new()

fn save(text: Str) {
  file = io.open_to_write("feed.txt", durable: false)
  file.resize(0)
  file.add(text)
}

test "a save of the same size is noticed, even just after a read" {
  run_as_written()
  var feed_file = FeedFile.new()
  save("sub HAW 23 33\n")
  _ = feed_file.read_if_changed("feed.txt")
  save("sub HAW 23 34\n")
  _ = tasks.sleep(50ms)
  expect feed_file.read_if_changed("feed.txt") is some(contents) and contents == "sub HAW 23 34\n"
  expect feed_file.read_if_changed("feed.txt") is none
}

table Pause | length: Duration {
  instant   | 0s
  tick      | 50ms
  short     | 900ms
  long      | 2s
}

// A step may save a number. Many of them have the same size.
type Number = Int where 0 <= it <= 12
type Steps = List<(Pause, Number?)> where it.size <= 30

// FAT keeps a file's time only to an even second.
fn round_time_as_fat() {
  seconds = io.stat("feed.txt")?.modified.seconds else panic("it was saved")
  time = FileTime.from_seconds(seconds - seconds % 2)
  file_details.set_times("feed.txt", time, time)
}

test "after any saves, the text that was last returned is the file's" (steps: Steps, is_fat: Bool) {
  run_as_written()
  var feed_file = FeedFile.new(), known = List<u8>()
  save("")
  for (pause, saved) in steps {
    _ = tasks.sleep(pause.length)
    if saved is some(number) { save("{number}") }
    if is_fat { round_time_as_fat() }
    if feed_file.read_if_changed("feed.txt") is some(contents) { known = contents }
    expect known == io.read("feed.txt")
  }
}

import file_details
import system { FakeDisk, FileTime }
import tasks

with Fs, Disk, FileInfo, FileControl = FakeDisk.new()

fn save(text: Str) {
  file = io.open_to_write("feed.txt", durable: false)
  file.resize(0)
  file.add(text)
}

test "a save of the same size is noticed, even just after a read" {
  run_as_written()
  var feed_file = FeedFile.new()
  save("sub HAW 23 33\n")
  _ = feed_file.read_if_changed("feed.txt")
  save("sub HAW 23 34\n")
  _ = tasks.sleep(50ms)
  expect feed_file.read_if_changed("feed.txt") is some(contents) and contents == "sub HAW 23 34\n"
  expect feed_file.read_if_changed("feed.txt") is none
}

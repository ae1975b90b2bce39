import system { FakeDisk }

with Fs, Disk, FileInfo, FileControl = FakeDisk.new()

const old_row = ",2027-01-07T20:15:29.000Z,HAW,0,Theo Bell,removed"

const new_rows: List<Text> = [
  ",2027-01-07T20:15:30.000Z,HAW,3,Luka Marić,removed\n",
  ",2027-01-07T20:15:31.000Z,HAW,0,Theo Bell,removed\n",
]

test "whatever a failed write left in the log, the next one leaves each row there once" {
  run_as_written()
  before = each("", "{header}\n", "{header}\n{old_row}", "{header}\n" + "{old_row}\n".repeat(9))
  finished = (if before.is_empty() { header } else { before.trim_end() }) + "\n" + new_rows.join("")
  Fs.write_file("log.csv", finished.bytes.first_items(before.size + each(0..140)))
  Backlog.put_back(new_rows, "the disk went away")
  write_backlog("log.csv")
  expect io.read_text("log.csv") == finished
  expect Backlog.kept_rows().is_empty() and Backlog.last_error() is none
}

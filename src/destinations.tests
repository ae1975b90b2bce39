// These tests run several desks, each as a process of its own, on one simulated disk.
import sim
import tasks
import server/scenarios { HostProcess, main_host, read_file, start_command }
import ./main

const demo_roster: [u8] = embed "../demo/roster.csv"
const lineup = "lineup HAW 0 3 11 23 34\n"
const okafor_line = "#23 Jordan Okafor · HAW\n"
const bell_line = "#0 Theo Bell · HAW\n"
const in_use = "cuedesk: another desk is using the output"

fn wait(time: Duration) { _ = tasks.sleep(time) }

fn with_shared_disk(scene: fn()) {
  files: List<(Str, [u8])> = [("roster.csv", demo_roster), ("feed.txt", lineup), ("gfx/readme", "")]
  scenarios.run(main.main, autostart: false, files: files, () => {
    run_as_written()
    sim.set_max_delay(0ms)
    main_host().edit_disk(disk => with Fs, Disk, FileInfo, FileControl = edit disk {
      {
        file_details.make_symlink("gfx/caption.txt", "link")
        file_details.make_symlink("gfx", "linked_folder")
      } catch e {
        panic("{e}")
      }
    })

    scene()
  })
}

fn start_desk(out: Str, log: Str = "asrun.csv", has_terminal: Bool = true) -> HostProcess {
  process = start_command("roster.csv feed.txt --out {out} --log {log}", has_terminal: has_terminal)
  wait(200ms)
  process
}

fn is_refused(process: HostProcess, message: Str = in_use) -> Bool {
  process.exit_code() == 1 and (process.stdout() + process.stderr()).contains(message)
}

test "a second desk is refused the output of one that's running, until that's killed"
    with scenarios {
  with_shared_disk(() => {
    first = start_desk("gfx/caption.txt")
    first.type_text("okafor\rbell\r")
    wait(500ms)
    second = start_desk(each("gfx/caption.txt", "link"), has_terminal: each(true, false))
    expect read_file("gfx/caption.txt") == okafor_line and is_refused(second)
    expect read_file("asrun.csv") == "{header}\n"

    other = start_desk("gfx/other.txt")
    wait(3050ms)
    expect read_file("gfx/caption.txt") == okafor_line and other.exit_code() is none
    wait(200ms)
    expect read_file("gfx/caption.txt") == bell_line
    expect read_file("asrun.csv") is some(log)
      and log.lines().size == 2
      and log.ends_with("Jordan Okafor,aired\n")

    first.signal(:kill)
    next = start_desk("gfx/caption.txt")
    expect read_file("gfx/caption.txt") == "" and next.exit_code() is none
  })
}

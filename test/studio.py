#!/usr/bin/env python3
"""Runs the built program, PROGRAM, with a real terminal, output and log.

It watches the output during play, with a log of a million rows. It ends the desk by a key, a signal
and a closed terminal, also while the log is locked or the terminal is frozen. It lets a frozen
screen catch up, and starts other desks on the same output.
"""
import fcntl
import os
import pty
import select
import signal
import struct
import subprocess
import tempfile
import termios
import time
from pathlib import Path

PROGRAM = os.path.abspath(os.environ["PROGRAM"])
HEADER = "start,end,team,number,name,outcome\n"
OKAFOR = "#23 Jordan Okafor · HAW\n"
BELL = "#0 Theo Bell · HAW\n"
OUT = Path("gfx/caption.txt")
LOG = Path("logs/asrun.csv")


class Desk:
    def __init__(self, hold, old_log=""):
        """If `old_log` is None, the desk starts on the files as they are."""
        if old_log is not None:
            OUT.write_text("#3 From an earlier run\n")
            LOG.write_text(old_log)
        self.terminal, line = pty.openpty()
        self.line_name = os.ttyname(line)
        self.pid = os.fork()
        if self.pid == 0:
            os.close(self.terminal)
            os.login_tty(line)
            fcntl.ioctl(0, termios.TIOCSWINSZ, struct.pack("HHHH", 24, 80, 0, 0))
            files = ["roster.csv", "feed.txt", "--out", OUT, "--log", LOG]
            os.execv(PROGRAM, [PROGRAM, *files, "--hold", hold])
        os.close(line)
        self.drawn = b""
        self.is_read = True
        self.wait_for(lambda: b"Queue" in self.drawn)

    def wait_for(self, is_done):
        """Asks nonstop, and keeps the terminal's buffer from filling."""
        deadline = time.monotonic() + 30
        while not is_done():
            if time.monotonic() > deadline:
                os.kill(self.pid, signal.SIGKILL)
                raise TimeoutError(self.drawn[-500:])
            if self.is_read and select.select([self.terminal], [], [], 0)[0]:
                try:
                    self.drawn += os.read(self.terminal, 65536)
                except OSError:  # The program has ended.
                    self.close_terminal()

    def press(self, keys):
        os.write(self.terminal, keys)

    def close_terminal(self):
        os.close(self.terminal)
        self.terminal = None
        self.is_read = False

    def set_flow(self, action):
        line = os.open(self.line_name, os.O_RDWR | os.O_NOCTTY)
        termios.tcflow(line, action)
        os.close(line)

    def stop_output(self):
        self.set_flow(termios.TCOOFF)

    def fill_buffer(self):
        """Each Ctrl-L draws the whole screen again."""
        self.is_read = False
        for _ in range(60):
            self.press(b"\x0c")
            time.sleep(0.01)

    def recover(self):
        self.set_flow(termios.TCOON)
        self.is_read = True

    def status(self):
        self.wait_for(lambda: self.terminal is None)
        return os.waitstatus_to_exitcode(os.waitpid(self.pid, 0)[1])


def in_output():
    return OUT.read_text(encoding="utf-8")


def is_locked(path):
    with path.open() as file:
        try:
            fcntl.flock(file, fcntl.LOCK_EX | fcntl.LOCK_NB)
        except BlockingIOError:
            return True
    return False


def outcomes(lines):
    return [line.split(",", 4)[4] for line in lines]


def a_reader_sees_only_whole_captions():
    old_log = HEADER + ",2027-01-07T20:15:30.000Z,HAW,0,Theo Bell,removed\n" * 1_000_000
    desk = Desk("1s", old_log)
    seen = [in_output()]

    def has_seen_all():
        if (text := in_output()) != seen[-1]:
            seen.append(text)
        return len(seen) > 1 and text == ""

    desk.press(b"oka\rbell\r")
    desk.wait_for(has_seen_all)
    desk.press(b"\x11")
    assert desk.status() == 0
    assert seen == ["", OKAFOR, BELL, ""], seen
    log = LOG.read_text()
    assert log.startswith(old_log)
    assert outcomes(log[len(old_log):].splitlines()) == ["Jordan Okafor,aired", "Theo Bell,aired"]


def a_stop_cuts_the_caption(stop, status):
    desk = Desk("1h")
    desk.press(b"oka\rbell\r")
    desk.wait_for(lambda: in_output() == OKAFOR and b"another" in desk.drawn)
    stop(desk)
    assert desk.status() == status
    assert in_output() == ""
    rows = outcomes(LOG.read_text().splitlines()[1:])
    assert rows == ["Jordan Okafor,cut: quit", "Theo Bell,removed"], rows


def while_frozen(freeze, stop):
    def steps(desk):
        freeze(desk)
        time.sleep(0.2)
        os.kill(desk.pid, signal.SIGCONT)  # A desk that's resumed enters the full screen again.
        time.sleep(0.1)
        stop(desk)
        desk.wait_for(lambda: in_output() == "" and "removed" in LOG.read_text())
        desk.recover()

    return steps


def while_the_log_is_locked(stop):
    def steps(desk):
        with LOG.open() as log:
            fcntl.flock(log, fcntl.LOCK_EX)
            stop(desk)
            desk.wait_for(lambda: in_output() == "")
            time.sleep(0.2)

    return steps


def a_frozen_screen_catches_up(freeze):
    desk = Desk("1h")
    freeze(desk)
    desk.press(b"oka\r")
    desk.wait_for(lambda: in_output() == OKAFOR)
    desk.press(b"\x0c" * 3 + b"no such player")
    time.sleep(0.2)
    desk.recover()
    desk.wait_for(lambda: b"no such player" in desk.drawn)
    ctrl_c(desk)
    assert desk.status() == 130


def a_start_is_refused(out):
    command = [PROGRAM, "roster.csv", "feed.txt", "--out", out, "--log", LOG]
    refused = subprocess.run(command, stdin=subprocess.DEVNULL, capture_output=True, timeout=30)
    assert refused.returncode == 1
    assert refused.stderr == b"cuedesk: another desk is using the output\n", refused.stderr


def a_second_desk_is_refused():
    desk = Desk("1h")
    desk.press(b"oka\r")
    desk.wait_for(lambda: in_output() == OKAFOR)
    os.symlink(OUT, "link")
    for out in [OUT, OUT.resolve(), "link"]:
        a_start_is_refused(out)
        assert in_output() == OKAFOR and LOG.read_text() == HEADER

    os.kill(desk.pid, signal.SIGKILL)
    assert desk.status() == -signal.SIGKILL
    desk = Desk("1h")
    assert in_output() == ""
    ctrl_c(desk)
    assert desk.status() == 130 and list(OUT.parent.iterdir()) == [OUT]


def a_desk_whose_exit_waits_leaves_the_next_one_alone():
    first = Desk("1h")
    first.press(b"oka\r")
    first.wait_for(lambda: in_output() == OKAFOR)
    first.stop_output()
    ctrl_c(first)
    first.wait_for(lambda: "cut: quit" in LOG.read_text() and not is_locked(LOG))

    second = Desk("4s", old_log=None)
    second.press(b"bell\r")
    second.wait_for(lambda: in_output() == BELL)
    first.recover()
    assert first.status() == 130 and in_output() == BELL
    a_start_is_refused(OUT)
    second.press(b"\x11")
    assert second.status() == 0
    rows = outcomes(LOG.read_text().splitlines()[1:])
    assert rows == ["Jordan Okafor,cut: quit", "Theo Bell,aired"], rows


def ctrl_c(desk):
    desk.press(b"\x03")


def terminate(desk):
    os.kill(desk.pid, signal.SIGTERM)


with tempfile.TemporaryDirectory() as folder:
    os.chdir(folder)
    OUT.parent.mkdir()
    LOG.parent.mkdir()
    Path("roster.csv").write_text("team,number,name\nHAW,23,Jordan Okafor\nHAW,0,Theo Bell\n")
    Path("feed.txt").write_text("lineup HAW 0 23\n")
    a_reader_sees_only_whole_captions()
    stops = [(ctrl_c, 130), (terminate, -signal.SIGTERM), (Desk.close_terminal, -signal.SIGHUP)]
    for stop, status in stops:
        a_stop_cuts_the_caption(stop, status)
        a_stop_cuts_the_caption(while_the_log_is_locked(stop), status)
    a_second_desk_is_refused()
    a_desk_whose_exit_waits_leaves_the_next_one_alone()
    for freeze in [Desk.stop_output, Desk.fill_buffer]:
        a_stop_cuts_the_caption(while_frozen(freeze, ctrl_c), 130)
        a_stop_cuts_the_caption(while_frozen(freeze, terminate), -signal.SIGTERM)
        a_frozen_screen_catches_up(freeze)

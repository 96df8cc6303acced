#!/usr/bin/env python3
"""Runs the built program, PROGRAM, on a terminal of its own: on the example, with a reports file
that hangs, with a folder that's meddled with, and on two valleys far larger than any volunteers
would type in."""
import fcntl
import json
import os
import pathlib
import pty
import re
import select
import shutil
import struct
import subprocess
import termios
import time

EXAMPLE = pathlib.Path(__file__).resolve().parent.parent / "example"
ESCAPE = re.compile(r"\x1b\[[0-?]*[ -/]*[@-~]")
DOWN = "\x1b[B"
HOME = "\x1b[H"
END = "\x1b[F"
PATIENCE_SECONDS = 30


class Board:
    def __init__(self, *arguments):
        self.terminal, far_end = pty.openpty()
        fcntl.ioctl(far_end, termios.TIOCSWINSZ, struct.pack("HHHH", 24, 80, 0, 0))
        self.process = subprocess.Popen(
            [os.environ["PROGRAM"], "map.txt", "reports.txt", *arguments],
            stdin=far_end,
            stdout=far_end,
            stderr=far_end,
            env={**os.environ, "TERM": "xterm-256color", "TZ": "UTC"},
            start_new_session=True,
        )
        os.close(far_end)

    def __enter__(self):
        return self

    def __exit__(self, failure, *_):
        try:
            if failure is None:
                self.press("q")
                began = time.monotonic()
                while self.process.poll() is None and time.monotonic() - began < PATIENCE_SECONDS:
                    self.read()
                assert self.process.poll() == 0, "it didn't end cleanly"
                self.seconds_to_quit = time.monotonic() - began
        finally:
            self.process.kill()
            self.process.wait()

    def press(self, keys):
        os.write(self.terminal, keys.encode())

    def read(self):
        try:
            is_ready = select.select([self.terminal], [], [], 0.1)[0]
            return os.read(self.terminal, 1 << 16) if is_ready else b""
        except OSError:  # The program has closed the terminal.
            return b""

    def expect(self, text):
        began, output, shown = time.monotonic(), b"", ""
        while text not in shown:
            assert time.monotonic() - began < PATIENCE_SECONDS, f"no {text!r} in {shown[-2000:]!r}"
            chunk = self.read()
            if not chunk:
                self.press("\x0c")  # Only changes are sent, so Ctrl-L asks for the whole screen.
            output += chunk
            shown = " ".join(ESCAPE.sub(" ", output.decode(errors="replace")).split())
        print(f"{time.monotonic() - began:.2f} s: {text}")


def report(lines):
    with open("reports.txt", "a") as file:
        file.writelines(line + "\n" for line in lines)


def run_example():
    for name in ["map.txt", "reports.txt"]:
        shutil.copyfile(EXAMPLE / name, name)

    with Board("drill", "--at", "2027-01-07 14:00") as board:
        board.expect("15:06 Mill Lane High School")
        board.press(DOWN * 2)
        board.expect("Start gathering by 14:14, and leave by 14:24 for High School")
        board.press(HOME + "crl")
        board.expect("Ashby CUT OFF")
        report(["2027-01-07 14:00, Ridgeway, closed"])
        board.expect("Thornhill open High School")

    with Board("drill", "--at", "2027-01-07 14:05") as board:
        board.expect("Ashby CUT OFF")
        board.expect("Kettle End cleared")


def run_hung():
    """A named pipe that nothing writes to stands in for a share that hangs."""
    def put_in_place(make):
        make("next")
        os.replace("next", "reports.txt")

    def put_back(text):
        put_in_place(lambda name: pathlib.Path(name).write_text(text))

    for name in ["map.txt", "reports.txt"]:
        shutil.copyfile(EXAMPLE / name, name)
    text = (EXAMPLE / "reports.txt").read_text()

    with Board("hung", "--at", "2027-01-07 14:00") as board:
        board.expect("15:06 Mill Lane High School")
        put_in_place(os.mkfifo)
        board.expect("The reports file isn't answering.")
        board.press("c")
        board.expect("Kettle End cleared")
    assert board.seconds_to_quit < 2, "it waited for the read"

    put_back(text)
    with Board("hung", "--at", "2027-01-07 14:00") as board:
        board.expect("Kettle End cleared")
        put_in_place(os.mkfifo)
        board.expect("The reports file isn't answering.")
        text += "2027-01-07 14:00, Mill Lane, closed\n"
        with open(os.open("reports.txt", os.O_WRONLY | os.O_NONBLOCK), "w") as pipe:
            put_back(text)
            pipe.write(text)
        board.expect("Ashby CUT OFF")
        board.press("w")
        board.expect("There's nothing to warn of.")


def run_meddled():
    for name in ["map.txt", "reports.txt"]:
        shutil.copyfile(EXAMPLE / name, name)

    with Board("meddled", "--at", "2027-01-07 14:00") as board:
        board.expect("15:06 Mill Lane High School")
        board.press("cw")
        board.expect("Kettle End cleared")
        os.rename("meddled", "moved")
        board.expect("Marks aren't being saved")
        os.rename("moved", "meddled")
        board.expect("There's nothing to warn of.")

        os.mkfifo("pipe")
        os.replace("pipe", "meddled/board.json")
        board.expect("Marks aren't being saved")
        os.remove("meddled/board.json")
        board.expect("There's nothing to warn of.")
        os.remove("meddled/board.json")

    with Board("meddled", "--at", "2027-01-07 14:00") as board:
        board.expect("Kettle End cleared")


def run_large():
    """The villages are in a line, with three low roads between each two, so routes are thousands
    of roads long. Each gauge has reported every minute for over three days, by the real clock."""
    villages, gauges, minutes = 5000, 100, 5000
    with open("map.txt", "w") as file:
        file.write("shelter V0\n")
        for gauge in range(gauges):
            file.write(f"gauge G{gauge}, stale after 30 min, assume 0.1 m/h\n")
        for village in range(1, villages + 1):
            file.write(f"village V{village}\n")
            for lane in range(3):
                file.write(f"road R{village}-{lane}, from V{village}, to V{village - 1}, 1 min, ")
                file.write(f"under at {12 + lane} m, on G{village % gauges}, delay 60 min\n")

    os.remove("reports.txt")
    now = time.time()
    for ago in reversed(range(minutes)):
        taken = time.strftime("%Y-%m-%d %H:%M", time.gmtime(now - 60 * ago))
        report(f"{taken}, G{gauge}, {(7000 - ago) / 1000:.3f}" for gauge in range(gauges))

    with Board("large") as board:
        # The highest roads have 7 m to go at 1 mm a minute, and the last village is 5,000 min out.
        board.expect("V5000 1d 10h")
        board.press("c")
        board.expect("4999 to leave · 1 cleared")
        board.expect("V4999 1d 10h")
        board.press(END)
        board.expect("Most urgent: V4999 1d 10h")
        report(f"now, R4001-{lane}, closed" for lane in range(3))
        board.expect("999 cut off")
        board.expect("Most urgent: V4001 CUT OFF")
        report(f"now, R3001-{lane}, Closed (tree down)" for lane in range(3))
        board.expect("Most urgent: V3001 CUT OFF")


def run_crowded():
    """The most searches that 50 shelters can need: each has a booking, and is the smallest that
    some village fits. The villages are in a grid, with a shelter at the start of each row."""
    rows, columns = 50, 100
    with open("map.txt", "w") as file:
        file.write("gauge G, stale after 30 min, assume 0.1 m/h\n")
        for row in range(rows):
            file.write(f"shelter S{row}, holds {200 * row + 101}\n")
            file.write(f"road Drive{row}, from V{row * columns}, to S{row}, 1 min\n")
        for village in range(rows * columns):
            file.write(f"village V{village}, {village + 1} people, gathers in {village % 90} min\n")
            back = [1, columns, columns + 1] if village % columns else [columns]
            for other in [village - step for step in back if step <= village]:
                file.write(f"road R{village}-{other}, from V{village}, to V{other}, ")
                file.write(f"{1 + other % 3} min, under at {6 + other % 7 / 10} m, on G, delay 0 min\n")

    os.remove("reports.txt")
    report(["2027-01-07 13:45, G, 1.90", "2027-01-07 14:00, G, 2.00"])
    bookings = [{"village": f"V{row * columns}", "shelter": f"S{row}"} for row in range(rows)]
    os.mkdir("crowded")
    pathlib.Path("crowded/board.json").write_text(json.dumps({"marks": {"bookings": bookings}}))

    with Board("crowded", "--at", "2027-01-07 14:05") as board:
        board.expect("0 cut off · 5000 to leave")
        board.press("b")
        board.expect("is booked into S")
        board.press("u")
        board.expect("It's no longer booked.")
        board.press((HOME + "c") * 10)
        board.expect("4990 to leave")
        board.press("sl")
        board.expect("V0 REBOOK")
        report(["now, Drive1, closed"])
        board.expect("V100 REBOOK")
        board.press("rl")
        board.expect("Drive0 is lost.")
        report(["2027-01-07 14:05, G, 9"])
        board.expect("4942 cut off · 48 to leave")  # Only the 48 other drives are left.


run_example()
run_hung()
run_meddled()
run_large()
run_crowded()

#!/usr/bin/env python3
"""Runs the built program, $PROGRAM, on a pseudo-terminal, beside a logger."""
import fcntl
import json
import os
import pty
import select
import struct
import subprocess
import termios
import time

SAMPLES = os.path.join(os.path.dirname(os.path.abspath(__file__)), "..", "samples")
FAVORITE = os.path.join(SAMPLES, "favorite.json")


class Program:
    def __init__(self, *arguments):
        self.keyboard, terminal = pty.openpty()
        fcntl.ioctl(terminal, termios.TIOCSWINSZ, struct.pack("4H", 24, 80, 0, 0))
        command = [os.environ["PROGRAM"], *arguments]
        self.process = subprocess.Popen(command, stdin=terminal, stdout=terminal)
        os.close(terminal)

    def __enter__(self):
        return self

    def __exit__(self, *_):
        self.process.kill()
        self.process.wait()

    def wait_for(self, text):
        """Reads until the program draws this text."""
        output, deadline = b"", time.monotonic() + 30
        while text.encode() not in output:
            assert time.monotonic() < deadline, f"it didn't show {text}: {output[-3000:]}"
            if select.select([self.keyboard], [], [], 0.1)[0]:
                output += os.read(self.keyboard, 65536)

    def press(self, keys):
        os.write(self.keyboard, keys.encode())

    def quit(self, key="q", code=0):
        self.press(key)
        try:
            while os.read(self.keyboard, 65536):
                pass
        except OSError:
            pass  # On Linux, this is how a read says that the program has closed the terminal.
        assert self.process.wait() == code


def saved(path):
    with open(path) as file:
        return json.load(file)


def follows_the_sample_batch():
    with open(os.path.join(SAMPLES, "beans.csv")) as file:
        lines = [line for line in file if not line.startswith("#")]

    with Program("beans.csv", "--favorite", FAVORITE) as program:
        program.wait_for("no such file")
        with open("beans.csv", "w") as log:

            def log_until(second):
                while int(lines[0].split(",")[0]) <= second:
                    log.write(lines.pop(0))
                log.flush()

            log_until(298)
            program.wait_for("148.0°")
            program.press("y")
            program.wait_for("Browning  ")
            log_until(512)
            program.wait_for("190.8°")
            program.press("c")
            program.wait_for("at 10:")
            log_until(552)
            program.wait_for("STALL COMING")
            log_until(662)
            program.wait_for("204.2°")
            program.press("t")
            program.quit()

    roast = saved("roasts/batch-1.json")
    for name, second in [("yellowing", 296), ("first_crack", 510), ("tipped", 660)]:
        # The roast's clock runs on while this script takes its turn.
        assert second <= roast["marks"][name] <= second + 10, roast["marks"]
    seconds = [reading["second"] for reading in roast["curve"]["readings"]]
    assert seconds == [second for second in range(2, 662, 2) if second not in (40, 360)]


def copes_with_a_logger_left_on_for_a_day():
    with open("day.csv", "w") as log:
        for tenth in range(864_000):
            log.write(f"{tenth / 10},{100 + tenth / 10_000:.2f}\n")

    with Program("day.csv", "--favorite", FAVORITE, "--save-in", "long") as program:
        program.wait_for("186.4°")
        program.press("yct")
        program.quit()

    assert len(saved("long/batch-1.json")["curve"]["readings"]) == 86_399


def copes_with_a_day_of_dropouts_and_a_slip_of_ctrl_c():
    with open("loose.csv", "w") as log:
        for second in range(86_401):
            log.write(f"{second},{second % 2 * 999 if second % 12 else 100 + second / 1000:.2f}\n")

    with Program("loose.csv", "--save-in", "loose") as program:
        program.wait_for("186.4°")
        program.press("y\x03")
        program.wait_for("Ctrl-C again")
        program.press("t")
        program.quit("\x03", 130)

    readings = saved("loose/batch-1.json")["curve"]["readings"]
    assert [reading["second"] for reading in readings] == list(range(12, 86_400, 12))


follows_the_sample_batch()
copes_with_a_logger_left_on_for_a_day()
copes_with_a_day_of_dropouts_and_a_slip_of_ctrl_c()

#!/usr/bin/env python3
"""Runs the built program, $PROGRAM, on a pseudo-terminal, beside a logger."""
import fcntl
import json
import math
import os
import pty
import select
import struct
import subprocess
import termios
import time

SAMPLES = os.path.join(os.path.dirname(os.path.abspath(__file__)), "..", "samples")
FAVORITE = os.path.join(SAMPLES, "favorite.json")


class Program:
    def __init__(self, *arguments):
        self.keyboard, terminal = pty.openpty()
        fcntl.ioctl(terminal, termios.TIOCSWINSZ, struct.pack("4H", 24, 80, 0, 0))
        command = [os.environ["PROGRAM"], *arguments]
        self.process = subprocess.Popen(command, stdin=terminal, stdout=terminal)
        os.close(terminal)

    def __enter__(self):
        return self

    def __exit__(self, *_):
        self.process.kill()
        self.process.wait()

    def wait_for(self, text):
        """Reads until the program draws this text."""
        output, deadline = b"", time.monotonic() + 30
        while text.encode() not in output:
            assert time.monotonic() < deadline, f"it didn't show {text}: {output[-3000:]}"
            if select.select([self.keyboard], [], [], 0.1)[0]:
                output += os.read(self.keyboard, 65536)

    def press(self, keys):
        os.write(self.keyboard, keys.encode())

    def quit(self, key="q", code=0):
        self.press(key)
        try:
            while os.read(self.keyboard, 65536):
                pass
        except OSError:
            pass  # On Linux, this is how a read says that the program has closed the terminal.
        assert self.process.wait() == code


def saved(path):
    with open(path) as file:
        return json.load(file)


def follows_the_sample_batch():
    with open(os.path.join(SAMPLES, "beans.csv")) as file:
        lines = [line for line in file if not line.startswith("#")]

    with Program("beans.csv", "--favorite", FAVORITE) as program:
        program.wait_for("no such file")
        with open("beans.csv", "w") as log:

            def log_until(second):
                while int(lines[0].split(",")[0]) <= second:
                    log.write(lines.pop(0))
                log.flush()

            log_until(298)
            program.wait_for("148.0°")
            program.press("y")
            program.wait_for("Browning  ")
            log_until(512)
            program.wait_for("190.8°")
            program.press("c")
            program.wait_for("at 10:")
            log_until(552)
            program.wait_for("STALL COMING")
            log_until(662)
            program.wait_for("204.2°")
            program.press("t")
            program.quit()

    roast = saved("roasts/batch-1.json")
    for name, second in [("yellowing", 296), ("first_crack", 510), ("tipped", 660)]:
        # The roast's clock runs on while this script takes its turn.
        assert second <= roast["marks"][name] <= second + 10, roast["marks"]
    seconds = [reading["second"] for reading in roast["curve"]["readings"]]
    assert seconds == [second for second in range(2, 662, 2) if second not in (40, 360)]


def copes_with_a_logger_left_on_for_a_day():
    with open("day.csv", "w") as log:
        for tenth in range(864_000):
            log.write(f"{tenth / 10},{100 + tenth / 10_000:.2f}\n")

    with Program("day.csv", "--favorite", FAVORITE, "--save-in", "long") as program:
        program.wait_for("186.4°")
        program.press("yct")
        program.quit()

    assert len(saved("long/batch-1.json")["curve"]["readings"]) == 86_399


def puts_in_a_yellowing_after_a_day():
    with open("slow.csv", "w") as log:
        for second in range(86_401):
            log.write(f"{second},{max(second - 85_400, 0) / 5:.1f}\n")

    favorite = saved(FAVORITE)
    heats = {each["second"]: each["temperature"] for each in favorite["curve"]["readings"]}
    reached = 85_400 + math.ceil(5 * heats[favorite["marks"]["yellowing"]])

    with Program("slow.csv", "--favorite", FAVORITE, "--save-in", "missed") as program:
        program.wait_for("199.8°")
        program.press("cty")
        program.wait_for("favorite's")
        program.press("\x1b[D")
        program.quit()

    assert os.listdir("missed") == ["batch-1.json"]
    marks = saved("missed/batch-1.json")["marks"]
    assert marks["yellowing"] == reached - 1 and marks["first_crack"] >= 86_399, marks


def copes_with_a_day_of_dropouts_and_a_slip_of_ctrl_c():
    with open("loose.csv", "w") as log:
        for second in range(86_401):
            log.write(f"{second},{second % 2 * 999 if second % 12 else 100 + second / 1000:.2f}\n")

    with Program("loose.csv", "--save-in", "loose") as program:
        program.wait_for("186.4°")
        program.press("y\x03")
        program.wait_for("Ctrl-C again")
        program.press("t")
        program.quit("\x03", 130)

    readings = saved("loose/batch-1.json")["curve"]["readings"]
    assert [reading["second"] for reading in readings] == list(range(12, 86_400, 12))


def reports_a_stall_and_then_a_jump_after_a_day_of_wild_readings():
    def lines(first, end, slip=0):
        for second in range(first, end):
            heat = min(max(210 - 1.5 * second, 70 + second / 4), 170 if second > 80 else 210)
            yield f"{second + slip},{999 if second % 20 == 5 else math.floor(heat)}\n"

    with open("stalled.csv", "w") as log:
        log.writelines(lines(0, 86_400))
        log.flush()
        with Program("stalled.csv", "--favorite", FAVORITE) as program:
            program.wait_for("STALLED")
            log.writelines(lines(86_400, 86_403, -90))
            log.flush()
            program.wait_for("jumped")
            program.quit()


def reports_a_stall_after_a_day_from_an_uneven_logger():
    with open("uneven.csv", "w") as log:
        for line, tenth in enumerate(range(0, 864_000, 15)):
            heat = min(max(210 - 0.15 * tenth, 70 + tenth / 40), 170 if tenth > 800 else 210)
            log.write(f"{tenth / 10},{({5: 999, 15: 'ERR'}).get(line % 20, math.floor(heat))}\n")

    with Program("uneven.csv", "--favorite", FAVORITE, "--save-in", "uneven") as program:
        program.wait_for("STALLED")
        program.press("t")
        program.quit()

    with Program("uneven.csv", "--favorite", "uneven/batch-1.json") as program:
        program.wait_for("STALLED")
        program.quit()


def answers_at_once_after_twelve_hours():
    def lines(first, end):
        """Ten readings a second from 11:55:00, with the beans in every 18 minutes."""
        for tenth in range(10 * first, 10 * end):
            since = tenth // 10 % 1080
            heat = min(max(210 - 1.5 * since, 74 + 0.2 * since), 210)
            minutes, seconds = divmod(42_900 + tenth / 10, 60)
            yield f"{minutes // 60 % 24:.0f}:{minutes % 60:02.0f}:{seconds:04.1f},{heat:.1f}\n"

    with open("all-day.csv", "w") as log:
        log.writelines(lines(0, 43_200))
        log.flush()
        options = ["--all-day", "--favorite", FAVORITE, "--save-in", "all-day"]
        with Program("all-day.csv", *options) as program:
            program.wait_for("210.0°")
            program.press("b")
            program.wait_for("Drying")

            # The batch runs through midnight.
            log.writelines(lines(43_200, 43_840))
            log.flush()
            program.wait_for("201.6°")
            began = time.monotonic()
            for _ in range(10):
                program.press("t")
                program.wait_for("Probe")
                program.press("u")
                program.wait_for("taken")
            assert (time.monotonic() - began) / 20 < 0.25

            program.press("tb")
            program.quit("qq")

    roast = saved("all-day/batch-1.json")
    assert os.listdir("all-day") == ["batch-1.json"]
    assert 630 <= roast["marks"]["tipped"] <= 650, roast["marks"]
    assert [reading["second"] for reading in roast["curve"]["readings"]][:630] == list(range(630))


follows_the_sample_batch()
copes_with_a_logger_left_on_for_a_day()
puts_in_a_yellowing_after_a_day()
copes_with_a_day_of_dropouts_and_a_slip_of_ctrl_c()
reports_a_stall_and_then_a_jump_after_a_day_of_wild_readings()
reports_a_stall_after_a_day_from_an_uneven_logger()
answers_at_once_after_twelve_hours()

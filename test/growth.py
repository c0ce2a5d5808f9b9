#!/usr/bin/env python3
"""Checks that the time for an audit grows with the log, and not with its square."""
import json
import os
import subprocess
from pathlib import Path

from street import Controller, write_log

sheet = json.loads((Path(__file__).parent.parent / "example/sheet.json").read_text())
sheet["junctions"] = sheet["junctions"][:2]


def held_and_cut(controller):
    """One hold by hand and three ordinary cycles, all without their clearances."""
    for green in [120, 30, 30, 30]:
        controller.show("A", "green", green)
        controller.show("B", "green", 15)


def wrong_and_right_plan(controller):
    controller.run("day", controller.now + 700)
    controller.run("peak", controller.now + 1600)


def jumping_clock(controller):
    controller.lateness = 20 if controller.lateness == 50 else 50
    controller.run("peak", controller.now + 900)


def drifting_clock(controller):
    controller.loss_per_day = 5
    controller.run("peak", controller.now + 900)


def blinking_logger(controller):
    controller.serve("A", 120)
    controller.serve("A", 30)
    controller.show("A", "green", 30)
    controller.show("", "unknown", 1)


def blind_logger(controller):
    if not controller.rows:
        held_and_cut(controller)
    controller.show("", "unknown", 1)


def convoys(controller):
    """Two silences in one run of gaps, and then a whole cycle."""
    for green in [1000, 1000, 120]:
        controller.serve("A", green)


def flickering_signal(controller):
    """Off time with a repeated row, and then a whole cycle that begins with a short green."""
    controller.show("", "off", 200)
    controller.show("", "off", 200)
    controller.serve("A", 1)
    controller.serve("A", 30)


def flickering_and_held(controller):
    """Off time, and then a hold that's too long for a restart."""
    controller.show("", "off", 200)
    controller.serve("A", 600)
    controller.serve("A", 30)


def seconds_for(plan, episode, count):
    """The processor time to audit a log of this many episodes, with one plan due throughout."""
    for timetable in sheet["timetables"]:
        timetable["plans"] = {"00:00": plan}
    Path("sheet.json").write_text(json.dumps(sheet))
    controller = Controller(sheet["junctions"][0], 0)
    for _ in range(count):
        episode(controller)
    write_log("log.csv", [controller])

    before = os.times().children_user
    command = [os.environ["PROGRAM"], "sheet.json", "log.csv", "--cycles", "cycles.csv"]
    done = subprocess.run(command, capture_output=True, timeout=120)
    assert (done.returncode, done.stderr) == (1, b""), done.stderr
    return os.times().children_user - before


def check(plan, episode, count):
    small, large = seconds_for(plan, episode, count), seconds_for(plan, episode, 10 * count)
    assert large < 25 * small + 1, f"{episode.__name__}: {small:.2f} s, then {large:.2f} s"


check("peak", wrong_and_right_plan, 200)
check("peak", jumping_clock, 500)
check("peak", drifting_clock, 500)
check("peak", blinking_logger, 1500)
check("night", held_and_cut, 4000)
check("night", blind_logger, 15000)
check("night", convoys, 4000)
check("night", flickering_signal, 4000)
check("night", flickering_and_held, 4000)
check("blinker", flickering_signal, 4000)

#!/usr/bin/env python3
"""Audits four weeks of a 12-junction corridor, and expects just the faults that were planted."""
import copy
import csv
import json
import os
import re
import subprocess
from datetime import datetime, timedelta
from pathlib import Path

from street import DAY, HOUR, Controller, stamp, write_log

DAYS = 28
sheet = json.loads((Path(__file__).parent.parent / "example/sheet.json").read_text())
template = sheet["junctions"][0]
sheet["junctions"] = []
for number in range(12):
    junction = copy.deepcopy(template) | {"name": f"J{number}", "position_m": 400 * number}
    for plan in junction["plans"]:
        if "cycle" in plan:
            plan["offset"] = 40 * number % plan["cycle"]
    sheet["junctions"].append(junction)

# These have blinker hours from 23:00 to 03:00. J5 goes off at night too, but has none.
BLINKING = ["J6", "J7", "J8"]
for junction in sheet["junctions"]:
    if junction["name"] in BLINKING:
        junction["timetables"] = copy.deepcopy(sheet["timetables"])
        for timetable in junction["timetables"]:
            timetable["plans"] |= {"00:00": "blinker", "03:00": "night", "23:00": "blinker"}
Path("sheet.json").write_text(json.dumps(sheet))


def run_day(controller, day):
    midnight = day * DAY
    fault = controller.name if day == 9 else None
    if controller.name in BLINKING and day == 0:
        controller.show("", "off", 3 * HOUR)
    if fault == "J7":
        controller.run("night", midnight + 5 * HOUR)
        controller.show("", "off", 600)
    if day % 7 == 6 or day == 22 or fault == "J2":  # Day 22 is 26 January.
        controller.run("night", midnight + 9 * HOUR)
    else:
        controller.run("night", midnight + 7 * HOUR + (1500 if fault == "J3" else 0))
        controller.run("peak", midnight + 11 * HOUR)
    controller.run("day", midnight + 15 * HOUR)
    if fault == "J4":
        controller.run_by_hand(midnight + 15 * HOUR + 900)
        controller.serve("P", 9, cut=5)
        controller.run_by_hand(midnight + 16 * HOUR)
    if controller.name == "J9":  # It has four power cuts a day, and is otherwise sound.
        for hour in range(16, 20):
            controller.run("day", midnight + hour * HOUR)
            controller.show("", "off", controller.random.randint(1, 1800))
    controller.run("day", midnight + 22 * HOUR)
    controller.run("night", midnight + 23 * HOUR)
    if controller.name in ["J5", *BLINKING] and fault != "J8":
        controller.show("", "off", 4 * HOUR)


controllers = [Controller(junction, 0) for junction in sheet["junctions"]]
controllers[1].loss_per_day = 4
for controller in controllers:
    for day in range(DAYS):
        run_day(controller, day)
write_log("log.csv", controllers)

command = [os.environ["PROGRAM"], "sheet.json", "log.csv", "--cycles", "cycles.csv"]
done = subprocess.run(command, capture_output=True, text=True, timeout=120)
assert (done.returncode, done.stderr) == (1, ""), done

sections = [section.split("\n", 1) for section in done.stdout.split("\n\n")[3:]]
titles = {name: re.findall(r"^  ([A-Z ]+):", text, re.MULTILINE) for name, text in sections}
assert titles == {
    "J1": ["CLOCK DRIFT"],
    "J2": ["WRONG PLAN", "WRONG PLAN"],
    "J3": ["LATE PLAN CHANGE"],
    "J4": ["TOO SHORT", "LOOKS MANUAL"],
    "J5": ["SIGNAL OFF"] * (DAYS - 1),  # The log ends as the last night's `off` begins.
    "J7": ["SIGNAL OFF"],
    "J8": ["NOT ON BLINKER"],
    "J9": ["SIGNAL OFF"] * (4 * DAYS),
}, done.stdout
for expected in ["losing about 4 s a day", "match the holiday timetable", "flashing lasted 3 s"]:
    assert expected in done.stdout, done.stdout

# Each junction's cycles and gaps follow one another from its first row to its last.
reached = {controller.name: stamp(0) for controller in controllers}
with open("cycles.csv") as table:
    for row in csv.DictReader(table):
        assert row["start"] == reached[row["junction"]], row
        end = datetime.fromisoformat(row["start"]) + timedelta(seconds=int(row["seconds"]))
        reached[row["junction"]] = str(end)
assert reached == {controller.name: controller.rows[-1][:19] for controller in controllers}

"""Simulates the controllers of a sheet like example/sheet.json, to make logs with known faults."""
import random
from datetime import datetime, timedelta

MONDAY = datetime(2027, 1, 4)
HOUR = 3600
DAY = 24 * HOUR


def stamp(seconds):
    return str(MONDAY + timedelta(seconds=seconds))


class Controller:
    """Every time is in seconds since MONDAY."""

    def __init__(self, junction, start):
        self.name = junction["name"]
        self.stages = {stage["name"]: stage for stage in junction["stages"]}
        self.plans = {plan["name"]: plan for plan in junction["plans"]}
        self.now = start
        self.lateness = 0.0
        self.loss_per_day = 0
        self.rows = []
        self.random = random.Random(self.name)

    def show(self, stage, state, seconds):
        self.rows.append(f"{stamp(self.now)},{self.name},{stage},{state}\n")
        self.now += seconds
        self.lateness += self.loss_per_day * seconds / DAY

    def clearance(self, name):
        stage = self.stages[name]
        return stage.get("amber", 0) + stage.get("flashing", 0) + stage["all_red"]

    def serve(self, name, green, cut=0):
        """Runs one stage, with `cut` seconds taken from its amber or flashing."""
        stage = self.stages[name]
        go, warning = ("walk", "flashing") if "flashing" in stage else ("green", "amber")
        self.show(name, go, green)
        self.show(name, warning, stage[warning] - cut)
        self.show(name, "red", stage["all_red"])

    def demand(self, green):
        planned = green["seconds"]
        return self.random.randint(green.get("min", planned), green.get("max", planned))

    def run(self, plan_name, until):
        plan = self.plans[plan_name]
        main, *others = plan["greens"]
        while self.now < until:
            served = [
                (green["stage"], self.demand(green))
                for green in others
                if not (green.get("may_skip") and self.random.random() < 0.3)
            ]
            seconds = self.demand(main)
            if "cycle" in plan:
                # Hold the main green until the plan's next beat.
                rest = self.clearance(main["stage"]) + sum(s + self.clearance(n) for n, s in served)
                anchor = self.now + 20 + (0 if plan.get("offset_to") == "end" else rest)
                seconds = 20 + (plan["offset"] + int(self.lateness) - anchor) % plan["cycle"]
            for name, green in [(main["stage"], seconds)] + served:
                self.serve(name, green)

    def run_by_hand(self, until):
        while self.now < until:
            self.serve("A", self.random.randint(100, 280))
            self.serve("B", self.random.randint(30, 110))


def write_log(path, controllers):
    with open(path, "w") as log:
        log.write("time,junction,stage,state\n")
        for controller in controllers:
            log.writelines(controller.rows)

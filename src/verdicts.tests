import ./controller { Controller }
import ./fixtures {
  blinking, crossing, hour, junction, leeway, main_road, midday, night, peak, side_road,
}

// The verdicts on the cycles that depart, with repeats left out.
fn departures(controller: Controller) -> List<Verdict> {
  judged = judge(controller.junction, controller.cycles(), leeway)
  var verdicts = judged.filter(cycle => cycle.departs()).map(cycle => cycle.verdict)
  verdicts.dedup()
  verdicts
}

// A controller that's on the night plan until `change`.
fn starting_peak_at(change: Int, seed: u8) -> Controller {
  var controller = Controller(junction(), 6 * hour + 1800, seed)
  controller.run(night, until: change)
  controller.run(peak, until: 8 * hour)
  controller
}

test "traffic, skipped stages and punctual changes never depart" (seed: u8, clock_error: Jitter) {
  var controller = Controller(junction(), 6 * hour + 1800, seed)
  controller.clock_error = clock_error * 1000
  controller.run(night, until: 7 * hour)
  controller.run(peak, until: 11 * hour)
  controller.run(midday, until: 12 * hour)
  expect departures(controller).is_empty()
}

type Jitter = Int where -2 <= it <= 2

test "a change may take as long as the sheet allows, and no longer" (seed: u8) {
  expect departures(starting_peak_at(7 * hour + 200, seed)).is_empty()
  expect departures(starting_peak_at(7 * hour + 400, seed)) == [:wrong_plan(night)]
}

test "the right plan at the wrong moment is off the beat" (seed: u8) {
  for lateness in [-40, -3, 3, 60] {
    var controller = Controller(junction(), 7 * hour, seed)
    controller.clock_error = lateness * 1000
    controller.run(peak, until: 8 * hour)
    expect departures(controller) == [:off_beat(lateness)]
  }
}

test "a changeover doesn't excuse a long hold, or stages out of order" {
  var controller = Controller(junction(), 7 * hour)
  served: List<(Size, Int)> =
    each([(main_road, 400), (side_road, 30)], [(main_road, 60), (crossing, 10), (side_road, 30)])

  for (stage, green) in served { controller.serve(stage, green) }
  expect departures(controller) == [:unexplained]
}

// The verdict on one cycle that's in order for every plan, but fits none.
fn verdict_at(start: Int, seconds: Int, approved: Junction = junction()) -> Verdict {
  var controller = Controller(approved, start)
  controller.serve(main_road, seconds - 13)
  controller.serve(side_road, 3)
  judge(approved, controller.cycles(), leeway)[0].verdict
}

test "a changeover begins and ends on the second, and allows twice the longest cycle" {
  longest = 90 + 40 + 10 + 20  // The peak plan's greens and clearances.
  for (start, seconds, verdict) in [
    (7 * hour - 100, 100, Verdict.unexplained),
    (7 * hour - 99, 100, :changing_plan),
    (7 * hour + 299, 100, :changing_plan),
    (7 * hour + 300, 100, :unexplained),
    (7 * hour, 2 * longest, Verdict.changing_plan),
    (7 * hour, 2 * longest + 1, Verdict.unexplained),
    (-50, 100, :unexplained),  // The night plan runs on through midnight.
  ] {
    expect verdict_at(start, seconds) == verdict
  }
}

test "a change to or from the blinker has the changeover of the plan on its other side" {
  longest_midday = 65 + 25 + 10 + 20
  longest_peak = 90 + 40 + 10 + 20
  for (start, seconds, verdict) in [
    (22 * hour - 100, 100, Verdict.unexplained),
    (22 * hour - 99, 100, :changing_plan),
    (22 * hour + 299, 100, :changing_plan),
    (22 * hour + 300, 100, :not_on_blinker),
    (22 * hour, 2 * longest_midday, Verdict.changing_plan),
    (22 * hour, 2 * longest_midday + 1, Verdict.not_on_blinker),
    (24 * hour - 50, 100, :not_on_blinker),
    (7 * hour - 100, 100, :not_on_blinker),
    (7 * hour - 99, 100, :changing_plan),
    (7 * hour - 1, 2 * longest_peak, Verdict.changing_plan),
    (7 * hour - 1, 2 * longest_peak + 1, Verdict.not_on_blinker),
    (7 * hour + 299, 100, :changing_plan),
    (7 * hour + 300, 100, :unexplained),
  ] {
    expect verdict_at(start, seconds, blinking(junction())) == verdict
  }
}

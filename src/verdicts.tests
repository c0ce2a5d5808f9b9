import ./controller { Controller }
import ./fixtures {
  blinking, crossing, hour, junction, leeway, main_road, midday, night, peak, side_road,
}
import ./history { Signal }
import ./sheet { Seconds }

// The verdicts on the cycles that depart, with repeats left out.
fn departures(controller: Controller) -> List<Verdict> {
  judged = controller.judged()
  var verdicts = judged.filter(cycle => cycle.departs()).map(cycle => cycle.verdict)
  verdicts.dedup()
  verdicts
}

// A controller that's on the night plan until `change`.
fn starting_peak_at(change: Int, seed: u8) -> Controller {
  var controller = Controller(junction(), 6 * hour + 1800, seed)
  controller.run(night, until: change)
  controller.run(peak, until: 8 * hour)
  controller
}

test "traffic, skipped stages and punctual changes never depart" (seed: u8, clock_error: Jitter) {
  var controller = Controller(junction(), 6 * hour + 1800, seed)
  controller.clock_error = clock_error * 1000
  controller.run(night, until: 7 * hour)
  controller.run(peak, until: 11 * hour)
  controller.run(midday, until: 12 * hour)
  expect departures(controller).is_empty()
}

type Jitter = Int where -2 <= it <= 2

test "a change may take as long as the sheet allows, and no longer" (seed: u8) {
  expect departures(starting_peak_at(7 * hour + 200, seed)).is_empty()
  expect departures(starting_peak_at(7 * hour + 400, seed)) == [:wrong_plan(night)]
}

test "the right plan at the wrong moment is off the beat" (seed: u8) {
  for lateness in [-40, -3, 3, 60] {
    var controller = Controller(junction(), 7 * hour, seed)
    controller.clock_error = lateness * 1000
    controller.run(peak, until: 8 * hour)
    expect departures(controller) == [:off_beat(lateness)]
  }
}

test "a changeover doesn't excuse a long hold, or stages out of order" {
  var controller = Controller(junction(), 7 * hour)
  served: List<(Size, Int)> =
    each([(main_road, 400), (side_road, 30)], [(main_road, 60), (crossing, 10), (side_road, 30)])

  for (stage, green) in served { controller.serve(stage, green) }
  expect departures(controller) == [:unexplained]
}

// The verdict on one cycle that's in order for every plan, but fits none.
fn verdict_at(start: Int, seconds: Int, approved: Junction = junction()) -> Verdict {
  var controller = Controller(approved, start)
  controller.serve(main_road, seconds - 13)
  controller.serve(side_road, 3)
  judge(approved, controller.cycles(), controller.gaps(), leeway)[0].verdict
}

test "a changeover begins and ends on the second, and allows twice the longest cycle" {
  longest = 90 + 40 + 10 + 20  // The peak plan's greens and clearances.
  for (start, seconds, verdict) in [
    (7 * hour - 100, 100, Verdict.unexplained),
    (7 * hour - 99, 100, :changing_plan),
    (7 * hour + 299, 100, :changing_plan),
    (7 * hour + 300, 100, :unexplained),
    (7 * hour, 2 * longest, Verdict.changing_plan),
    (7 * hour, 2 * longest + 1, Verdict.unexplained),
    (-50, 100, :unexplained),  // The night plan runs on through midnight.
  ] {
    expect verdict_at(start, seconds) == verdict
  }
}

test "a change to or from the blinker has the changeover of the plan on its other side" {
  longest_midday = 65 + 25 + 10 + 20
  longest_peak = 90 + 40 + 10 + 20
  for (start, seconds, verdict) in [
    (22 * hour - 100, 100, Verdict.unexplained),
    (22 * hour - 99, 100, :changing_plan),
    (22 * hour + 299, 100, :changing_plan),
    (22 * hour + 300, 100, :not_on_blinker),
    (22 * hour, 2 * longest_midday, Verdict.changing_plan),
    (22 * hour, 2 * longest_midday + 1, Verdict.not_on_blinker),
    (24 * hour - 50, 100, :not_on_blinker),
    (7 * hour - 100, 100, :not_on_blinker),
    (7 * hour - 99, 100, :changing_plan),
    (7 * hour - 1, 2 * longest_peak, Verdict.changing_plan),
    (7 * hour - 1, 2 * longest_peak + 1, Verdict.not_on_blinker),
    (7 * hour + 299, 100, :changing_plan),
    (7 * hour + 300, 100, :unexplained),
  ] {
    expect verdict_at(start, seconds, blinking(junction())) == verdict
  }
}

// A controller whose signal is off for the minute before `back_on`, and then can't be seen for
// `delay` seconds.
fn coming_on(back_on: Int, delay: Int = 0, approved: Junction = junction()) -> Controller {
  var controller = Controller(approved, back_on - 60)
  controller.show(:off, 60)
  controller.show(:unknown, delay)
  controller
}

fn first_verdict(controller: Controller, changeover: Seconds = 300) -> Verdict {
  allowed = Leeway { ..leeway, changeover }
  judge(controller.junction, controller.cycles(), controller.gaps(), allowed)[0].verdict
}

// Serves one cycle that's in order for every plan, but fits none.
fn Controller.serve_odd_cycle(edit self, seconds: Int = 100) {
  @serve(main_road, seconds - 13)
  @serve(side_road, 3)
}

test "a restart ends on the second, and allows twice the longest cycle of the plan that's due" {
  longest_midday = 65 + 25 + 10 + 20
  for (changeover, delay, seconds, verdict) in [
    (300, 0, 100, Verdict.restarting),
    (300, 299, 100, :restarting),
    (300, 300, 100, :unexplained),
    (300, 0, 2 * longest_midday, Verdict.restarting),
    (300, 0, 2 * longest_midday + 1, Verdict.unexplained),
    (1, 1, 100, :unexplained),
    (0, 0, 100, :restarting),
    (0, 1, 100, :unexplained),
  ] {
    var controller = coming_on(12 * hour, delay)
    controller.serve_odd_cycle(seconds)
    expect first_verdict(controller, changeover) == verdict
  }
}

test "a restart doesn't excuse stages that are out of order, or wrongly skipped" {
  var controller = coming_on(12 * hour)
  served: List<(Size, Int)> =
    each([(main_road, 40), (crossing, 10), (side_road, 20)], [(main_road, 40), (crossing, 10)])

  for (stage, green) in served { controller.serve(stage, green) }
  expect first_verdict(controller) == :unexplained
}

test "a restart doesn't excuse a held clearance" {
  excess = each(59, 60)
  var controller = coming_on(12 * hour)
  controller.serve(main_road, 40)
  controller.show(:lit(side_road, :green), 20)
  controller.show(:lit(side_road, :amber), 3)
  controller.show(:lit(side_road, :red), 2 + excess)
  expect first_verdict(controller) == if excess == 59 { :restarting } else { :unexplained }
}

test "only a cycle that would depart under a plan is restarting" {
  var in_step = coming_on(12 * hour)
  in_step.run(midday, until: 12 * hour + 1)
  expect first_verdict(in_step) == :as_approved

  for (back_on, delay, verdict) in [
    (7 * hour - 200, 0, Verdict.not_on_blinker),
    (7 * hour + 100, 199, :changing_plan),
    (7 * hour + 100, 200, :restarting),
  ] {
    var controller = coming_on(back_on, delay, blinking(junction()))
    controller.serve_odd_cycle()
    expect first_verdict(controller) == verdict
  }
}

test "no other gap gives time to restart, and nor does an off that lasts 0 s or comes later" {
  var controller = Controller(junction(), 12 * hour)
  shown: (Signal, Int) = each(
    (Signal.unknown, 60),
    (Signal.off, 0),
    (Signal.lit(side_road, :red), 1000),  // a silence
    (Signal.lit(main_road, :green), 60),  // lost rows
    (Signal.lit(side_road, :red), 2),     // a partial cycle
  )

  controller.show(shown.0, shown.1)
  controller.serve_odd_cycle()
  controller.show(:lit(main_road, :green), 0)
  controller.show(:off, 60)
  expect first_verdict(controller) == :unexplained
}

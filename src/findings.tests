import ./controller { Controller }
import ./fixtures {
  crossing, hour, junction, leeway, main_road, midday, monday, night, peak, side_road,
}
import ./sheet { Coordination }

// Compares the controller's log with the approved sheet, whatever it has been set to.
fn findings_of(controller: Controller) -> List<Finding> {
  judged = verdicts.judge(junction(), controller.cycles(), controller.gaps(), leeway)
  find(junction(), judged, leeway)
}

fn causes(controller: Controller) -> List<Cause> {
  findings_of(controller).map(finding => finding.cause)
}

test "a stretch under a constable is one finding, which begins when it did" (seed: u8) {
  var controller = Controller(junction(), 7 * hour, seed)
  controller.run(peak, until: 8 * hour)
  taken_over = controller.now
  controller.run_by_hand(until: 8 * hour + 1800)
  handed_back = controller.now
  controller.run(peak, until: 10 * hour)

  [finding] = findings_of(controller) else panic("expected one finding")
  expect finding.cause == :manual_control and finding.span.start == taken_over
  expect handed_back <= finding.span.end <= handed_back + 240  // Getting into step takes a cycle.
}

test "one long green is only manual if it's held for a minute" {
  green = each(89, 90)
  var controller = Controller(junction(), hour)
  controller.serve(main_road, green)
  expect findings_of(controller) == [
    Finding {
      cause: if green == 90 { :manual_control } else { :outside_limits },
      span: Span { start: monday + hour, end: monday + hour + green + 5 },
      members: [0],
      worst: :too_long(main_road, green, 30),
    },
  ]
}

type SideStage = Size where 1 <= it <= 2

// What's found if the night plan, with or without its crossing, is due for these cycles. Each has
// the stages that follow the main road, with their greens.
fn found_at_night(has_crossing: Bool, cycles: [List<(SideStage, Int)>]) -> List<(Cause, Breach?)> {
  var approved = junction()
  if not has_crossing { _ = approved.plans[night].greens.remove(crossing) }

  var controller = Controller(approved, hour)
  for others in cycles {
    controller.serve(main_road, 20)
    for (stage, green) in others { controller.serve(stage, green) }
  }

  find(approved, controller.judged(), leeway).map(finding => (finding.cause, finding.worst))
}

type SideStages = List<SideStage> where it.size <= 4
type Excess = Int where 60 <= it <= 800

test "a hold is the worst breach and looks manual, wherever it comes in a cycle" (
  before: SideStages,
  held: SideStage,
  after: SideStages,
  excess: Excess,
  has_crossing: Bool,
) {
  most = if held == side_road { 20 } else if has_crossing { 7 } else { 0 }
  greens =
    before.map(stage => (stage, 7)) + [(held, most + excess)] + after.map(stage => (stage, 7))
  expect found_at_night(has_crossing, [greens])
    == [(:manual_control, :too_long(held, most + excess, most))]
}

test "a stage that the plan doesn't serve is only out of turn until it's held for a minute" {
  expect found_at_night(false, [[(crossing, 59)]]) == [(:outside_limits, :out_of_turn(crossing))]
  expect found_at_night(false, [[(crossing, 60)]])
    == [(:manual_control, :too_long(crossing, 60, 0))]
}

type SideGreen = Int where 5 <= it <= 22  // These are within the tolerance of its limits.
type SideGreens = List<SideGreen> where it.size >= 3

test "a regular wrong order is an unapproved timing, however traffic moves the greens" (
  greens: SideGreens,
) {
  cycles: List<List<(SideStage, Int)>> =
    greens.first_items(20).map(green => [(crossing, 7), (side_road, green)])
  expect found_at_night(true, cycles) == [(:unapproved_timing, :out_of_turn(side_road))]
}

test "a regular wrong order looks manual if its one odd green is in the middle cycle" {
  odd = each(0..5)
  cycles: List<List<(SideStage, Int)>> =
    List.filled_by(5, i => [(crossing, 7), (side_road, if i == odd { 30 } else { 5 + 4 * i })])
  expect found_at_night(true, cycles).map(((cause, _)) => cause)
    == [if odd == 2 { :manual_control } else { :unapproved_timing }]
}

test "a controller that's set to other timings isn't taken for a constable" (seed: u8) {
  var reset = junction()
  reset.plans[peak].coordination = Coordination { cycle: 180, offset: 0, anchor: :end }
  reset.plans[peak].greens[0].min = 110
  reset.plans[peak].greens[0].max = 150

  var controller = Controller(reset, 8 * hour, seed)
  controller.run(peak, until: 9 * hour)
  expect causes(controller) == [:unapproved_timing]
}

test "a clock that's steadily wrong is told from one that drifts" (seed: u8) {
  var steady = Controller(junction(), 7 * hour, seed)
  steady.clock_error = -25_000
  steady.run(peak, until: 10 * hour)
  expect causes(steady) == [:clock_offset(-25)]

  var drifting = Controller(junction(), 7 * hour, seed)
  drifting.drift = 5  // 18 s an hour
  drifting.run(peak, until: 11 * hour)
  [:clock_drift(trend)] = causes(drifting) else panic("expected a drift")
  expect 17 <= trend.loss_in(hour) <= 18 and trend.last.lateness > 60
}

test "a brief drift isn't steady, but an offset that jitters within the tolerance is" {
  for (errors, cause) in [
    ([3, 6, 9, 12, 15], Cause.clock_wander(3, 15)),
    ([18, 22, 18, 18, 22], Cause.clock_offset(18)),
  ] {
    readings = List.filled_by(5, i => drift.Reading { at: 120 * i, lateness: errors[i] })
    expect clock_cause(Episode { kind: :off_beat, members: [0, 1, 2, 3, 4], readings }, 2) == cause
  }
}

test "a plan that isn't due is named" (seed: u8) {
  var controller = Controller(junction(), 12 * hour, seed)
  controller.run(midday, until: 13 * hour)
  controller.run(peak, until: 14 * hour)
  controller.run(midday, until: 15 * hour)
  expect causes(controller) == [:wrong_plan(peak)]
}

test "a constable whose cycles sometimes happen to be alike is still a constable" {
  var controller = Controller(junction(), 7 * hour, 36)
  controller.run(peak, until: 8 * hour)
  controller.run_by_hand(until: 8 * hour + 1800)
  expect causes(controller) == [:manual_control]
}

test "a stage that a free controller never serves is an unapproved timing" (seed: u8) {
  var strict = junction()
  strict.plans[night].greens[1].may_skip = false
  var faulty = junction()
  _ = faulty.plans[night].greens.remove(1)

  var controller = Controller(faulty, hour, seed)
  controller.run(night, until: 2 * hour)
  found =
    find(strict, verdicts.judge(strict, controller.cycles(), controller.gaps(), leeway), leeway)
  expect found.map(finding => (finding.cause, finding.worst))
    == [(:unapproved_timing, :skipped(side_road))]
}

// A turn of the main road whose clearance lasts `excess` seconds beyond its minimum of 5.
fn hold_all_red(edit controller: Controller, green: Int, excess: Int) {
  controller.show(:lit(main_road, :green), green)
  controller.show(:lit(main_road, :amber), 3)
  controller.show(:lit(main_road, :red), 2 + excess)
}

test "a held clearance is weighed as a green that's held as far past its limit" {
  (past_limit, worst) =
    each((69, Breach.held_clearance(main_road, 75, 5)), (71, Breach.too_long(main_road, 101, 30)))
  var controller = Controller(junction(), hour)
  hold_all_red(edit controller, 30 + past_limit, 70)
  expect findings_of(controller).map(finding => (finding.cause, finding.worst))
    == [(:manual_control, worst)]
}

test "a clearance that's as long in every cycle is an unapproved timing, and not a constable" {
  (excesses, cause) =
    each(([60, 60, 60], Cause.unapproved_timing), ([60, 90, 200], Cause.manual_control))
  var controller = Controller(junction(), hour)
  for excess in excesses { hold_all_red(edit controller, 20, excess) }
  expect causes(controller) == [cause]
}

test "a held clearance isn't taken for getting into step, whenever the change comes" (seed: u8) {
  var controller = Controller(junction(), 6 * hour, seed)
  delay = each(0, 1200)
  controller.run(night, until: 7 * hour + delay)
  hold_all_red(edit controller, 20, 60)
  controller.run(peak, until: 8 * hour)
  expect causes(controller)
    == if delay == 0 { [:manual_control] } else { [:wrong_plan(night), :manual_control] }
}

import ./controller { Controller, PlanNumber }
import ./findings { Cause, Finding }
import ./fixtures { blinking, hour, junction, leeway, midday, monday, night, peak }
import ./sheet { Allowance, Due, Plan, Slot }

const holiday = 1

// A cause, without the time at which a change was made, since traffic moves that.
type Named = wrong_plan(PlanId) | late_change(PlanChange) | early_change(PlanChange) | other(Cause)

// Also expects a change to have been made where the cycles go from running the one plan to the
// other.
fn named(controller: Controller, finding: Finding) -> Named {
  recognized = controller.judged().filter(judged => judged.running is not none)
  match finding.cause {
    :wrong_plan(running) => :wrong_plan(running)
    :late_change(change) => {
      last = recognized.find_where(judged => judged.cycle.span.end == change.made)
        else panic("no cycle ends then")
      expect last + 1 < recognized.size
        and is_changed_by(recognized[last], recognized[last + 1], change.due)
      :late_change(change.due)
    }
    :early_change(change) => {
      first = recognized.find_where(judged => judged.cycle.span.start == change.made)
        else panic("no cycle begins then")
      expect first > 0 and is_changed_by(recognized[first - 1], recognized[first], change.due)
      :early_change(change.due)
    }
    else => :other(finding.cause)
  }
}

fn is_changed_by(from: Judged, to: Judged, change: PlanChange) -> Bool {
  from.running.map(plan => Due.plan(plan)) == change.before
    and to.running.map(plan => Due.plan(plan)) == change.after
}

// Runs each plan until its time, from 06:00. Returns each finding's cause and matching timetable.
fn outcome(seed: u8, plans: [(PlanId, Int)]) -> List<(Named, Size?)> {
  var controller = Controller(junction(), 6 * hour, seed)
  for (plan, until) in plans { controller.run(plan, until) }
  judged = controller.judged()
  findings.find(junction(), judged, leeway)
    .map(finding => (named(controller, finding), finding.timetable))
}

test "a change that comes late is one finding" (seed: u8) {
  expect outcome(seed, [(night, 7 * hour + 1200), (peak, 8 * hour)]) == [
    (
      :late_change(PlanChange { at: monday + 7 * hour, before: :plan(night), after: :plan(peak) }),
      none,
    ),
  ]
}

test "a change that comes early is one finding" (seed: u8) {
  expect outcome(seed, [(night, 7 * hour), (peak, 10 * hour), (midday, 12 * hour)]) == [
    (
      :early_change(PlanChange {
        at: monday + 11 * hour,
        before: :plan(peak),
        after: :plan(midday),
      }),
      none,
    ),
  ]
}

test "going back to the old plan isn't a late change" (seed: u8) {
  expect outcome(seed, [(night, 7 * hour), (peak, 8 * hour), (night, 9 * hour), (peak, 10 * hour)])
    == [(:wrong_plan(night), none)]
}

test "a log that ends before the change is due doesn't show that it was early" (seed: u8) {
  expect outcome(seed, [(night, 7 * hour), (peak, 8 * hour), (midday, 9 * hour)])
    == [(:wrong_plan(midday), none)]
}

test "a Monday that's run as a holiday is put down to that timetable" (seed: u8) {
  expect outcome(seed, [(night, 9 * hour), (midday, 12 * hour)])
    == [(:wrong_plan(night), holiday), (:wrong_plan(midday), holiday)]
}

// Peak lasts until `change`, which is within two hours of Monday's end, and then it's midday. Their
// cycles are lengthened to 130 and 110 s, which don't divide the day, unless `divides`.
fn changing_at(change: Int, divides: Bool) -> Junction {
  var late_night = junction()
  for (plan, extra) in [(peak, 10), (midday, 20)] {
    if divides { break }
    edit main = late_night.plans[plan].greens[0]
    main = Allowance {
      ..main,
      seconds: main.seconds + extra,
      min: main.min + extra,
      max: main.max + extra,
    }

    if edit late_night.plans[plan].coordination is some(fixed) { fixed.cycle += extra }
  }

  times = if change <= day {
    [(0, midday), (12 * hour, peak), (change, midday)]
  } else {
    [(0, peak), (change - day, midday), (12 * hour, peak)]
  }

  late_night.timetables[0].slots = times
    .filter(((start, _)) => start < day)
    .map(((start, plan)) => Slot { start, due: :plan(plan) })
  late_night
}

// The causes that are found if the controller changes from peak to midday at `made`.
fn causes_around_midnight(approved: Junction, made: Int, seed: u8) -> List<Named> {
  var controller = Controller(approved, 19 * hour, seed)
  for (plan, until) in [(peak, made), (midday, day + 5 * hour)] {
    controller.clock_error = 0
    controller.run(plan, until: min(until, day))

    // Offsets count from the new midnight.
    controller.clock_error = 1000 * (day % (approved.plans[plan].coordination?.cycle else day))
    controller.run(plan, until)
  }

  plan_causes(controller)
}

// The findings about plans. A cycle that gets into step when no change is due may be another.
fn plan_findings(controller: Controller) -> List<Finding> {
  judged = controller.judged()
  findings.find(controller.junction, judged, leeway)
    .filter(finding => finding.cause is :wrong_plan(_) | :late_change(_) | :early_change(_))
}

fn plan_causes(controller: Controller) -> List<Named> {
  plan_findings(controller).map(finding => named(controller, finding))
}

test "a change is still late if midnight passes before it's made" {
  expect causes_around_midnight(changing_at(day - 1800, divides: false), day + 1200, 0) == [
    :late_change(PlanChange { at: monday + day - 1800, before: :plan(peak), after: :plan(midday) }),
  ]
}

type NearMidnight = Int where -120 <= it <= 120
type Minutes = Int where 20 <= it <= 120

test "a change near midnight is named as late or early, whatever the cycles' lengths" (
  due: NearMidnight,
  error: Minutes,
  is_late: Bool,
  divides: Bool,
  seed: u8,
) {
  at = day + 60 * due
  change = PlanChange { at: monday + at, before: :plan(peak), after: :plan(midday) }
  expected: Named = if is_late { :late_change(change) } else { :early_change(change) }
  made = at + 60 * if is_late { error } else { -error }

  // A plan is only recognized from five cycles in step, which it needs time for before midnight
  // breaks its beat, and after.
  if not divides and (made - day).abs() < 20 * 60 { return }
  expect causes_around_midnight(changing_at(at, divides), made, seed) == [expected]
}

const evening = 3

// The evening plan has the same timings as the peak plan, as it may at the junction that the
// others' offsets count from. The plans are listed in either order.
fn with_twins(is_swapped: Bool) -> Junction {
  var twins = junction()
  twins.plans.push(Plan { ..twins.plans[peak], name: "evening" })
  (first, second) = if is_swapped { (evening, peak) } else { (peak, evening) }
  twins.timetables[0].slots = [
    (0, night),
    (7, first),
    (11, midday),
    (17, second),
    (20, midday),
    (22, night),
  ][..].map(((start, plan)) => Slot { start: start * hour, due: :plan(plan) })
  twins
}

test "an evening peak that runs on isn't taken for the morning's, though their timings are alike" {
  var controller = Controller(with_twins(is_swapped: false), 17 * hour)
  controller.run(evening, until: 20 * hour + 1800)
  controller.run(midday, until: 22 * hour)
  expect plan_causes(controller) == [
    :late_change(PlanChange {
      at: monday + 20 * hour,
      before: :plan(evening),
      after: :plan(midday),
    }),
  ]
}

fn plan_of(slot: Slot) -> PlanId {
  :plan(plan) = slot.due else panic("these timetables have no blinker")
  plan
}

type Turn = Int where 1 <= it <= 5
type Delay = Int where 20 <= it <= 60

test "any change that's late or early is named, though two plans are alike" (
  turn: Turn,
  delay: Delay,
  is_late: Bool,
  is_swapped: Bool,
  seed: u8,
) {
  twins = with_twins(is_swapped)
  slots = twins.timetables[0].slots
  var controller = Controller(twins, 5 * hour, seed)
  for i in 1..slots.size {
    error = if i != turn { 0 } else if is_late { 60 * delay } else { -60 * delay }
    controller.run(plan_of(slots[i - 1]), until: slots[i].start + error)
  }

  controller.run(night, until: day)
  change = PlanChange {
    at: monday + slots[turn].start,
    before: slots[turn - 1].due,
    after: slots[turn].due,
  }

  expected: Named = if is_late { :late_change(change) } else { :early_change(change) }
  expect plan_causes(controller) == [expected]
}

const sunday = 6 * day
const working_day = 0

test "a Sunday that's run as a working day is put down to that, though two plans are alike" (
  is_swapped: Bool,
  seed: u8,
) {
  var controller = Controller(with_twins(is_swapped), sunday + 5 * hour, seed)
  run_working_day(edit controller, sunday)
  expect plan_findings(controller).map(finding => finding.timetable) == [working_day, working_day]
}

fn run_working_day(edit controller: Controller, midnight: Int) {
  slots = copy controller.junction.timetables[working_day].slots
  for i, slot in slots {
    controller.run(plan_of(slot), until: midnight + (slots.get(i + 1)?.start else day))
  }
}

// Saturday has its own timetable, which ends with `last_plan`. The controller leaves that plan
// `overrun` seconds into Sunday, and runs a working day. Returns each finding's timetable.
fn after_saturday_night(last_plan: PlanId, overrun: Int, seed: u8) -> List<Size?> {
  var approved = junction()
  approved.timetables[working_day].days.retain(weekday => weekday != :sat)
  approved.timetables.push(Timetable {
    name: "Saturday",
    days: [:sat],
    dates: [],
    slots: [Slot { start: 0, due: :plan(night) }, Slot { start: 20 * hour, due: :plan(last_plan) }],
  })

  var controller = Controller(approved, sunday - hour, seed)
  controller.run(last_plan, until: sunday + overrun)
  run_working_day(edit controller, sunday)
  plan_findings(controller).map(finding => finding.timetable)
}

test "a wrong day's timetable is named although the evening before was a busy one" {
  expect after_saturday_night(peak, 60, 0) == [working_day]
}

type Overrun = Int where 0 <= it <= 200

test "how the day before ended has no say in which timetable a day ran" (
  last_plan: PlanNumber,
  overrun: Overrun,
  seed: u8,
) {
  expect after_saturday_night(last_plan, overrun, seed) == [working_day]
}

test "a wrong plan beside blinker hours is no late or early change" (seed: u8) {
  var controller = Controller(blinking(junction()), 6 * hour, seed)
  controller.run(night, until: 7 * hour + 1200)
  controller.run(peak, until: 11 * hour)
  controller.run(midday, until: 21 * hour)
  controller.run(night, until: 23 * hour)
  expect plan_causes(controller) == [:wrong_plan(night), :wrong_plan(night)]
}

test "a timetable doesn't account for a plan that ran in its blinker hours" {
  var approved = junction()
  approved.timetables[holiday].slots[0].due = :blinker
  var controller = Controller(approved, 6 * hour)
  controller.run(night, until: 8 * hour)
  expect plan_findings(controller).map(finding => finding.timetable) == [none]
}

test "a change that's made while restarting is early from its first cycle after the allowance" {
  var controller = Controller(junction(), 6 * hour - 60)
  controller.has_traffic = false
  controller.show(:off, 60)
  controller.run(night, until: 6 * hour + 285)  // That's five cycles.
  controller.run(peak, until: 8 * hour)
  expect controller.judged()[5].verdict == :restarting

  change = PlanChange { at: monday + 7 * hour, before: :plan(night), after: :plan(peak) }
  expect plan_findings(controller).map(finding => (named(controller, finding), finding.members[0]))
    == [(:early_change(change), 6)]
}

import ./controller { Controller }
import ./findings { Cause }
import ./fixtures { hour, junction, leeway, midday, monday, night, peak }

const holiday = 1

// Runs each plan until its time, from 06:00. Returns each finding's cause and matching timetable.
fn outcome(seed: u8, plans: [(PlanId, Int)]) -> List<(Cause, Size?)> {
  var controller = Controller(junction(), 6 * hour, seed)
  for (plan, until) in plans { controller.run(plan, until) }
  judged = verdicts.judge(junction(), controller.cycles(), leeway)
  findings.find(junction(), judged, leeway).map(finding => (finding.cause, finding.timetable))
}

test "a change that comes late is one finding" (seed: u8) {
  expect outcome(seed, [(night, 7 * hour + 1200), (peak, 8 * hour)])
    == [(:late_change(PlanChange { at: monday + 7 * hour, before: night, after: peak }), none)]
}

test "a change that comes early is one finding" (seed: u8) {
  expect outcome(seed, [(night, 7 * hour), (peak, 10 * hour), (midday, 12 * hour)])
    == [(:early_change(PlanChange { at: monday + 11 * hour, before: peak, after: midday }), none)]
}

test "going back to the old plan isn't a late change" (seed: u8) {
  expect outcome(seed, [(night, 7 * hour), (peak, 8 * hour), (night, 9 * hour), (peak, 10 * hour)])
    == [(:wrong_plan(night), none)]
}

test "a log that ends before the change is due doesn't show that it was early" (seed: u8) {
  expect outcome(seed, [(night, 7 * hour), (peak, 8 * hour), (midday, 9 * hour)])
    == [(:wrong_plan(midday), none)]
}

test "a Monday that's run as a holiday is put down to that timetable" (seed: u8) {
  expect outcome(seed, [(night, 9 * hour), (midday, 12 * hour)])
    == [(:wrong_plan(night), holiday), (:wrong_plan(midday), holiday)]
}

// Looks for the reason that a controller ran a plan that wasn't due.
import ./local_time { Time, day, since_midnight }
import ./schedule { PlanChange }
import ./sheet { Junction, PlanId, Timetable }
import ./spans { Span }
import ./verdicts { Judged }

// A scheduled change, and when the controller made it.
pub data MistimedChange { due: PlanChange, made: Time }

// In each of these, the controller ran the plan `running` out of turn during `span`. That only
// covers the departing cycles, so the plan may have run for longer, in cycles that the one due
// allows too.

// Returns the scheduled change that the controller only made after the span.
pub fn late_change(
  junction: Junction,
  cycles: [Judged],
  running: PlanId,
  span: Span,
) -> MistimedChange? {
  change = try changes_of_plan(junction, Span { start: span.start - day, end: span.end }).last()
  next = try verdicts.during(cycles, Span { start: span.end, end: span.end + day })
    .first_where(judged => is_on_another_plan(judged, running))
  is_late = change.before == :plan(running)
    and change.after is :plan(after)
    and next.running == after
    and ran_throughout(cycles, running, Span { start: change.at, end: span.end })
    and ran_throughout(cycles, after, Span { start: span.end, end: next.cycle.span.end })
  if not is_late { return none }

  last = verdicts.during(cycles, Span { start: span.start, end: next.cycle.span.start })
      .last_where(judged => judged.running == running)
    else panic("it ran during the span")
  MistimedChange { due: change, made: last.cycle.span.end }
}

// Returns the scheduled change that the controller had already made by the start of the span.
pub fn early_change(
  junction: Junction,
  cycles: [Judged],
  running: PlanId,
  span: Span,
) -> MistimedChange? {
  change = try changes_of_plan(junction, Span { start: span.start, end: span.end + day }).first()
  previous = try verdicts.during(cycles, Span { start: span.start - day, end: span.start })
    .last_where(judged => is_on_another_plan(judged, running))
  is_early = change.after == :plan(running)
    and change.before is :plan(before)
    and previous.running == before
    and ran_throughout(cycles, before, Span { start: previous.cycle.span.start, end: span.start })
    and ran_throughout(cycles, running, Span { start: span.start, end: change.at })
  if not is_early { return none }

  first = verdicts.during(cycles, Span { start: previous.cycle.span.end, end: span.end })
      .first_where(judged => judged.running == running)
    else panic("it ran during the span")
  MistimedChange { due: change, made: first.cycle.span.start }
}

// This leaves out midnights at which a plan only falls back into step.
fn changes_of_plan(junction: Junction, span: Span) -> List<PlanChange> {
  schedule.changes_within(junction, span).filter(change => change.before != change.after)
}

// The verdict won't do here, since a cycle between two wrong plans may be approved by chance.
fn is_on_another_plan(judged: Judged, plan: PlanId) -> Bool {
  judged.running is some(recognized) and recognized != plan
}

fn ran_throughout(cycles: [Judged], plan: PlanId, span: Span) -> Bool {
  var covered_to = span.start
  for judged in verdicts.during(cycles, span) {
    is_on_plan = judged.running == plan
      or judged.is_getting_into_step()
      or (judged.verdict is :as_approved and judged.due == :plan(plan))
    if not is_on_plan or judged.cycle.span.start > covered_to { return false }
    covered_to = judged.cycle.span.end
  }

  covered_to >= span.end
}

// Returns the position of a timetable that accounts for every plan that was recognized on the day
// that the span began, as when a controller takes a Monday for a Sunday.
pub fn matching_timetable(
  junction: Junction,
  cycles: [Judged],
  span: Span,
  changeover: Int,
) -> Size? {
  midnight = span.start - since_midnight(span.start)

  // Until the changeover has passed, the controller may still be finishing the day before.
  settled = min(midnight + changeover, span.start)
  that_day = verdicts.during(cycles, Span { start: settled, end: midnight + day })
  due = schedule.timetable_on(junction, span.start)
  junction.timetables.find_where(timetable => {
    timetable.name != due.name and that_day.all(judged => {
      judged.cycle.span.start < settled or accounts_for(junction, timetable, judged, changeover)
    })
  })
}

fn accounts_for(junction: Junction, timetable: Timetable, judged: Judged, changeover: Int) -> Bool {
  running = junction.plans[judged.running else return true]
  span = judged.cycle.span
  [span.start - changeover, span.start, span.end].any(
    at => schedule.period_in(timetable, at).due is :plan(plan)
      and junction.plans[plan].has_timings_of(running)
  )
}

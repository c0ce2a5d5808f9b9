// Works out when one stage of a junction is green, for each of the ways that the window is
// measured.
import ./local_time { day }
import ./route { planned_greens }
import ./schedule
import ./sheet { Junction, PlanId, StageId }
import ./spans { Span }
import ./verdicts { Judged }

// Where a junction's greens come from. Each is named for its column in the report's table of
// windows.
pub type Source =
  // These are the plan's, with no traffic to move them.
  | approved
  // These are the logged ones, with a clock's error taken away. Any other cycle that departs is as
  // planned, since its traffic can't be known.
  | without_departures
  // These are the logged ones.
  | on_street

// The stage's greens during a span that's within one day, and in all of which `plan` is due.
pub fn during(
  junction: Junction,
  cycles: [Judged],
  plan: PlanId,
  stage: StageId,
  span: Span,
  source: Source,
) -> List<Span> {
  proved require span.end <= span.start - span.start.floor_mod(day) + day
  proved require every second in span.start..span.end {
    schedule.plan_due(junction, second) == :plan(plan)
  }

  proved require verdicts.are_in_order(cycles)

  claim every second in span.start..span.end {
    spans.covers(result, second) == is_green(junction, cycles, stage, second, source)
  }

  if source is :approved {
    return planned_greens(junction, junction.plans[plan], stage, span)
  }

  met = verdicts.during(cycles, span)
  var shown = List<Span>()
  for at, judged in met {
    invariant every second in span.start..span.end {
      spans.covers(shown, second) == any earlier in met[..at] {
        is_green_in(junction, cycles, earlier, stage, second, source)
      }
    }

    part = judged.cycle.span.within(span)
    in_cycle = if source is not :without_departures or not judged.departs() {
      logged_greens(judged, stage)
    } else if judged.verdict is :off_beat(lateness) {
      on_time_greens(junction, cycles, plan, stage, part, lateness)
    } else {
      planned_greens(junction, junction.plans[plan], stage, part)
    }

    prove every second in span.start..span.end {
      spans.covers(in_cycle, second) == is_green_in(junction, cycles, judged, stage, second, source)
    }

    shown.append(in_cycle)
  }

  shown
}

// The greens during `span`, had the junction's clock not been this many seconds late. The plan
// stands in where the moment that's needed is in no whole cycle.
fn on_time_greens(
  junction: Junction,
  cycles: [Judged],
  due: PlanId,
  stage: StageId,
  span: Span,
  lateness: Int,
) -> List<Span> {
  proved require span.end <= span.start - span.start.floor_mod(day) + day
  proved require every second in span.start..span.end {
    schedule.plan_due(junction, second) == :plan(due)
  }

  proved require verdicts.are_in_order(cycles)

  claim every second: Int {
    spans.covers(result, second)
      == (span.start <= second < span.end
        and is_green_on_time(junction, cycles, stage, second, lateness))
  }

  plan = junction.plans[due]
  met = verdicts.during(cycles, span.shifted(lateness))
  var shown = List<Span>(), reached = span.start
  for at, judged in met {
    invariant reached
      == if at == 0 { span.start } else { min(met[at - 1].cycle.span.end - lateness, span.end) }
    invariant every second: Int {
      spans.covers(shown, second)
        == (span.start <= second < reached
          and is_green_on_time(junction, cycles, stage, second, lateness))
    }

    on_time = judged.cycle.span.shifted(-lateness).within(span)
    planned = planned_greens(junction, plan, stage, Span { start: reached, end: on_time.start })
    moved = logged_greens(judged, stage).map(green => green.shifted(-lateness).within(span))
    prove every second: Int {
      spans.covers(moved, second)
        == (on_time.start <= second < on_time.end
          and is_logged_green(judged, stage, second + lateness))
    }

    shown.append(planned)
    shown.append(moved)
    reached = on_time.end
  }

  prove every second in reached..span.end { not is_in_a_cycle(cycles, second + lateness) }
  shown + planned_greens(junction, plan, stage, Span { start: reached, end: span.end })
}

fn logged_greens(judged: Judged, stage: StageId) -> List<Span> {
  claim every second: Int {
    spans.covers(result, second) == is_logged_green(judged, stage, second)
  }

  judged.cycle.greens.filter(green => green.stage == stage).map(green => green.span)
}

// Whether a driver who arrives in this second finds the stage green.
pub spec fn is_green(
  junction: Junction,
  cycles: [Judged],
  stage: StageId,
  second: Int,
  source: Source,
) -> Bool {
  if source is :approved { return is_due_green(junction, stage, second) }
  any judged in cycles { is_green_in(junction, cycles, judged, stage, second, source) }
}

spec fn is_green_in(
  junction: Junction,
  cycles: [Judged],
  judged: Judged,
  stage: StageId,
  second: Int,
  source: Source,
) -> Bool {
  span = judged.cycle.span
  if source is not :without_departures or not judged.departs() {
    return is_logged_green(judged, stage, second)
  }

  // A cycle that departs is as the plan that's due has it, unless it's only off its beat.
  span.start <= second < span.end and match judged.verdict {
    :off_beat(lateness) => is_green_on_time(junction, cycles, stage, second, lateness)
    else => is_due_green(junction, stage, second)
  }
}

// It's what the junction showed `lateness` seconds later, if that moment is in a whole cycle.
spec fn is_green_on_time(
  junction: Junction,
  cycles: [Judged],
  stage: StageId,
  second: Int,
  lateness: Int,
) -> Bool {
  if is_in_a_cycle(cycles, second + lateness) {
    any judged in cycles { is_logged_green(judged, stage, second + lateness) }
  } else {
    is_due_green(junction, stage, second)
  }
}

spec fn is_in_a_cycle(cycles: [Judged], second: Int) -> Bool {
  any judged in cycles { judged.cycle.span.start <= second < judged.cycle.span.end }
}

spec fn is_due_green(junction: Junction, stage: StageId, second: Int) -> Bool {
  some(:plan(due)) = schedule.plan_due(junction, second) else return false
  plan = junction.plans.get(due) else return false
  route.is_planned_green(junction, plan, stage, second)
}

spec fn is_logged_green(judged: Judged, stage: StageId, second: Int) -> Bool {
  any green in judged.cycle.greens {
    green.stage == stage and green.span.start <= second < green.span.end
  }
}

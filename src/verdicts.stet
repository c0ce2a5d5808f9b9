// Pairs each cycle with a plan, and decides whether it departs from the sheet.
import ./cycles { Cycle, Gap }
import ./into_step
import ./limits
import ./local_time { day }
import ./off_time
import ./recognition
import ./schedule { PlanChange }
import ./sheet { Due, Junction, Leeway, PlanId }
import ./spans { Span, SpanSet }

pub type Verdict =
  | as_approved
  | changing_plan            // The controller is still within its time for a scheduled change.
  | restarting               // It's still within its time for getting into step after being off.
  | off_beat(lateness: Int)  // It's the right plan, but early or late.
  | wrong_plan(running: PlanId)
  | unexplained
  | not_on_blinker

// `running` is the plan that was recognized, if any was.
pub data Judged { cycle: Cycle, due: Due, running: PlanId?, verdict: Verdict }

pub fn Judged.is_getting_into_step(self) -> Bool { @verdict is :changing_plan | :restarting }

pub fn Judged.departs(self) -> Bool { @verdict is not :as_approved and not @is_getting_into_step() }

pub spec fn are_in_order(all: [Judged]) -> Bool {
  cycles.are_in_order(all.map(judged => judged.cycle))
}

// The cycles that overlap the span.
pub fn during(all: [Judged], span: Span) -> [Judged] {
  claim every judged in result { all.has(judged) }
  claim if are_in_order(all) {
    every judged in all {
      if span.start < judged.cycle.span.end and judged.cycle.span.start < span.end {
        result.has(judged)
      }
    }
  }

  claim if are_in_order(all) {
    every i, judged in result {
      span.start < judged.cycle.span.end
        and judged.cycle.span.start < span.end
        and every j in 0..i { result[j].cycle.span.end <= judged.cycle.span.start }
    }
  }

  rest = all[all.partition_point(judged => judged.cycle.span.end <= span.start)..]
  rest[..rest.partition_point(judged => judged.cycle.span.start < span.end)]
}

// `gaps` has the junction's gaps, in order.
pub fn judge(junction: Junction, logged: [Cycle], gaps: [Gap], leeway: Leeway) -> List<Judged> {
  claim result.map(judged => judged.cycle) == logged
  claim every judged in result { is_fair(junction, judged, gaps, leeway) }

  // No plan, tolerance, changeover or restart lets a constable stop every approach unnoticed.
  claim every judged in result {
    if limits.holds_a_clearance(junction, judged.cycle) { judged.departs() }
  }

  running = recognition.running_plans(junction, logged, leeway)
  off = off_time.among(gaps)
  var judged = List<Judged>()
  for i, cycle in logged {
    due = schedule.period_at(junction, cycle.span.start).due
    verdict = verdict_on(junction, cycle, due, running[i], off, leeway)
    judged.push(Judged { cycle, due, running: running[i], verdict })
  }

  judged
}

// A cycle is passed as approved just when it's within the limits of the plan that's due as it
// begins. Any other departs, unless a scheduled change or a restart excuses it. In blinker hours no
// plan is due.
pub spec fn is_fair(junction: Junction, judged: Judged, gaps: [Gap], leeway: Leeway) -> Bool {
  is_allowed = judged.due is :plan(due)
    and junction.plans.get(due) is some(plan)
    and limits.is_within_limits(junction, plan, judged.cycle, leeway.tolerance)
  is_changing = is_in_changeover(junction, judged.cycle, leeway.changeover)
  is_restarting = is_just_back_on(gaps, judged.cycle.span.start, leeway.changeover)
    and only_stretches_or_trims(junction, judged.cycle, judged.due)

  schedule.plan_due(junction, judged.cycle.span.start) == judged.due
    and (judged.verdict is :as_approved) == is_allowed
    and (judged.verdict is :restarting) == (is_restarting and not (is_allowed or is_changing))
    and judged.departs() == not (is_allowed or is_changing or is_restarting)
    and (judged.verdict is :not_on_blinker) == (judged.due is :blinker and not is_changing)
}

// The cycle spans a scheduled change or begins less than `changeover` after it, and looks like a
// controller that's getting from the one plan to the other.
spec fn is_in_changeover(junction: Junction, cycle: Cycle, changeover: Int) -> Bool {
  any change: PlanChange {
    cycle.span.start - changeover < change.at < cycle.span.end
      and schedule.is_scheduled(junction, change)
      and is_between_plans(junction, cycle, change.before, change.after)
  }
}

spec fn is_between_plans(junction: Junction, cycle: Cycle, before: Due, after: Due) -> Bool {
  (first, second) = match (before, after) {
    (:plan(left), :plan(entered)) => (left, entered)
    (:plan(only), :blinker) | (:blinker, :plan(only)) => (only, only)
    (:blinker, :blinker) => return false
  }

  from = junction.plans.get(first) else return false
  to = junction.plans.get(second) else return false
  (limits.serves_in_order(from, cycle.greens) or limits.serves_in_order(to, cycle.greens))
    and not limits.holds_a_clearance(junction, cycle)
    and cycle.span.end - cycle.span.start
      <= 2 * max(into_step.most_seconds(junction, from), into_step.most_seconds(junction, to))
}

// Some off time ends in this second, or ended less than `changeover` before it.
spec fn is_just_back_on(gaps: [Gap], second: Int, changeover: Int) -> Bool {
  any end: Int {
    cycles.is_in_off_gap(gaps, end - 1)
      and not cycles.is_in_off_gap(gaps, end)
      and (second == end or end < second < end + changeover)
  }
}

// A plan is due, and the cycle looks like a controller that's getting into step with it.
pub spec fn only_stretches_or_trims(junction: Junction, cycle: Cycle, due: Due) -> Bool {
  :plan(id) = due else return false
  plan = junction.plans.get(id) else return false
  limits.serves_in_order(plan, cycle.greens)
    and not limits.holds_a_clearance(junction, cycle)
    and cycle.span.end - cycle.span.start <= 2 * into_step.most_seconds(junction, plan)
}

// The harm that a changeover or a restart must never do: hide a fault when nothing has disturbed
// the controller, since one plan has been due for all of the cycle and the `changeover` before it,
// that day, and the signal wasn't off just before it.
pub proof fn steady_plan_excuses_nothing(
  junction: Junction,
  judged: Judged,
  gaps: [Gap],
  leeway: Leeway,
) {
  require is_fair(junction, judged, gaps, leeway)
  require every second in judged.cycle.span.start - max(leeway.changeover, 1)
      ..judged.cycle.span.start {
    not cycles.is_in_off_gap(gaps, second)
  }

  require (judged.cycle.span.start - leeway.changeover).floor_div(day)
    == (judged.cycle.span.end - 1).floor_div(day)
  require every second in judged.cycle.span.start - leeway.changeover..judged.cycle.span.end {
    schedule.plan_due(junction, second) == judged.due
  }

  claim judged.departs()
    or (judged.due is :plan(due)
      and limits.is_within_limits(junction, junction.plans[due], judged.cycle, leeway.tolerance))
}

fn verdict_on(
  junction: Junction,
  cycle: Cycle,
  due: Due,
  running: PlanId?,
  off: SpanSet,
  leeway: Leeway,
) -> Verdict {
  :plan(due_plan) = due else {
    return if is_scheduled_changeover(junction, cycle, leeway) {
      :changing_plan
    } else {
      :not_on_blinker
    }
  }

  plan = junction.plans[due_plan]
  if limits.follows(junction, plan, cycle, leeway.tolerance) { return :as_approved }
  if is_scheduled_changeover(junction, cycle, leeway) { return :changing_plan }
  if is_restart(junction, due_plan, cycle, off, leeway.changeover) { return :restarting }

  recognized = running else return :unexplained
  if recognized != due_plan { return :wrong_plan(recognized) }

  fixed = plan.coordination else panic("a cycle that fits a free plan follows it")
  :off_beat(limits.lateness(fixed, cycle))
}

fn is_scheduled_changeover(junction: Junction, cycle: Cycle, leeway: Leeway) -> Bool {
  claim result == is_in_changeover(junction, cycle, leeway.changeover)

  recent = Span { start: cycle.span.start - leeway.changeover, end: cycle.span.end }
  schedule.changes_within(junction, recent)
    .any(change => could_be_changeover(junction, cycle, change.before, change.after))
}

// A change to or from the blinker is judged by the plan on its other side.
fn could_be_changeover(junction: Junction, cycle: Cycle, before: Due, after: Due) -> Bool {
  claim result == is_between_plans(junction, cycle, before, after)

  plans = [before, after].filter_map(side => if side is :plan(id) { id } else { none })
  into_step.could_explain(junction, plans, cycle)
}

// A controller that has just come back on gets into step with the plan that's due.
fn is_restart(
  junction: Junction,
  due: PlanId,
  cycle: Cycle,
  off: SpanSet,
  changeover: Int,
) -> Bool {
  back_on = off.last_end(cycle.span.start) else return false
  (cycle.span.start == back_on or cycle.span.start - back_on < changeover)
    and into_step.could_explain(junction, [due], cycle)
}

// Works out which plan a controller was really running, whatever was due.
//
// One cycle says little, since plans' limits overlap and a constable may hit on any of them. So a
// plan is only recognized in a run of cycles that all fit it and keep its beat. The only other
// cycles that are given a plan are the odd ones between two runs, as the controller changes over.
import ./cycles { Cycle }
import ./into_step
import ./limits
import ./schedule
import ./sheet { Due, Junction, Leeway, Plan, PlanId }

const shortest_run = 5

// A run of this length is no coincidence, so a longer one is no more convincing.
const convincing_run = 10

// What the run that a cycle is in says for one plan. `length` and `on_time` count its cycles.
data Run { length: Int = 0, on_time: Int = 0, is_ever_due: Bool = false }

// Returns the plan for each cycle, or none if no plan explains it.
pub fn running_plans(junction: Junction, logged: [Cycle], leeway: Leeway) -> List<PlanId?> {
  due = logged.map(cycle => schedule.period_at(junction, cycle.span.start).due)
  var running = plans_of_runs(junction, logged, due, leeway.tolerance)
  pair_unscheduled_changeovers(junction, logged, due, leeway.changeover, edit running)
  running
}

// `due` has what's due in each cycle.
fn plans_of_runs(junction: Junction, logged: [Cycle], due: [Due], tolerance: Int) -> List<PlanId?> {
  runs =
    List.filled_by(junction.plans.size, plan => runs_of(junction, plan, logged, due, tolerance))
  plans =
    List.filled_by(logged.size, i => best_plan(junction, runs.map(of_plan => of_plan[i]), due[i]))

  // An odd cycle can borrow a run from neighbors that another plan explains better.
  plans
    .chunks_by(plan => plan)
    .flat_map(
      alike => List.filled(alike.size, if alike.size >= shortest_run { alike[0] } else { none })
    )
}

// `runs` has one cycle's run for each plan.
fn best_plan(junction: Junction, runs: [Run], due: Due) -> PlanId? {
  best = try List
    .filled_by(runs.size, plan => plan)
    .max_by(
      plan => (
        min(runs[plan].length, convincing_run),
        // A free plan with wide limits fits almost anything, but a steady beat takes a clock.
        junction.plans[plan].coordination is not none,
        // Plans may differ in their offsets alone.
        runs[plan].on_time >= shortest_run,
        due == :plan(plan),
        // Of two plans that are alike, it's the one that has run on or begun early.
        runs[plan].is_ever_due,
        runs[plan].length,
      )
    )

  if runs[best].length >= shortest_run { best } else { none }
}

// Returns the run that each cycle is in, which is empty if the cycle doesn't fit the plan.
// `due` has what's due in each cycle.
fn runs_of(
  junction: Junction,
  id: PlanId,
  logged: [Cycle],
  due: [Due],
  tolerance: Int,
) -> List<Run> {
  plan = junction.plans[id]
  fits = logged.map(cycle => limits.fits(junction, plan, cycle, tolerance))
  var runs = List<Run>()
  while runs.size < logged.size {
    start = runs.size
    if not fits[start] {
      runs.push(Run {})
      continue
    }

    var end = start + 1
    while end < logged.size
        and fits[end]
        and keeps_beat(plan, logged[end - 1], logged[end], tolerance) {
      end += 1
    }

    on_time = logged[start..end].count(cycle => limits.is_on_time(plan, cycle, tolerance))
    runs.grow_to(end, Run {
      length: end - start,
      on_time,
      is_ever_due: due[start..end].has(:plan(id)),
    })
  }

  runs
}

fn keeps_beat(plan: Plan, cycle: Cycle, next: Cycle, tolerance: Int) -> Bool {
  if not cycle.leads_to(next) { return false }
  fixed = plan.coordination else return true
  beat = limits.anchor_time(fixed, next) - limits.anchor_time(fixed, cycle)
  limits.is_in_step(plan, fixed, beat, tolerance)
}

// A change at the wrong time has its odd cycles too. They're paired with whichever of the two plans
// isn't due, so that they don't look like a second fault.
fn pair_unscheduled_changeovers(
  junction: Junction,
  logged: [Cycle],
  due: [Due],
  changeover: Int,
  edit running: List<PlanId?>,
) {
  for start in 1..logged.size {
    if running[start] is not none { continue }
    before = running[start - 1] else continue
    end = start + (running[start..].find_where(plan => plan is not none) else return)
    after = running[end] else panic("that one was recognized")

    is_changeover = before != after
      and logged[end - 1].span.start - logged[start].span.start < changeover
      and logged[start - 1].leads_to(logged[start])
      and logged[end - 1].leads_to(logged[end])
      and logged[start..end].all(cycle => into_step.could_explain(junction, [before, after], cycle))
    if not is_changeover { continue }

    for i in start..end {
      running[i] = if due[i] == :plan(before) { after } else { before }
    }
  }
}

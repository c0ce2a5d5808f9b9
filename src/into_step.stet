// What a cycle may look like while a controller gets into step, after a change of plan or after it
// was off. When it's allowed to is for the callers to say.
import ./cycles { Cycle }
import ./limits
import ./sheet { Junction, Plan, PlanId }

// To get into step, a controller only stretches or trims its greens, and never has to wait for more
// than a whole cycle. Between two plans, it may take its order from either, and its length too.
pub fn could_explain(junction: Junction, plans: [PlanId], cycle: Cycle) -> Bool {
  longest = plans.map(id => longest_cycle(junction, junction.plans[id])).max() else return false
  cycle.span.seconds() <= 2 * longest
    and plans.any(id => differs_only_in_green_times(junction, junction.plans[id], cycle))
}

// The cycle serves the plan's stages in order, and holds no clearance.
fn differs_only_in_green_times(junction: Junction, plan: Plan, cycle: Cycle) -> Bool {
  // A tolerance only says whether a green is too short or too long, and here it may be either.
  any_tolerance = 0
  limits.breaches(junction, plan, cycle, any_tolerance)
    .all(breach => breach is :too_short(..) | :too_long(..))
}

fn longest_cycle(junction: Junction, plan: Plan) -> Int {
  claim result == most_seconds(junction, plan)

  plan.greens.sum(allowance => allowance.max + junction.stages[allowance.stage].clearance())
}

pub spec fn most_seconds(junction: Junction, plan: Plan) -> Int {
  plan.greens.sum(allowance => {
    allowance.max
      + if junction.stages.get(allowance.stage) is some(stage) {
        stage.amber + stage.all_red
      } else {
        0
      }
  })
}

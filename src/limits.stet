// Measures one cycle against one plan.
import ./cycles { Cycle, Green }
import ./local_time { Time, day, since_midnight }
import ./sheet { Coordination, Junction, Plan, StageId }

pub type Breach =
  | out_of_turn(stage: StageId)  // The plan serves it earlier in the cycle, or not at all.
  | skipped(stage: StageId)
  | too_short(stage: StageId, seconds: Int, min: Int)
  | too_long(stage: StageId, seconds: Int, max: Int)
  | held_clearance(after: StageId, seconds: Int, minimum: Int)

// What lasts this many seconds past its limit has been held. That decides three things:
// - A clearance is a breach only once it's held, and its limit is the stage's minimums.
// - So is the length of a green whose stage the plan doesn't serve, and its limit is 0.
// - A green or a clearance that's held looks manual even if it only happens once (findings.stet).
pub const hold_excess = 60

// Lists the ways in which a cycle's greens and clearances break a plan's limits.
pub fn breaches(junction: Junction, plan: Plan, cycle: Cycle, tolerance: Int) -> List<Breach> {
  claim result.is_empty()
    == (greens_are_allowed(plan, cycle.greens, tolerance)
      and not holds_a_clearance(junction, cycle))
  claim result.all(breach => breach is :too_short(..) | :too_long(..))
    == (serves_in_order(plan, cycle.greens) and not holds_a_clearance(junction, cycle))

  // No other breach hides a green's length.
  claim every green in cycle.greens { is_measured_in(result, plan, green, tolerance) }

  greens = cycle.greens
  var found = List<Breach>()
  for i in 0..greens.size {
    if is_out_of_turn(plan, greens, i) { found.push(:out_of_turn(greens[i].stage)) }
    if length_breach(plan, greens[i], tolerance) is some(breach) { found.push(breach) }
    if clearance_breach(junction, cycle, i) is some(breach) { found.push(breach) }
  }

  for allowance in plan.greens {
    if not allowance.may_skip and not greens.any(green => green.stage == allowance.stage) {
      found.push(:skipped(allowance.stage))
    }
  }

  found
}

fn is_out_of_turn(plan: Plan, greens: [Green], i: Int) -> Bool {
  turn = turn_of(plan, greens[i].stage) else return true
  i > 0 and turn_of(plan, greens[i - 1].stage) is some(previous) and previous >= turn
}

fn length_breach(plan: Plan, green: Green, tolerance: Int) -> Breach? {
  stage = green.stage
  seconds = green.span.seconds()

  // A stage that the plan doesn't serve has no limits, so only a hold counts.
  turn = turn_of(plan, stage) else {
    return if seconds >= hold_excess { :too_long(stage, seconds, 0) } else { none }
  }

  allowance = plan.greens[turn]
  if seconds < allowance.min - tolerance { return :too_short(stage, seconds, allowance.min) }
  if seconds > allowance.max + tolerance { return :too_long(stage, seconds, allowance.max) }
  none
}

// A clearance runs from the end of green `i` to the start of the next, which may begin a new cycle.
fn clearance_breach(junction: Junction, cycle: Cycle, i: Int) -> Breach? {
  green = cycle.greens[i]
  seconds = (cycle.greens.get(i + 1)?.span.start else cycle.span.end) - green.span.end
  minimum = junction.stages[green.stage].clearance()
  if seconds - minimum < hold_excess { return none }
  :held_clearance(green.stage, seconds, minimum)
}

fn turn_of(plan: Plan, stage: StageId) -> Int? {
  plan.greens.find_where(allowance => allowance.stage == stage)
}

// The time in this cycle that the plan holds to the clock.
pub fn anchor_time(fixed: Coordination, cycle: Cycle) -> Time {
  match fixed.anchor {
    :start => cycle.span.start
    :end => cycle.greens[0].span.end
  }
}

// How many seconds late the cycle is for the nearest of the plan's beats. It's negative if early.
pub fn lateness(fixed: Coordination, cycle: Cycle) -> Int {
  midnight = cycle.span.start - since_midnight(cycle.span.start)
  nearest_to_zero(anchor_time(fixed, cycle) - midnight - fixed.offset, fixed.cycle)
}

// Adds or takes away whole periods, to bring `seconds` as close to 0 as it can get.
pub fn nearest_to_zero(seconds: Int, period: Int) -> Int {
  rest = seconds.floor_mod(period)
  if rest * 2 > period { rest - period } else { rest }
}

// How far the time between two anchors may be from the cycle length. Each end has the tolerance,
// and even with none, a drifting clock has to slip by a second now and then.
pub fn beat_slack(tolerance: Int) -> Int { max(2 * tolerance, 1) }

// Whether two of a coordinated plan's anchors in a row may be this many seconds apart.
pub fn is_in_step(plan: Plan, fixed: Coordination, seconds: Int, tolerance: Int) -> Bool {
  has_rested = seconds > fixed.cycle and plan.may_rest()
  slip = if has_rested { nearest_to_zero(seconds, fixed.cycle) } else { seconds - fixed.cycle }
  slip.abs() <= beat_slack(tolerance)
}

// Whether this plan could have made this cycle, if the controller's clock may be wrong.
pub fn fits(junction: Junction, plan: Plan, cycle: Cycle, tolerance: Int) -> Bool {
  if plan.coordination is some(fixed) and fixed.anchor is :start {
    if not is_in_step(plan, fixed, cycle.span.seconds(), tolerance) { return false }
  }

  breaches(junction, plan, cycle, tolerance).is_empty()
}

pub fn is_on_time(plan: Plan, cycle: Cycle, tolerance: Int) -> Bool {
  fixed = plan.coordination else return true
  lateness(fixed, cycle).abs() <= tolerance
}

pub fn follows(junction: Junction, plan: Plan, cycle: Cycle, tolerance: Int) -> Bool {
  claim result == is_within_limits(junction, plan, cycle, tolerance)

  fits(junction, plan, cycle, tolerance) and is_on_time(plan, cycle, tolerance)
}

// What README.md calls a plan's limits.
pub spec fn is_within_limits(junction: Junction, plan: Plan, cycle: Cycle, tolerance: Int) -> Bool {
  if not greens_are_allowed(plan, cycle.greens, tolerance) { return false }
  if holds_a_clearance(junction, cycle) { return false }
  fixed = plan.coordination else return true
  first_beat = cycle.span.start.floor_div(day) * day + fixed.offset
  match fixed.anchor {
    :start => is_near_a_beat(cycle.span.start - first_beat, fixed.cycle, tolerance)
      and has_its_length(plan, fixed, cycle.span.end - cycle.span.start, max(2 * tolerance, 1))
    :end => cycle.greens.first() is some(main)
      and is_near_a_beat(main.span.end - first_beat, fixed.cycle, tolerance)
  }
}

// After one of the cycle's greens, the next came 60 s or more beyond that stage's minimum
// clearance.
pub spec fn holds_a_clearance(junction: Junction, cycle: Cycle) -> Bool {
  any i in 0..cycle.greens.size { is_held_after(junction, cycle, i) }
}

spec fn is_held_after(junction: Junction, cycle: Cycle, i: Int) -> Bool {
  green = cycle.greens.get(i) else return false
  stage = junction.stages.get(green.stage) else return false
  next_start = if i + 1 < cycle.greens.size {
    cycle.greens[i + 1].span.start
  } else {
    cycle.span.end
  }

  next_start >= green.span.end + stage.amber + stage.all_red + 60
}

// It lasts one cycle, or several if the main green may outlast one and no other stage has to run.
spec fn has_its_length(plan: Plan, fixed: Coordination, seconds: Int, slack: Int) -> Bool {
  may_last_several = plan.greens.size > 0 and every turn, allowance in plan.greens {
    if turn == 0 { allowance.max >= fixed.cycle } else { allowance.may_skip }
  }

  (seconds - fixed.cycle).abs() <= slack
    or (may_last_several and seconds > fixed.cycle and is_near_a_beat(seconds, fixed.cycle, slack))
}

spec fn is_near_a_beat(seconds: Int, cycle: Int, tolerance: Int) -> Bool {
  cycle > 0
    and (seconds.floor_mod(cycle) <= tolerance or cycle - seconds.floor_mod(cycle) <= tolerance)
}

spec fn greens_are_allowed(plan: Plan, greens: [Green], tolerance: Int) -> Bool {
  serves_in_order(plan, greens)
    and every i in 0..greens.size { lasts_as_allowed(plan, greens[i], tolerance) }
}

// The plan's stages come in its order, with none missing but those that may be skipped.
pub spec fn serves_in_order(plan: Plan, greens: [Green]) -> Bool {
  is_complete = every allowance in plan.greens {
    allowance.may_skip or any green in greens { green.stage == allowance.stage }
  }

  is_complete and every i in 0..greens.size { is_in_turn(plan, greens, i) }
}

spec fn is_in_turn(plan: Plan, greens: [Green], i: Int) -> Bool {
  green = greens.get(i) else return false
  turn = plan.greens.find_where(allowance => allowance.stage == green.stage) else return false
  i == 0 or (plan.greens.find_where(earlier => earlier.stage == greens[i - 1].stage) else -1) < turn
}

spec fn lasts_as_allowed(plan: Plan, green: Green, tolerance: Int) -> Bool {
  turn = plan.greens.find_where(allowance => allowance.stage == green.stage) else return false
  allowance = plan.greens[turn]
  allowance.min - tolerance <= green.span.end - green.span.start <= allowance.max + tolerance
}

// If the green is outside its stage's limits, a breach says so. A stage that the plan doesn't serve
// has no limits, but may not be held for a minute.
spec fn is_measured_in(found: [Breach], plan: Plan, green: Green, tolerance: Int) -> Bool {
  seconds = green.span.end - green.span.start
  turn = plan.greens.find_where(allowance => allowance.stage == green.stage)
    else return seconds < 60 or any breach in found {
      breach is :too_long(stage, length, 0) and stage == green.stage and length == seconds
    }

  lasts_as_allowed(plan, green, tolerance) or any breach in found {
    match breach {
      :too_short(stage, length, min) => stage == green.stage
        and length == seconds
        and min == plan.greens[turn].min
        and seconds < min - tolerance
      :too_long(stage, length, max) => stage == green.stage
        and length == seconds
        and max == plan.greens[turn].max
        and seconds > max + tolerance
      else => false
    }
  }
}

// Finds pedestrian and clearance intervals that were too short. This reads the log's rows, and
// knows nothing of cycles, plans or tolerances, so that none of them can excuse or hide one.
import ./history { Change, is_end_logged }
import ./local_time { Time }
import ./sheet { Junction, Part, StageId }

// One part of a stage. A part that was left out lasted 0 seconds.
pub data Interval { at: Time, stage: StageId, part: Part, seconds: Int }

pub fn short_intervals(junction: Junction, changes: [Change]) -> List<Interval> {
  claim every interval: Interval {
    result.has(interval) == is_short_in(junction, changes, interval)
  }

  var short = List<Interval>()
  for i in 1..changes.size {
    short.append(short_between(junction, changes[i - 1], changes[i]))
  }

  short
}

fn short_between(junction: Junction, change: Change, next: Change) -> List<Interval> {
  claim every interval: Interval {
    result.has(interval) == (happened(interval, change, next) and is_too_short(junction, interval))
  }

  var intervals = List<Interval>()
  if not is_end_logged(change, next) { return intervals }

  if change.signal is :lit(stage, part) {
    intervals.push(Interval { at: change.at, stage, part, seconds: next.at - change.at })

    goes_amber = next.signal == :lit(stage, :amber)
    goes_red = next.signal == :lit(stage, :red)
    if part is :green and not goes_amber { intervals.push(left_out(next.at, stage, :amber)) }
    if part is not :red and not goes_amber and not goes_red {
      intervals.push(left_out(next.at, stage, :red))
    }
  }

  if next.signal is :lit(stage, :amber) and change.signal != :lit(stage, :green) {
    intervals.push(left_out(next.at, stage, :green))
  }

  intervals.filter(
    interval => interval.seconds < junction.stages[interval.stage].minimum(interval.part)
  )
}

fn left_out(at: Time, stage: StageId, part: Part) -> Interval {
  Interval { at, stage, part, seconds: 0 }
}

pub spec fn is_short_in(junction: Junction, changes: [Change], interval: Interval) -> Bool {
  any i in 1..changes.size {
    happened(interval, changes[i - 1], changes[i]) and is_too_short(junction, interval)
  }
}

// Whether two consecutive rows show that this interval happened, or that it was left out.
spec fn happened(interval: Interval, change: Change, next: Change) -> Bool {
  if change.signal is :unknown or next.signal is :unknown or change.signal == next.signal {
    return false
  }

  stage = interval.stage
  was_shown = change.signal == :lit(stage, interval.part)
    and interval.at == change.at
    and interval.seconds == next.at - change.at
  was_left_out = match interval.part {
    :green => next.signal == :lit(stage, :amber) and change.signal != :lit(stage, :green)
    :amber => change.signal == :lit(stage, :green) and next.signal != :lit(stage, :amber)
    :red => (change.signal == :lit(stage, :green) or change.signal == :lit(stage, :amber))
      and next.signal != :lit(stage, :amber)
      and next.signal != :lit(stage, :red)
  }

  was_shown or (was_left_out and interval.at == next.at and interval.seconds == 0)
}

spec fn is_too_short(junction: Junction, interval: Interval) -> Bool {
  stage = junction.stages.get(interval.stage) else return false
  match interval.part {
    :green => interval.seconds < stage.walk
    :amber => interval.seconds < stage.amber
    :red => interval.seconds < stage.all_red
  }
}

// The harm that must never go unreported: a green begins so soon after another has ended that the
// junction can't have cleared. Rows `first` and `second` are the two greens, and any rows may have
// been lost between them.
pub proof fn hasty_handover_is_reported(
  junction: Junction,
  changes: [Change],
  stage: StageId,
  first: Int,
  second: Int,
) {
  require stage < junction.stages.size and 0 <= first < second < changes.size
  require changes[second].signal != changes[first].signal
    or is_end_logged(changes[first], changes[first + 1])
  require every i in first..=second {
    every j in i..=second { changes[i].at <= changes[j].at }
  }

  require changes[first].signal == :lit(stage, :green) and changes[second].signal is :lit(_, :green)
  require changes[second].at - changes[first + 1].at
    < junction.stages[stage].amber + junction.stages[stage].all_red

  claim if short_intervals(junction, changes) returns short { not short.is_empty() }

  // The culprit is one of the rows that follow the green, or a part that one of them left out.
  if not short_intervals(junction, changes) returns _ { return }
  spec short = short_intervals(junction, changes)
  spec ended = changes[first + 1]
  if ended.signal != :lit(stage, :amber) {
    // The amber was left out.
    prove junction.stages[stage].amber == 0 or short.has(left_out(ended.at, stage, :amber))
  }

  spec red_row = if ended.signal == :lit(stage, :amber) { first + 2 } else { first + 1 }
  spec red = changes[red_row]
  if red_row == first + 2 and red.at - ended.at < junction.stages[stage].amber {
    prove short.has(Interval { at: ended.at, stage, part: :amber, seconds: red.at - ended.at })
  } else if red.signal != :lit(stage, :red) {
    prove junction.stages[stage].all_red == 0 or short.has(left_out(red.at, stage, :red))
  } else if changes[red_row + 1].at - red.at < junction.stages[stage].all_red {
    prove short.has(Interval {
      at: red.at,
      stage,
      part: :red,
      seconds: changes[red_row + 1].at - red.at,
    })
  }
}

// Finds pedestrian and clearance intervals that were too short. This reads the log's rows, and
// knows nothing of cycles, plans or tolerances, so that none of them can excuse or hide one.
// safety_spec.stet says what it has to find, and safety_harms.stet proves that this is enough.
import ./history { Change, is_end_logged, is_silence }
import ./local_time { Time }
import ./safety_spec { is_short_in, is_shown_by, was_hurried }
import ./sheet { Junction, Part, StageId }

// One part of a stage. A part that was left out lasted 0 seconds. `seconds` is none if the logger
// lost sight of the signal `at` that time, and the part that was cut short may be a later one.
// It isn't confirmed if a dead logger could account for it.
pub data Interval { at: Time, stage: StageId, part: Part, seconds: Int?, is_confirmed: Bool }

pub fn short_intervals(junction: Junction, changes: [Change], max_silence: Int) -> List<Interval> {
  claim every interval: Interval {
    result.has(interval) == is_short_in(junction, changes, max_silence, interval)
  }

  var short = List<Interval>()
  for i in 1..changes.size {
    short.append(short_before(junction, changes, max_silence, i))
  }

  short
}

// The short intervals that row `i` brings to light.
fn short_before(junction: Junction, changes: [Change], max_silence: Int, i: Int) -> List<Interval> {
  require 1 <= i < changes.size

  claim every interval: Interval {
    result.has(interval) == is_shown_by(junction, changes, max_silence, i, interval)
  }

  if changes[i].signal is :unknown { return [] }  // So a long blackout is only searched once.
  seen = changes[..i].find_last_where(change => change.signal is not :unknown) else return []
  if not is_end_logged(changes[seen], changes[i]) { return [] }

  was_logging = every row in seen..i { not is_silence(changes[row], changes[row + 1], max_silence) }
  if seen + 1 < i {
    return short_unseen(junction, changes[seen], changes[seen + 1].at, changes[i], was_logging)
  }

  intervals_between(changes[seen], changes[i], was_logging)
    .filter(interval => interval.seconds is some(seconds) and seconds < minimum(junction, interval))
}

// The logger was blind from `lost` until `next`. It's enough if all that had to be shown would fit.
fn short_unseen(
  junction: Junction,
  change: Change,
  lost: Time,
  next: Change,
  was_logging: Bool,
) -> List<Interval> {
  claim every interval: Interval {
    result.has(interval)
      == (was_hurried(junction, interval, change, lost, next)
        and interval.is_confirmed == was_logging)
  }

  missing = left_out_between(change, next, was_logging)
  needed = missing.sum(interval => minimum(junction, interval))
  :lit(stage, part) = change.signal else {
    // A signal that was off showed no part, so the first one that it owes is named.
    first = missing.first() else return []
    return if lost + needed <= next.at {
      []
    } else {
      [Interval { ..first, at: lost, seconds: none }]
    }
  }

  end = max(change.at + junction.stages[stage].minimum(part), lost)
  if end + needed <= next.at { return [] }
  [Interval { at: lost, stage, part, seconds: none, is_confirmed: was_logging }]
}

fn intervals_between(change: Change, next: Change, was_logging: Bool) -> List<Interval> {
  missing = left_out_between(change, next, was_logging)
  :lit(stage, part) = change.signal else return missing
  [Interval { at: change.at, stage, part, seconds: next.at - change.at, is_confirmed: true }]
    + missing
}

// The parts that have to come between two signals, in running order.
fn left_out_between(change: Change, next: Change, was_logging: Bool) -> List<Interval> {
  var intervals = List<Interval>()
  if change.signal is :lit(stage, part) {
    goes_amber = next.signal == :lit(stage, :amber)
    goes_red = next.signal == :lit(stage, :red)
    if part is :green and not goes_amber {
      intervals.push(left_out(next.at, stage, :amber, was_logging))
    }

    if part is not :red and not goes_amber and not goes_red {
      intervals.push(left_out(next.at, stage, :red, was_logging))
    }
  }

  if next.signal is :lit(stage, :amber) and change.signal != :lit(stage, :green) {
    intervals.push(left_out(next.at, stage, :green, was_logging))
  }

  if next.signal is :lit(stage, :red) and change.signal is :lit(other, _) and other != stage {
    intervals.push(left_out(next.at, stage, :green, was_logging))
    intervals.push(left_out(next.at, stage, :amber, was_logging))
  }

  intervals
}

pub fn left_out(at: Time, stage: StageId, part: Part, is_confirmed: Bool) -> Interval {
  Interval { at, stage, part, seconds: 0, is_confirmed }
}

fn minimum(junction: Junction, interval: Interval) -> Int {
  junction.stages[interval.stage].minimum(interval.part)
}

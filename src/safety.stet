// Finds pedestrian and clearance intervals that were too short. This reads the log's rows, and
// knows nothing of cycles, plans or tolerances, so that none of them can excuse or hide one.
// safety_spec.stet says what it has to find, and safety_harms.stet the harms that it mustn't miss.
part safety_harms

import ./history { Change, is_end_logged, is_silence }
import ./local_time { Time }
import ./safety_spec { has_silence, is_short_in, is_shown_by, least_seconds, owed, was_hurried }
import ./sheet { Junction, Part, StageId }

// One part of a stage. A part that was left out lasted 0 seconds. `seconds` is none if the logger
// lost sight of the signal `at` that time, and the part that was cut short may be a later one.
// It isn't confirmed if a dead logger could account for it, which takes a silence between the rows
// that show it. One whose start and end are both logged always is.
pub data Interval { at: Time, stage: StageId, part: Part, seconds: Int?, is_confirmed: Bool }

pub fn short_intervals(junction: Junction, changes: [Change], max_silence: Int) -> List<Interval> {
  claim every interval: Interval {
    result.has(interval) == is_short_in(junction, changes, max_silence, interval)
  }

  var short = List<Interval>()
  for i in 1..changes.size {
    short.append(short_before(junction, changes, max_silence, i))
  }

  short
}

// The short intervals that row `i` brings to light.
fn short_before(junction: Junction, changes: [Change], max_silence: Int, i: Int) -> List<Interval> {
  require 1 <= i < changes.size

  claim every interval: Interval {
    result.has(interval) == is_shown_by(junction, changes, max_silence, i, interval)
  }

  if changes[i].signal is :unknown { return [] }  // So a long blackout is only searched once.
  seen = changes[..i].find_last_where(change => change.signal is not :unknown) else return []
  if not is_end_logged(changes[seen], changes[i]) { return [] }

  is_confirmed = every row in seen..i {
    not is_silence(changes[row], changes[row + 1], max_silence)
  }

  if seen + 1 < i {
    return short_unseen(junction, changes[seen], changes[seen + 1].at, changes[i], is_confirmed)
  }

  intervals_between(changes[seen], changes[i], is_confirmed)
    .filter(interval => interval.seconds is some(seconds) and seconds < minimum(junction, interval))
}

// The logger was blind from `lost` until `next`. It's enough if all that had to be shown would fit.
// If not, any of those parts may have been cut, and the first is named.
fn short_unseen(
  junction: Junction,
  change: Change,
  lost: Time,
  next: Change,
  is_confirmed: Bool,
) -> List<Interval> {
  claim every interval: Interval {
    result.has(interval)
      == (was_hurried(junction, interval, change, lost, next)
        and interval.is_confirmed == is_confirmed)
  }

  needed = still_owed(junction, change, lost)
    + left_out_between(change, next, is_confirmed).sum(interval => minimum(junction, interval))
  if lost + needed <= next.at { return [] }
  first = intervals_between(change, next, is_confirmed).first() else return []
  [Interval { ..first, at: lost, seconds: none, is_confirmed }]
}

// How much of its minimum the part that `change` shows has yet to run at that time.
fn still_owed(junction: Junction, change: Change, at: Time) -> Int {
  :lit(stage, part) = change.signal else return 0
  max(change.at + junction.stages[stage].minimum(part) - at, 0)
}

// The part that `change` shows, unless the signal is off, and then any that were left out. It's
// inline because it runs for every row.
inline fn intervals_between(change: Change, next: Change, is_confirmed: Bool) -> List<Interval> {
  missing = left_out_between(change, next, is_confirmed)
  :lit(stage, part) = change.signal else return missing
  [Interval { at: change.at, stage, part, seconds: next.at - change.at, is_confirmed: true }]
    + missing
}

// The parts that have to come between two signals, in running order.
fn left_out_between(change: Change, next: Change, is_confirmed: Bool) -> List<Interval> {
  var intervals = List<Interval>()
  if change.signal is :lit(stage, part) {
    goes_amber = next.signal == :lit(stage, :amber)
    goes_red = next.signal == :lit(stage, :red)
    if part is :green and not goes_amber {
      intervals.push(left_out(next.at, stage, :amber, is_confirmed))
    }

    if part is not :red and not goes_amber and not goes_red {
      intervals.push(left_out(next.at, stage, :red, is_confirmed))
    }
  }

  if next.signal is :lit(stage, :amber) and change.signal != :lit(stage, :green) {
    intervals.push(left_out(next.at, stage, :green, is_confirmed))
  }

  if next.signal is :lit(stage, :red) and change.signal is :lit(other, _) and other != stage {
    intervals.push(left_out(next.at, stage, :green, is_confirmed))
    intervals.push(left_out(next.at, stage, :amber, is_confirmed))
  }

  intervals
}

fn left_out(at: Time, stage: StageId, part: Part, is_confirmed: Bool) -> Interval {
  Interval { at, stage, part, seconds: 0, is_confirmed }
}

fn minimum(junction: Junction, interval: Interval) -> Int {
  junction.stages[interval.stage].minimum(interval.part)
}

// Finds pedestrian and clearance intervals that were too short. This reads the log's rows, and
// knows nothing of cycles, plans or tolerances, so that none of them can excuse or hide one.
import ./history { Change, is_end_logged, is_silence }
import ./local_time { Time }
import ./sheet { Junction, Part, StageId }

// One part of a stage. A part that was left out lasted 0 seconds. `seconds` is none if the logger
// lost sight of the signal `at` that time, and the part that was cut short may be a later one.
// It isn't confirmed if a dead logger could account for it.
pub data Interval { at: Time, stage: StageId, part: Part, seconds: Int?, is_confirmed: Bool }

pub fn short_intervals(junction: Junction, changes: [Change], max_silence: Int) -> List<Interval> {
  claim every interval: Interval {
    result.has(interval) == is_short_in(junction, changes, max_silence, interval)
  }

  var short = List<Interval>()
  for i in 1..changes.size {
    short.append(short_before(junction, changes, max_silence, i))
  }

  short
}

// The short intervals that row `i` brings to light.
fn short_before(junction: Junction, changes: [Change], max_silence: Int, i: Int) -> List<Interval> {
  require 1 <= i < changes.size

  claim every interval: Interval {
    result.has(interval) == is_shown_by(junction, changes, max_silence, i, interval)
  }

  if changes[i].signal is :unknown { return [] }  // So a long blackout is only searched once.
  seen = changes[..i].find_last_where(change => change.signal is not :unknown) else return []
  if not is_end_logged(changes[seen], changes[i]) { return [] }

  was_logging = every row in seen..i { not is_silence(changes[row], changes[row + 1], max_silence) }
  if seen + 1 < i {
    return short_unseen(junction, changes[seen], changes[seen + 1].at, changes[i], was_logging)
  }

  intervals_between(changes[seen], changes[i], was_logging)
    .filter(interval => interval.seconds is some(seconds) and seconds < minimum(junction, interval))
}

// The logger was blind from `lost` until `next`. It's enough if all that had to be shown would fit.
fn short_unseen(
  junction: Junction,
  change: Change,
  lost: Time,
  next: Change,
  was_logging: Bool,
) -> List<Interval> {
  claim every interval: Interval {
    result.has(interval)
      == (was_hurried(junction, interval, change, lost, next)
        and interval.is_confirmed == was_logging)
  }

  missing = left_out_between(change, next, was_logging)
  needed = missing.sum(interval => minimum(junction, interval))
  :lit(stage, part) = change.signal else {
    // A signal that was off showed no part, so the first one that it owes is named.
    first = missing.first() else return []
    return if lost + needed <= next.at {
      []
    } else {
      [Interval { ..first, at: lost, seconds: none }]
    }
  }

  end = max(change.at + junction.stages[stage].minimum(part), lost)
  if end + needed <= next.at { return [] }
  [Interval { at: lost, stage, part, seconds: none, is_confirmed: was_logging }]
}

fn intervals_between(change: Change, next: Change, was_logging: Bool) -> List<Interval> {
  missing = left_out_between(change, next, was_logging)
  :lit(stage, part) = change.signal else return missing
  [Interval { at: change.at, stage, part, seconds: next.at - change.at, is_confirmed: true }]
    + missing
}

// The parts that have to come between two signals, in running order.
fn left_out_between(change: Change, next: Change, was_logging: Bool) -> List<Interval> {
  var intervals = List<Interval>()
  if change.signal is :lit(stage, part) {
    goes_amber = next.signal == :lit(stage, :amber)
    goes_red = next.signal == :lit(stage, :red)
    if part is :green and not goes_amber {
      intervals.push(left_out(next.at, stage, :amber, was_logging))
    }

    if part is not :red and not goes_amber and not goes_red {
      intervals.push(left_out(next.at, stage, :red, was_logging))
    }
  }

  if next.signal is :lit(stage, :amber) and change.signal != :lit(stage, :green) {
    intervals.push(left_out(next.at, stage, :green, was_logging))
  }

  if next.signal is :lit(stage, :red) and change.signal is :lit(other, _) and other != stage {
    intervals.push(left_out(next.at, stage, :green, was_logging))
    intervals.push(left_out(next.at, stage, :amber, was_logging))
  }

  intervals
}

fn left_out(at: Time, stage: StageId, part: Part, is_confirmed: Bool) -> Interval {
  Interval { at, stage, part, seconds: 0, is_confirmed }
}

fn minimum(junction: Junction, interval: Interval) -> Int {
  junction.stages[interval.stage].minimum(interval.part)
}

pub spec fn is_short_in(
  junction: Junction,
  changes: [Change],
  max_silence: Int,
  interval: Interval,
) -> Bool {
  any i in 1..changes.size { is_shown_by(junction, changes, max_silence, i, interval) }
}

// Whether row `i`, and the last one before it that the logger saw, show that this was too short.
spec fn is_shown_by(
  junction: Junction,
  changes: [Change],
  max_silence: Int,
  i: Int,
  interval: Interval,
) -> Bool {
  next = changes.get(i) else return false
  seen = changes[..i].find_last_where(change => change.signal is not :unknown) else return false
  if next.signal is :unknown or next.signal == changes[seen].signal { return false }

  is_in_doubt = has_silence(changes, max_silence, seen, i)
  if seen + 1 < i {
    return was_hurried(junction, interval, changes[seen], changes[seen + 1].at, next)
      and interval.is_confirmed == not is_in_doubt
  }

  happened(interval, changes[seen], next, is_in_doubt)
    and interval.seconds is some(seconds)
    and seconds < least_seconds(junction, interval.stage, interval.part)
}

// Whether any two consecutive rows from `first` to `last` are more than `max_silence` apart.
spec fn has_silence(changes: [Change], max_silence: Int, first: Int, last: Int) -> Bool {
  0 <= first
    and last < changes.size
    and any row in first..last { changes[row].at + max_silence < changes[row + 1].at }
}

// Whether two consecutive rows show that this interval happened, or that it was left out.
spec fn happened(interval: Interval, change: Change, next: Change, is_in_doubt: Bool) -> Bool {
  was_shown = change.signal == :lit(interval.stage, interval.part)
    and interval.at == change.at
    and interval.seconds is some(seconds)
    and seconds == next.at - change.at
    and interval.is_confirmed
  was_left_out = comes_between(interval.stage, interval.part, change, next)
    and interval.at == next.at
    and interval.seconds == 0
    and interval.is_confirmed == not is_in_doubt

  was_shown or was_left_out
}

// Whether `next` came too soon for every minimum to have been met, if `change` lasted until `lost`.
spec fn was_hurried(
  junction: Junction,
  interval: Interval,
  change: Change,
  lost: Time,
  next: Change,
) -> Bool {
  :lit(stage, part) = change.signal
    else return next.signal is :lit(entered, :amber)
      and interval == Interval { ..interval, at: lost, stage: entered, part: :green, seconds: none }
      and next.at < lost + least_seconds(junction, entered, :green)

  end = max(change.at + least_seconds(junction, stage, part), lost)
  clearance =
    owed(junction, stage, :amber, change, next) + owed(junction, stage, :red, change, next)
  entry = match next.signal {
    :lit(later, _) if later != stage =>
      owed(junction, later, :green, change, next) + owed(junction, later, :amber, change, next)
    else => owed(junction, stage, :green, change, next)
  }

  interval == Interval { ..interval, at: lost, stage, part, seconds: none }
    and next.at < end + clearance + entry
}

spec fn owed(junction: Junction, stage: StageId, part: Part, change: Change, next: Change) -> Int {
  if comes_between(stage, part, change, next) { least_seconds(junction, stage, part) } else { 0 }
}

// Whether the signal has to show this part to get from the one row to the other.
spec fn comes_between(stage: StageId, part: Part, change: Change, next: Change) -> Bool {
  is_only_seen_ending =
    change.signal is :lit(other, _) and other != stage and next.signal == :lit(stage, :red)
  match part {
    :green => is_only_seen_ending
      or (next.signal == :lit(stage, :amber) and change.signal != :lit(stage, :green))
    :amber => is_only_seen_ending
      or (change.signal == :lit(stage, :green) and next.signal != :lit(stage, :amber))
    :red => (change.signal == :lit(stage, :green) or change.signal == :lit(stage, :amber))
      and next.signal != :lit(stage, :amber)
      and next.signal != :lit(stage, :red)
  }
}

spec fn least_seconds(junction: Junction, id: StageId, part: Part) -> Int {
  stage = junction.stages.get(id) else return 0
  match part {
    :green => stage.walk
    :amber => stage.amber
    :red => stage.all_red
  }
}

// The harm that must never go unreported: a green begins so soon after another has ended that the
// junction can't have cleared. Rows `first` and `second` are the two greens, and any rows may have
// been lost between them. It's a fault, unless there's a silence between them too.
pub proof fn hasty_handover_is_reported(
  junction: Junction,
  changes: [Change],
  max_silence: Int,
  stage: StageId,
  first: Int,
  second: Int,
) {
  require stage < junction.stages.size and 0 <= first < second < changes.size
  require changes[second].signal != changes[first].signal
    or is_end_logged(changes[first], changes[first + 1])
  require every i in first..=second {
    every j in i..=second { changes[i].at <= changes[j].at }
  }

  require changes[first].signal == :lit(stage, :green) and changes[second].signal is :lit(_, :green)
  require changes[second].at - changes[first + 1].at
    < junction.stages[stage].amber + junction.stages[stage].all_red

  spec is_in_doubt = has_silence(changes, max_silence, first, second)
  claim if short_intervals(junction, changes, max_silence) returns short {
    any interval in short { interval.is_confirmed or is_in_doubt }
  }

  if not short_intervals(junction, changes, max_silence) returns _ { return }
  spec short = short_intervals(junction, changes, max_silence)
  if any interval in short { interval.is_confirmed or is_in_doubt } { return }
  clearing_takes_time(junction, changes, max_silence, stage, :green, first, second)
}

// If nothing is short, the green of row `second` waits for what's left of the stage in row `row`.
proof fn clearing_takes_time(
  junction: Junction,
  changes: [Change],
  max_silence: Int,
  stage: StageId,
  part: Part,
  row: Int,
  second: Int,
) {
  decreases second - row
  require stage < junction.stages.size and 0 <= row < second < changes.size
  require every i in row + 1..=second {
    every interval: Interval { not is_shown_by(junction, changes, max_silence, i, interval) }
  }

  require every i in row..=second {
    every j in i..=second { changes[i].at <= changes[j].at }
  }

  require changes[row].signal == :lit(stage, part) and changes[second].signal is :lit(_, :green)
  require changes[second].signal != changes[row].signal
    or is_end_logged(changes[row], changes[row + 1])

  spec minimums = junction.stages[stage]
  claim changes[second].at >= match part {
    :green => changes[row + 1].at + minimums.amber + minimums.all_red
    :amber => changes[row].at + minimums.amber + minimums.all_red
    :red => changes[row].at + minimums.all_red
  }

  spec next =
    row + 1 + (changes[row + 1..].find_where(change => change.signal is not :unknown) else 0)

  // None of the intervals that the next row to be seen could bring to light is short.
  spec at = changes[row].at
  spec end = changes[next].at
  spec is_confirmed = not has_silence(changes, max_silence, row, next)
  if end - at < least_seconds(junction, stage, part) {
    prove not is_shown_by(junction, changes, max_silence, next, Interval {
      at,
      stage,
      part,
      seconds: end - at,
      is_confirmed: true,
    })
  }

  prove not is_shown_by(
    junction,
    changes,
    max_silence,
    next,
    left_out(end, stage, :amber, is_confirmed),
  )
  prove not is_shown_by(
    junction,
    changes,
    max_silence,
    next,
    left_out(end, stage, :red, is_confirmed),
  )
  prove not is_shown_by(junction, changes, max_silence, next, Interval {
    at: changes[row + 1].at,
    stage,
    part,
    seconds: none,
    is_confirmed,
  })

  if next < second
      and changes[next].signal is :lit(same, later)
      and same == stage
      and Int(later) >= Int(part) {
    clearing_takes_time(junction, changes, max_silence, stage, later, next, second)
  }
}

// The other harm that must never go unreported: a stage reaches this part so soon after the signal
// was showing something else that its earlier parts can't have met their minimums. Row `first`
// shows the something else, and any rows may have been lost before `second`. Only an all-red after
// `off` is let off, since that's how a signal comes on.
pub proof fn hasty_stage_is_reported(
  junction: Junction,
  changes: [Change],
  max_silence: Int,
  stage: StageId,
  part: Part,
  first: Int,
  second: Int,
) {
  require is_entered(changes, stage, part, first, second)
  require changes[second].at - changes[first + 1].at < least_before(junction, stage, part)

  spec is_in_doubt = has_silence(changes, max_silence, first, second)
  claim if short_intervals(junction, changes, max_silence) returns short {
    any interval in short { interval.is_confirmed or is_in_doubt }
  }

  if not short_intervals(junction, changes, max_silence) returns _ { return }
  spec short = short_intervals(junction, changes, max_silence)
  if any interval in short { interval.is_confirmed or is_in_doubt } { return }
  entering_takes_time(junction, changes, max_silence, stage, part, first, second)
}

spec fn is_entered(changes: [Change], stage: StageId, part: Part, first: Int, second: Int) -> Bool {
  0 <= first < second < changes.size
    and (changes[first].signal is :off
      or (changes[first].signal is :lit(other, _) and other != stage))
    and changes[second].signal == :lit(stage, part)
    and (part is not :red or every i in first..second { changes[i].signal is not :off })
    and every i in first..=second {
      every j in i..=second { changes[i].at <= changes[j].at }
    }
}

// The least time from the start of a stage to the start of this part.
spec fn least_before(junction: Junction, id: StageId, part: Part) -> Int {
  stage = junction.stages.get(id) else return 0
  match part {
    :green => 0
    :amber => stage.walk
    :red => stage.walk + stage.amber
  }
}

// If nothing is short, row `row` waits for the parts of its stage that come before it.
proof fn entering_takes_time(
  junction: Junction,
  changes: [Change],
  max_silence: Int,
  stage: StageId,
  part: Part,
  first: Int,
  row: Int,
) {
  decreases row - first
  require is_entered(changes, stage, part, first, row)
  require every i in first + 1..=row {
    every interval: Interval { not is_shown_by(junction, changes, max_silence, i, interval) }
  }

  claim changes[row].at >= changes[first + 1].at + least_before(junction, stage, part)

  spec seen = changes[..row].find_last_where(change => change.signal is not :unknown) else first

  // None of the intervals that this row could bring to light is short.
  spec end = changes[row].at
  spec is_confirmed = not has_silence(changes, max_silence, seen, row)
  prove not is_shown_by(
    junction,
    changes,
    max_silence,
    row,
    left_out(end, stage, :green, is_confirmed),
  )
  prove not is_shown_by(
    junction,
    changes,
    max_silence,
    row,
    left_out(end, stage, :amber, is_confirmed),
  )

  // After `off`, a blackout that's too brief is put down to the stage's own walk.
  prove not is_shown_by(junction, changes, max_silence, row, Interval {
    at: changes[seen + 1].at,
    stage,
    part: :green,
    seconds: none,
    is_confirmed,
  })

  if changes[seen].signal is :lit(shown, earlier) {
    prove not is_shown_by(junction, changes, max_silence, row, Interval {
      at: changes[seen + 1].at,
      stage: shown,
      part: earlier,
      seconds: none,
      is_confirmed,
    })

    if end - changes[seen].at < least_seconds(junction, shown, earlier) {
      prove not is_shown_by(junction, changes, max_silence, row, Interval {
        at: changes[seen].at,
        stage: shown,
        part: earlier,
        seconds: end - changes[seen].at,
        is_confirmed: true,
      })
    }

    if shown == stage and Int(earlier) <= Int(part) {
      entering_takes_time(junction, changes, max_silence, stage, earlier, first, seen)
    }
  }
}

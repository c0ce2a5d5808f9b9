// Proves that two harms never go unreported, whichever rows were lost. They're worded without the
// rules in safety_spec.stet, so that a case which those forgot would show up here.
part of safety

// The harm that must never go unreported: a green begins so soon after another has ended that the
// junction can't have cleared. Rows `first` and `second` are the two greens, and any rows may have
// been lost between them. It's a fault, unless there's a silence between them too.
pub proof fn hasty_handover_is_reported(
  junction: Junction,
  changes: [Change],
  max_silence: Int,
  stage: StageId,
  first: Int,
  second: Int,
) {
  require stage < junction.stages.size and 0 <= first < second < changes.size
  require changes[second].signal != changes[first].signal
    or is_end_logged(changes[first], changes[first + 1])
  require every i in first..=second {
    every j in i..=second { changes[i].at <= changes[j].at }
  }

  require changes[first].signal == :lit(stage, :green) and changes[second].signal is :lit(_, :green)
  require changes[second].at - changes[first + 1].at
    < junction.stages[stage].amber + junction.stages[stage].all_red

  spec has_a_silence = has_silence(changes, max_silence, first, second)
  claim if short_intervals(junction, changes, max_silence) returns short {
    any interval in short { interval.is_confirmed or has_a_silence }
  }

  if not short_intervals(junction, changes, max_silence) returns _ { return }
  spec short = short_intervals(junction, changes, max_silence)
  if any interval in short { interval.is_confirmed or has_a_silence } { return }
  clearing_takes_time(junction, changes, max_silence, stage, :green, first, second)
}

// If nothing is short, the green of row `second` waits for what's left of the stage in row `row`.
proof fn clearing_takes_time(
  junction: Junction,
  changes: [Change],
  max_silence: Int,
  stage: StageId,
  part: Part,
  row: Int,
  second: Int,
) {
  decreases second - row
  require stage < junction.stages.size and 0 <= row < second < changes.size
  require every i in row + 1..=second {
    every interval: Interval { not is_shown_by(junction, changes, max_silence, i, interval) }
  }

  require every i in row..=second {
    every j in i..=second { changes[i].at <= changes[j].at }
  }

  require changes[row].signal == :lit(stage, part) and changes[second].signal is :lit(_, :green)
  require changes[second].signal != changes[row].signal
    or is_end_logged(changes[row], changes[row + 1])

  spec minimums = junction.stages[stage]
  claim changes[second].at >= match part {
    :green => changes[row + 1].at + minimums.amber + minimums.all_red
    :amber => changes[row].at + minimums.amber + minimums.all_red
    :red => changes[row].at + minimums.all_red
  }

  spec next =
    row + 1 + (changes[row + 1..].find_where(change => change.signal is not :unknown) else 0)

  sound_row_waits(junction, changes, max_silence, row, next)
  if next < second
      and changes[next].signal is :lit(same, later)
      and same == stage
      and Int(later) >= Int(part) {
    clearing_takes_time(junction, changes, max_silence, stage, later, next, second)
  }
}

// The other harm that must never go unreported: a stage reaches this part so soon after the signal
// was showing something else that its earlier parts can't have met their minimums. Row `first`
// shows the something else, and any rows may have been lost before `second`. Only an all-red after
// `off` is let off, since that's how a signal comes on.
pub proof fn hasty_stage_is_reported(
  junction: Junction,
  changes: [Change],
  max_silence: Int,
  stage: StageId,
  part: Part,
  first: Int,
  second: Int,
) {
  require is_entered(changes, stage, part, first, second)
  require changes[second].at - changes[first + 1].at < least_before(junction, stage, part)

  spec has_a_silence = has_silence(changes, max_silence, first, second)
  claim if short_intervals(junction, changes, max_silence) returns short {
    any interval in short { interval.is_confirmed or has_a_silence }
  }

  if not short_intervals(junction, changes, max_silence) returns _ { return }
  spec short = short_intervals(junction, changes, max_silence)
  if any interval in short { interval.is_confirmed or has_a_silence } { return }
  entering_takes_time(junction, changes, max_silence, stage, part, first, second)
}

spec fn is_entered(changes: [Change], stage: StageId, part: Part, first: Int, second: Int) -> Bool {
  0 <= first < second < changes.size
    and (changes[first].signal is :off
      or (changes[first].signal is :lit(other, _) and other != stage))
    and changes[second].signal == :lit(stage, part)
    and (part is not :red or every i in first..second { changes[i].signal is not :off })
    and every i in first..=second {
      every j in i..=second { changes[i].at <= changes[j].at }
    }
}

// The least time from the start of a stage to the start of this part.
spec fn least_before(junction: Junction, id: StageId, part: Part) -> Int {
  stage = junction.stages.get(id) else return 0
  match part {
    :green => 0
    :amber => stage.walk
    :red => stage.walk + stage.amber
  }
}

// If nothing is short, row `row` waits for the parts of its stage that come before it.
proof fn entering_takes_time(
  junction: Junction,
  changes: [Change],
  max_silence: Int,
  stage: StageId,
  part: Part,
  first: Int,
  row: Int,
) {
  decreases row - first
  require is_entered(changes, stage, part, first, row)
  require every i in first + 1..=row {
    every interval: Interval { not is_shown_by(junction, changes, max_silence, i, interval) }
  }

  claim changes[row].at >= changes[first + 1].at + least_before(junction, stage, part)

  spec seen = changes[..row].find_last_where(change => change.signal is not :unknown) else first

  sound_row_waits(junction, changes, max_silence, seen, row)
  if changes[seen].signal is :lit(shown, earlier) and shown == stage and Int(earlier) <= Int(part) {
    entering_takes_time(junction, changes, max_silence, stage, earlier, first, seen)
  }
}

// If row `row` brings nothing to light, it waited for all that had to be shown since row `seen`,
// which is the last one before it that the logger saw.
proof fn sound_row_waits(
  junction: Junction,
  changes: [Change],
  max_silence: Int,
  seen: Int,
  row: Int,
) {
  require 0 <= seen < row < changes.size
  require changes[seen].at <= changes[seen + 1].at <= changes[row].at
  require changes[seen].signal is not :unknown and changes[row].signal is not :unknown
  require every i in seen + 1..row { changes[i].signal is :unknown }
  require every interval: Interval {
    not is_shown_by(junction, changes, max_silence, row, interval)
  }

  spec change = changes[seen]
  spec next = changes[row]
  spec lost = changes[seen + 1].at

  // The stage that was showing had time to finish.
  claim if change.signal is :lit(stage, part) and next.signal != change.signal {
    next.at
      >= max(change.at + least_seconds(junction, stage, part), lost)
        + owed(junction, stage, :amber, change, next)
        + owed(junction, stage, :red, change, next)
  }

  // The stage that's now showing had time to get this far.
  claim if next.signal is :lit(stage, _) and next.signal != change.signal {
    next.at
      >= lost
        + owed(junction, stage, :green, change, next)
        + owed(junction, stage, :amber, change, next)
  }

  if next.signal == change.signal { return }

  // The prover only rules out the intervals that are named to it, so here is one of each kind.
  spec is_confirmed = not has_silence(changes, max_silence, seen, row)
  if seen + 1 < row {
    if first_part(change, next) is some((stage, part)) {
      spec unseen = Interval { at: lost, stage, part, seconds: none, is_confirmed }
      prove not is_shown_by(junction, changes, max_silence, row, unseen)
    }

    return
  }

  spec seconds = next.at - change.at
  if change.signal is :lit(stage, part) and seconds < least_seconds(junction, stage, part) {
    spec shown = Interval { at: change.at, stage, part, seconds, is_confirmed: true }
    prove not is_shown_by(junction, changes, max_silence, row, shown)
  }

  prove every stage: StageId {
    every part: Part { owed(junction, stage, part, change, next) == 0 }
  } by {
    spec missing = Interval { at: next.at, stage, part, seconds: 0, is_confirmed }
    prove not is_shown_by(junction, changes, max_silence, row, missing)
  }
}

// The part that a blackout between these rows is put down to.
spec fn first_part(change: Change, next: Change) -> (StageId, Part)? {
  if change.signal is :lit(stage, part) { return (stage, part) }
  :lit(entered, _) = next.signal else return none
  (entered, :green)
}

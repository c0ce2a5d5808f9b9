// Which intervals a log shows to be too short, as README.md defines them. safety.stet is proved to
// find just these, so nothing here may call its code.
import ./history { Change }
import ./local_time { Time }
import ./safety { Interval }
import ./sheet { Junction, Part, StageId }

pub spec fn is_short_in(
  junction: Junction,
  changes: [Change],
  max_silence: Int,
  interval: Interval,
) -> Bool {
  any i in 1..changes.size { is_shown_by(junction, changes, max_silence, i, interval) }
}

// Whether row `i`, and the last one before it that the logger saw, show that this was too short.
pub spec fn is_shown_by(
  junction: Junction,
  changes: [Change],
  max_silence: Int,
  i: Int,
  interval: Interval,
) -> Bool {
  next = changes.get(i) else return false
  seen = changes[..i].find_last_where(change => change.signal is not :unknown) else return false
  if next.signal is :unknown or next.signal == changes[seen].signal { return false }

  is_confirmed = not has_silence(changes, max_silence, seen, i)
  if seen + 1 < i {
    return was_hurried(junction, interval, changes[seen], changes[seen + 1].at, next)
      and interval.is_confirmed == is_confirmed
  }

  happened(interval, changes[seen], next, is_confirmed)
    and interval.seconds is some(seconds)
    and seconds < least_seconds(junction, interval.stage, interval.part)
}

// Whether any two consecutive rows from `first` to `last` are more than `max_silence` apart.
pub spec fn has_silence(changes: [Change], max_silence: Int, first: Int, last: Int) -> Bool {
  0 <= first
    and last < changes.size
    and any row in first..last { changes[row].at + max_silence < changes[row + 1].at }
}

// Whether two consecutive rows show that this interval happened, or that it was left out.
spec fn happened(interval: Interval, change: Change, next: Change, is_confirmed: Bool) -> Bool {
  was_shown = change.signal == :lit(interval.stage, interval.part)
    and interval.at == change.at
    and interval.seconds is some(seconds)
    and seconds == next.at - change.at
    and interval.is_confirmed
  was_left_out = comes_between(interval.stage, interval.part, change, next)
    and interval.at == next.at
    and interval.seconds == 0
    and interval.is_confirmed == is_confirmed

  was_shown or was_left_out
}

// Whether `next` came too soon for every minimum to have been met, if `change` lasted until `lost`.
pub spec fn was_hurried(
  junction: Junction,
  interval: Interval,
  change: Change,
  lost: Time,
  next: Change,
) -> Bool {
  :lit(stage, part) = change.signal
    else return next.signal is :lit(entered, :amber)
      and interval == Interval { ..interval, at: lost, stage: entered, part: :green, seconds: none }
      and next.at < lost + least_seconds(junction, entered, :green)

  end = max(change.at + least_seconds(junction, stage, part), lost)
  clearance =
    owed(junction, stage, :amber, change, next) + owed(junction, stage, :red, change, next)
  entry = match next.signal {
    :lit(later, _) if later != stage =>
      owed(junction, later, :green, change, next) + owed(junction, later, :amber, change, next)
    else => owed(junction, stage, :green, change, next)
  }

  interval == Interval { ..interval, at: lost, stage, part, seconds: none }
    and next.at < end + clearance + entry
}

pub spec fn owed(
  junction: Junction,
  stage: StageId,
  part: Part,
  change: Change,
  next: Change,
) -> Int {
  if comes_between(stage, part, change, next) { least_seconds(junction, stage, part) } else { 0 }
}

// Whether the signal has to show this part to get from the one row to the other.
spec fn comes_between(stage: StageId, part: Part, change: Change, next: Change) -> Bool {
  is_only_seen_ending =
    change.signal is :lit(other, _) and other != stage and next.signal == :lit(stage, :red)
  match part {
    :green => is_only_seen_ending
      or (next.signal == :lit(stage, :amber) and change.signal != :lit(stage, :green))
    :amber => is_only_seen_ending
      or (change.signal == :lit(stage, :green) and next.signal != :lit(stage, :amber))
    :red => (change.signal == :lit(stage, :green) or change.signal == :lit(stage, :amber))
      and next.signal != :lit(stage, :amber)
      and next.signal != :lit(stage, :red)
  }
}

pub spec fn least_seconds(junction: Junction, id: StageId, part: Part) -> Int {
  stage = junction.stages.get(id) else return 0
  match part {
    :green => stage.walk
    :amber => stage.amber
    :red => stage.all_red
  }
}

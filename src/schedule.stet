// Which plan is due when.
import time
import ./local_time { Time, Weekday, day, since_midnight }
import ./sheet { Due, Junction, Timetable }
import ./spans { Span, SpanSet }

// A time during which one plan, or the blinker, is due. Every period ends by midnight.
pub data Period { span: Span, due: Due }

// A time at which a controller is meant to move to another plan, to go on or off the blinker, or to
// fall back into step.
pub data PlanChange { at: Time, before: Due, after: Due }

// A timetable that names the date comes before one that names the day of the week.
pub fn timetable_on(junction: Junction, at: Time) -> read Timetable {
  timetables = junction.timetables
  timetables.first_where(
    timetable => timetable.dates.any(date => date.day_number() == at.floor_div(day))
  )
    else timetables.first_where(timetable => timetable.days.has(Weekday.of(at)))
    else panic("a sheet has a timetable for every day of the week")
}

pub fn period_in(timetable: Timetable, at: Time) -> Period {
  midnight = at - since_midnight(at)
  slots = timetable.slots
  index = slots.find_last_where(slot => midnight + slot.start <= at)
    else panic("a timetable begins at midnight")
  end = slots.get(index + 1)?.start else day
  Period {
    span: Span { start: midnight + slots[index].start, end: midnight + end },
    due: slots[index].due,
  }
}

pub fn period_at(junction: Junction, at: Time) -> Period {
  claim result.span.has(at) and result.span.end <= at - at.floor_mod(day) + day
  claim every second in result.span.start..result.span.end {
    plan_due(junction, second) == result.due
  }

  period_in(timetable_on(junction, at), at)
}

// What the sheet says should be running in this second: that of the last slot to have begun,
// in the timetable that lists the date, or failing that, the day of the week.
pub spec fn plan_due(junction: Junction, second: Int) -> Due? {
  by_date = junction.timetables.find_where(
    timetable => timetable.dates.any(date => time.epoch_day(date) == second.floor_div(day))
  )
  by_weekday =
    junction.timetables.find_where(timetable => timetable.days.has(local_time.weekday_at(second)))
  slots = junction.timetables[try (by_date else by_weekday)].slots
  slots[try slots.find_last_where(slot => slot.start <= second.floor_mod(day))].due
}

pub spec fn is_blinker_due(junction: Junction, second: Int) -> Bool {
  plan_due(junction, second) == :blinker
}

// Everything that's due at some time in the span, once each and in order.
pub fn due_during(junction: Junction, span: Span) -> List<Due> {
  claim every due: Due {
    result.has(due) == any second in span.start..span.end { plan_due(junction, second) == due }
  }

  var found = List<Due>(), at = span.start
  while at < span.end {
    invariant at >= span.start
    invariant every due: Due {
      found.has(due)
        == any second in span.start..min(at, span.end) { plan_due(junction, second) == due }
    }

    period = period_at(junction, at)
    found.push_unique(period.due)
    at = period.span.end
  }

  found
}

// Keeps the seconds in which a plan is due.
pub fn outside_blinker_hours(junction: Junction, times: SpanSet) -> SpanSet {
  claim every second: Int {
    result.has(second) == (times.has(second) and not is_blinker_due(junction, second))
  }

  var outside = SpanSet.new()
  for i, span in times.spans {
    var at = span.start
    while at < span.end {
      invariant every second: Int {
        outside.has(second)
          == ((spans.covers(times.spans[..i], second) or span.start <= second < min(at, span.end))
            and not is_blinker_due(junction, second))
      }

      period = period_at(junction, at)
      if period.due is not :blinker {
        outside.add(Span { start: at, end: min(period.span.end, span.end) })
      }

      at = period.span.end
    }
  }

  outside
}

// Returns the changes that are due after the start of `span` and before its end.
pub fn changes_within(junction: Junction, span: Span) -> List<PlanChange> {
  claim every change: PlanChange {
    result.has(change) == (span.start < change.at < span.end and is_scheduled(junction, change))
  }

  var changes = List<PlanChange>(), period = period_at(junction, span.start)
  while period.span.end < span.end {
    invariant period.span.end > span.start and plan_due(junction, period.span.end - 1) == period.due
    invariant every change: PlanChange {
      changes.has(change)
        == (span.start < change.at < min(period.span.end, span.end)
          and is_scheduled(junction, change))
    }

    at = period.span.end
    next = period_at(junction, at)

    // Offsets count from midnight, which breaks a cycle that doesn't divide the day.
    loses_step = since_midnight(at) == 0
      and junction.coordination_of(next.due) is some(fixed)
      and day % fixed.cycle != 0
    if next.due != period.due or loses_step {
      changes.push(PlanChange { at, before: period.due, after: next.due })
    }

    period = next
  }

  changes
}

// Whether the sheet calls for this change: something else becomes due, or midnight breaks the
// cycle.
pub spec fn is_scheduled(junction: Junction, change: PlanChange) -> Bool {
  breaks_cycle = change.at.floor_mod(day) == 0
    and change.after is :plan(plan)
    and junction.plans.get(plan)?.coordination is some(fixed)
    and day % fixed.cycle != 0

  plan_due(junction, change.at - 1) == change.before
    and plan_due(junction, change.at) == change.after
    and (change.before != change.after or breaks_cycle)
}

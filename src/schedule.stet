// Which plan is due when.
import ./local_time { Time, Weekday, day, since_midnight }
import ./sheet { Junction, PlanId, Timetable }
import ./spans { Span }

// A time during which one plan is due. Every period ends by midnight.
pub data Period { span: Span, plan: PlanId }

// A time at which a controller is meant to move to another plan, or to fall back into step.
pub data PlanChange { at: Time, before: PlanId, after: PlanId }

// A timetable that names the date comes before one that names the day of the week.
pub fn timetable_on(junction: Junction, at: Time) -> read Timetable {
  timetables = junction.timetables
  timetables.first_where(
    timetable => timetable.dates.any(date => date.day_number() == at.floor_div(day))
  )
    else timetables.first_where(timetable => timetable.days.has(Weekday.of(at)))
    else panic("a sheet has a timetable for every day of the week")
}

pub fn period_in(timetable: Timetable, at: Time) -> Period {
  midnight = at - since_midnight(at)
  slots = timetable.slots
  index = slots.find_last_where(slot => midnight + slot.start <= at)
    else panic("a timetable begins at midnight")
  end = slots.get(index + 1)?.start else day
  Period {
    span: Span { start: midnight + slots[index].start, end: midnight + end },
    plan: slots[index].plan,
  }
}

pub fn period_at(junction: Junction, at: Time) -> Period {
  period_in(timetable_on(junction, at), at)
}

// Returns the changes that are due after the start of `span` and before its end.
pub fn changes_within(junction: Junction, span: Span) -> List<PlanChange> {
  var changes = List<PlanChange>(), period = period_at(junction, span.start)
  while period.span.end < span.end {
    next = period_at(junction, period.span.end)

    // Offsets count from midnight, which breaks a cycle that doesn't divide the day.
    loses_step = since_midnight(next.span.start) == 0
      and junction.plans[next.plan].coordination is some(fixed)
      and day % fixed.cycle != 0
    if next.plan != period.plan or loses_step {
      changes.push(PlanChange { at: next.span.start, before: period.plan, after: next.plan })
    }

    period = next
  }

  changes
}

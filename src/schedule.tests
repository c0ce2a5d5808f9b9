import ./fixtures { blinking, hour, junction, midday, monday, night, peak }
import ./sheet { Coordination, Slot }

fn due(at: Time) -> Due { period_at(junction(), at).due }

test "a plan is due from the first second of its slot to the last" {
  expect [7 * hour - 1, 7 * hour, 11 * hour - 1, 11 * hour].map(at => due(monday + at))
    == [:plan(night), :plan(peak), :plan(peak), :plan(midday)]
  expect period_at(junction(), monday + 23 * hour).span
    == Span { start: monday + 22 * hour, end: monday + day }
}

test "Sundays and listed dates have their own timetable" {
  days_after_monday = each(-1, 6, 10, -7 * 10_000 - 1)  // The 10th is Thursday, 14 January.
  expect due(monday + days_after_monday * day + 8 * hour) == :plan(night)
  expect due(monday + (days_after_monday + 1) * day + 8 * hour) == :plan(peak)
}

test "a listed date has its timetable from its first second to its last, even on a Sunday" {
  var listed = junction()
  listed.timetables[0].dates = [time.Date { year: 2027, month: 1, day: 10 }]
  listed.timetables[1].days = [:sat, :sun, :mon]
  listed.timetables[0].days = [:tue, :wed, :thu, :fri]
  listed.timetables[0].slots = [Slot { start: 0, due: :plan(peak) }]

  sunday = monday + 6 * day
  expect [-1, 0, day - 1, day].map(at => period_at(listed, sunday + at).due)
    == [:plan(night), :plan(peak), :plan(peak), :plan(night)]
}

test "midnight is only a change if it breaks the cycle" {
  overnight = Span { start: monday - hour, end: monday + 8 * hour }
  expect changes_within(junction(), overnight)
    == [PlanChange { at: monday + 7 * hour, before: :plan(night), after: :plan(peak) }]

  var all_day = junction()
  for edit timetable in all_day.timetables {
    timetable.slots = [Slot { start: 0, due: :plan(peak) }]
  }

  expect changes_within(all_day, overnight).is_empty()
  all_day.plans[peak].coordination = Coordination { cycle: 130, offset: 0 }
  expect changes_within(all_day, overnight)
    == [PlanChange { at: monday, before: :plan(peak), after: :plan(peak) }]
}

test "the blinker begins and ends with a change, and midnight within its hours is none" {
  expect changes_within(blinking(junction()), Span {
    start: monday + 12 * hour,
    end: monday + 32 * hour,
  })
    == [
      PlanChange { at: monday + 22 * hour, before: :plan(midday), after: :blinker },
      PlanChange { at: monday + 31 * hour, before: :blinker, after: :plan(peak) },
    ]
}

import ./fixtures { blinking, hour, junction, leeway, monday, night }
import ./local_time { day }
import ./sheet { Slot }

// The faults if the signal is off at these times, which are in seconds since the start of Monday.
fn faults_in(approved: Junction, times: [(Int, Int)]) -> List<(Int, Int)> {
  gaps = times.map(((start, end)) => Gap {
    span: Span { start, end }.shifted(monday),
    reason: :signal_off,
  })

  find_faults(approved, gaps, leeway).spans.map(span => (span.start - monday, span.end - monday))
}

test "off time is approved just after blinker hours and just before, or else not at all" {
  morning = 7 * hour
  evening = 22 * hour
  for (off, is_approved) in [
    ((morning, morning + 300), true),
    ((morning, morning + 301), false),
    ((morning + 299, morning + 300), true),
    ((morning + 300, morning + 301), false),
    ((evening - 2, evening), true),
    ((evening - 3, evening), false),
    ((evening - 2, evening - 1), true),
    ((evening - 3, evening - 2), false),
  ] {
    expect faults_in(blinking(junction()), [off]) == if is_approved { [] } else { [off] }
    expect faults_in(junction(), [off]) == [off]
  }
}

test "a repeated row, a change of plan and midnight don't break a stretch, but blinker hours do" {
  off = [(6 * hour, 7 * hour + 100), (7 * hour + 100, day + 8 * hour)]
  expect faults_in(junction(), off) == [(6 * hour, day + 8 * hour)]
  expect faults_in(blinking(junction()), off)
    == [(7 * hour, 22 * hour), (day + 7 * hour, day + 8 * hour)]
}

test "Saturday's blinker hours end at midnight, since Sunday has none" {
  sunday = 6 * day
  expect faults_in(blinking(junction()), [(sunday - hour, sunday + 300)]).is_empty()
  expect faults_in(blinking(junction()), [(sunday - hour, sunday + 301)])
    == [(sunday, sunday + 301)]
}

test "the allowances of two spells of the blinker aren't added together" {
  var approved = junction()
  approved.timetables[0].slots = [
    Slot { start: 0, due: :blinker },
    Slot { start: hour, due: :plan(night) },
    Slot { start: hour + 301, due: :blinker },
  ]
  expect faults_in(approved, [(0, 2 * hour)]) == [(hour, hour + 301)]
}

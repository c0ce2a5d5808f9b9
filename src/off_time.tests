import ./audit
import ./fixtures { blinking, corridor, hour, junction, leeway, main_road, monday, night, peak }
import ./history { Change, History, Signal }
import ./local_time { day }
import ./report
import ./sheet { Due, Sheet, Slot }
import ./wording

// The faults if the signal is off at these times, which are in seconds since the start of Monday.
fn faults_in(approved: Junction, times: [(Int, Int)]) -> List<(Int, Int)> {
  gaps = times.map(((start, end)) => Gap {
    span: Span { start, end }.shifted(monday),
    reason: :signal_off,
  })

  find_faults(approved, gaps, leeway).spans.map(span => (span.start - monday, span.end - monday))
}

test "off time is approved just after blinker hours and just before, or else not at all" {
  morning = 7 * hour
  evening = 22 * hour
  for (off, is_approved) in [
    ((morning, morning + 300), true),
    ((morning, morning + 301), false),
    ((morning + 299, morning + 300), true),
    ((morning + 300, morning + 301), false),
    ((evening - 2, evening), true),
    ((evening - 3, evening), false),
    ((evening - 2, evening - 1), true),
    ((evening - 3, evening - 2), false),
  ] {
    expect faults_in(blinking(junction()), [off]) == if is_approved { [] } else { [off] }
    expect faults_in(junction(), [off]) == [off]
  }
}

test "a repeated row, a change of plan and midnight don't break a stretch, but blinker hours do" {
  off = [(6 * hour, 7 * hour + 100), (7 * hour + 100, day + 8 * hour)]
  expect faults_in(junction(), off) == [(6 * hour, day + 8 * hour)]
  expect faults_in(blinking(junction()), off)
    == [(7 * hour, 22 * hour), (day + 7 * hour, day + 8 * hour)]
}

test "Saturday's blinker hours end at midnight, since Sunday has none" {
  sunday = 6 * day
  expect faults_in(blinking(junction()), [(sunday - hour, sunday + 300)]).is_empty()
  expect faults_in(blinking(junction()), [(sunday - hour, sunday + 301)])
    == [(sunday, sunday + 301)]
}

test "the allowances of two spells of the blinker aren't added together" {
  var approved = junction()
  approved.timetables[0].slots = [
    Slot { start: 0, due: :blinker },
    Slot { start: hour, due: :plan(night) },
    Slot { start: hour + 301, due: :blinker },
  ]
  expect faults_in(approved, [(0, 2 * hour)]) == [(hour, hour + 301)]
}

// The rest is a model that looks at each second of the two minutes around a midnight, for a
// timetable that may call for something else in every 5 of them.
const midnight = monday + day

table Call | due: Due {
  night    | :plan(night)
  peak     | :plan(peak)
  blinker  | :blinker
}

table Light | signal: Signal {
  off       | :off
  unknown   | :unknown
  green     | :lit(main_road, :green)
}

type Few = Int where 0 <= it <= 8

// The first call lasts through the day before, and the last through the day after.
fn call_at(calls: [Call; 24], second: Int) -> Call {
  calls[(second - midnight + 60).floor_div(5).clamp(0, 23)]
}

fn sheet_for(calls: [Call; 24], allowed: Leeway) -> Sheet {
  var approved = junction()
  approved.timetables[0].days = [:mon]
  approved.timetables[0].slots = List.filled_by(12, i => Slot {
    start: if i == 0 { 0 } else { day - 60 + 5 * i },
    due: calls[i].due,
  })

  approved.timetables[1].days = [:tue, :wed, :thu, :fri, :sat, :sun]
  approved.timetables[1].slots =
    List.filled_by(12, i => Slot { start: 5 * i, due: calls[12 + i].due })
  Sheet { ..corridor(), leeway: allowed, junctions: [approved] }
}

// Each stretch of off time that's a fault, as a list of its seconds.
fn model_faults(calls: [Call; 24], allowed: Leeway, off: [Int]) -> List<List<Int>> {
  var stretches = List<List<Int>>()
  for second in off {
    if call_at(calls, second) is :blinker { continue }
    if stretches.last()?.last() != second - 1 { stretches.push([]) }
    stretches[stretches.size - 1].push(second)
  }

  var ends = List<Int>(), starts = List<Int>()
  for at in midnight - 60..midnight + 60 {
    was_blinking = call_at(calls, at - 1) is :blinker
    is_blinking = call_at(calls, at) is :blinker
    if was_blinking and not is_blinking { ends.push(at) }
    if is_blinking and not was_blinking { starts.push(at) }
  }

  stretches.filter(stretch => {
    not ends.any(end => stretch.all(second => end <= second < end + allowed.changeover))
      and not starts.any(
        start => stretch.all(second => start - allowed.tolerance <= second < start)
      )
  })
}

test "each second of off time is approved or reported as a model says" (
  calls: [Call; 24],
  tolerance: Few,
  changeover: Few,
  rows: [(Light, Few); 24],
) {
  var history = History.new(), off = List<Int>(), at = midnight - 50
  for (light, seconds) in rows {
    expect history.add(Change { at, signal: light.signal })
    if light is :off { off.append(List.filled_by(seconds, i => at + i)) }
    at += seconds
  }

  expect history.add(Change { at, signal: :unknown })
  sheet = sheet_for(calls, Leeway { tolerance, changeover })
  found = audit.run(sheet, [history])
  faults = model_faults(calls, sheet.leeway, off)

  at_fault = faults.join([])
  for (reason, seconds) in [
    (GapReason.signal_off, at_fault),
    (GapReason.blinker, off.filter(second => not at_fault.has(second))),
  ] {
    expect found.junctions[0].gaps
        .filter(gap => gap.reason == reason)
        .flat_map(gap => List.filled_by(gap.span.seconds(), i => gap.span.start + i))
      == seconds
  }

  lines = report.render(sheet, found).lines().map(line => copy line)
  expect lines.filter(line => line.contains("SIGNAL OFF") or line.contains("Off for"))
    == faults.flat_map(stretch => {
      span = Span { start: stretch[0], end: stretch[0] + stretch.size }
      plans = Set.of(stretch.map(second => call_at(calls, second).name)).keys().join(" and ")
      entry: List<Text> = [
        "  SIGNAL OFF: {wording.times(span)}",
        "    Off for {wording.duration(stretch.size)} in place of {plans}.",
      ]
      entry
    })

  if not faults.is_empty() { expect found.exit_code() == 1 }
}

// Which intervals the report lists as TOO SHORT, and which only as MAY BE TOO SHORT.
import server/scenarios { CommandResult }
import /src/fixtures
import /src/local_time
import ./helpers/command { audit_of }
import ./helpers/logs { crossing, cycle, log_text, repeated, show, turn }
import ./helpers/sheets {
  airport_road, every_day, hosur_road, junction_text, ring_road, sheet_text,
}

test "a short interval is printed, and the exit code is 1" with scenarios {
  hurried = show("P,walk", 13) + show("P,flashing", 5) + show("P,red", 2)
  rows = turn("A", 35) + hurried + show("A,green", 35) + show("A,amber")
  result = audit_of([log_text("Hebbal", "07:00:00", rows)], ring_road())
  expect result.exit_code == 1
  expect result.stdout.contains(
    "Hebbal\n  TOO SHORT: stage P flashing lasted 5 s (minimum 8 s)\n    2027-01-04 07:00:53\n"
  )
}

test "a short interval is printed even if the logger didn't see it end" with scenarios {
  hurried = show("P,walk", 15) + show(",unknown", 3) + show("P,red", 2)
  rows = turn("A", 35) + hurried + show("A,green", 35) + show("A,amber")
  result = audit_of([log_text("Hebbal", "07:00:00", rows)], ring_road())
  expect result.exit_code == 1
  expect result.stdout.ends_with("""
    Hebbal
      TOO SHORT: stage P walk or what followed was cut short while the logger couldn't see
        2027-01-04 07:00:55
      NOT CHECKED: 2027-01-04 07:00:00 to 07:01:35
        3 s not logged, 1 min 32 s partial cycle.

    """)
}

test "a stage that's only seen on its all-red has to have had time for the rest" with scenarios {
  blackouts: List<(Int, Str)> = [(5, "P"), (15, "P"), (14, "P"), (3, "B"), (2, "B")]
  rows = blackouts.flat_map(((seconds, stage)) => {
    turn("A", 30) + turn("A", 30) + show(",unknown", seconds) + show("{stage},red", 2)
  })

  log = log_text("Domlur", "01:00:00", rows + show("A,green"))
  expect audit_of([log], airport_road()) == CommandResult {
    exit_code: 1,
    stdout: """
      Old Airport Road (made-up timings)

      Junction      Logged     In gaps  Cycles  Departing  Too short
      Domlur    6 min 39 s  3 min 44 s       5          0          3

      Domlur
        TOO SHORT: stage A all-red or what followed was cut short while the logger couldn't see
          2027-01-04 01:01:10, 2027-01-04 01:03:54, 2027-01-04 01:06:35

      """,
  }
}

test "an all-red left out the rest of its stage, unless it's first or follows off" with scenarios {
  rows = show("P,red", 2)
    + (turn("A", 30) + turn("A", 30) + show("P,red", 2))
    + (turn("A", 30) + turn("A", 30) + show("B,red", 2))
    + (turn("A", 30) + turn("A", 30, red: 1002) + show("B,red", 2))
    + (turn("A", 30) + show(",off", 60) + show("P,red", 2))
    + turn("A", 30)
  log = log_text("Domlur", "00:59:58", rows + show("A,green"))
  expect audit_of([log], airport_road()) == CommandResult {
    exit_code: 1,
    stdout: """
      Old Airport Road (made-up timings)

      Junction       Logged      In gaps  Cycles  Departing  Too short  Blinker  Signal off
      Domlur    22 min 30 s  18 min 56 s       6          0          3      0 s       1 min

      Domlur
        TOO SHORT: stage P walk was left out (minimum 7 s)
          2027-01-04 01:01:10
        TOO SHORT: stage P flashing was left out (minimum 8 s)
          2027-01-04 01:01:10
        TOO SHORT: stage B amber was left out (minimum 3 s)
          2027-01-04 01:02:22
        MAY BE TOO SHORT: stage B amber was left out (minimum 3 s)
          2027-01-04 01:20:14
        SIGNAL OFF: 2027-01-04 01:20:51 to 01:21:51
          Off for 1 min in place of night.
        NOT CHECKED: 2027-01-04 01:02:59 to 01:20:51
          16 min 42 s not logged, 1 min 10 s partial cycle.

      """,
  }
}

test "a walk can be too short between `off` and its flashing, though unseen" with scenarios {
  coming_on = show(",off", 60) + show(",unknown", 6) + show("P,flashing", 8) + show("P,red", 2)
  rows = repeated(2, turn("A", 30)) + coming_on + turn("A", 30) + show("A,green")
  log = log_text("Domlur", "01:00:00", rows)
  expect audit_of([log], airport_road()) == CommandResult {
    exit_code: 1,
    stdout: """
      Old Airport Road (made-up timings)

      Junction     Logged     In gaps  Cycles  Departing  Too short  Blinker  Signal off
      Domlur    3 min 1 s  1 min 51 s       2          0          1      0 s       1 min

      Domlur
        TOO SHORT: stage P walk or what followed was cut short while the logger couldn't see
          2027-01-04 01:02:10
        SIGNAL OFF: 2027-01-04 01:01:10 to 01:02:10
          Off for 1 min in place of night.

      """,
  }
}

test "a clearance that's missing at the seam of two exports is unconfirmed" with scenarios {
  morning = log_text("Dairy Circle", "10:00:00", cycle() + show("A,green"))
  noon = log_text(
    "Dairy Circle",
    "12:01:00",
    show("B,amber", 3) + show("B,red", 2) + cycle() + show("A,green"),
  )
  expect audit_of([morning, noon], hosur_road()) == CommandResult {
    exit_code: 4,
    stdout: """
      Hosur Road

      Junction             Logged  In gaps  Cycles  Departing  Too short
      Dairy Circle  2 h 2 min 5 s  2 h 5 s       2          0          0

      Dairy Circle
        MAY BE TOO SHORT: stage A amber was left out (minimum 3 s)
          2027-01-04 12:01:00
        MAY BE TOO SHORT: stage A all-red was left out (minimum 2 s)
          2027-01-04 12:01:00
        NOT CHECKED: 2027-01-04 10:01:00 to 12:01:05
          2 h not logged, 5 s partial cycle.

      """,
  }
}

test "a missing clearance is confirmed after max_silence, but not a second more" with scenarios {
  rows = cycle()
    + show("A,green", 900)
    + turn("B", 20)
    + cycle()
    + show("A,green", 901)
    + turn("B", 20)
    + show("A,green")
  log = log_text("Dairy Circle", "10:00:00", rows)
  expect audit_of([log], hosur_road()) == CommandResult {
    exit_code: 1,
    stdout: """
      Hosur Road

      Junction           Logged      In gaps  Cycles  Departing  Too short
      Dairy Circle  32 min 51 s  15 min 26 s       3          1          2

      Dairy Circle
        TOO SHORT: stage A amber was left out (minimum 3 s), under what looks like manual control
          2027-01-04 10:16:00
        TOO SHORT: stage A all-red was left out (minimum 2 s), under what looks like manual control
          2027-01-04 10:16:00
        MAY BE TOO SHORT: stage A amber was left out (minimum 3 s)
          2027-01-04 10:32:26
        MAY BE TOO SHORT: stage A all-red was left out (minimum 2 s)
          2027-01-04 10:32:26
        LOOKS MANUAL: 2027-01-04 10:01:00 to 10:16:25, 1 cycle
          At worst, stage A had 900 s of green (at most 45 s approved).
        NOT CHECKED: 2027-01-04 10:17:25 to 10:32:51
          15 min 1 s not logged, 25 s partial cycle.

      """,
  }
}

test "a silence before `unknown` leaves what was cut short unconfirmed" with scenarios {
  rows = cycle()
    + turn("A", 30)
    + turn("B", 20, red: 1202)
    + cycle()
    + show("A,green", 1620)
    + show(",unknown", 2)
    + turn("B", 20)
    + show("A,green")
  log = log_text("Dairy Circle", "23:50:00", rows)
  expect audit_of([log], hosur_road()) == CommandResult {
    exit_code: 4,
    stdout: """
      Hosur Road

      Junction           Logged      In gaps  Cycles  Departing  Too short
      Dairy Circle  50 min 27 s  48 min 27 s       2          0          0

      Dairy Circle
        MAY BE TOO SHORT: stage A green or what followed was cut short while the logger couldn't see
          2027-01-05 00:40:00
        NOT CHECKED: 2027-01-04 23:51:00 to 2027-01-05 00:12:00
          20 min 2 s not logged, 58 s partial cycle.
          Stage B all-red may have been held from 2027-01-04 23:51:58 to 2027-01-05 00:12:00.
        NOT CHECKED: 2027-01-05 00:13:00 to 00:40:27
          27 min 2 s not logged, 25 s partial cycle.

      """,
  }
}

type Position = Int where 0 <= it <= 8

test "an outage in a sound log is never a fault, wherever it begins and ends" (
  last_before: Position,
  first_after: Position,
  is_noticed: Bool,  // The logger comes back with an `unknown`, a second before it sees again.
) with scenarios {
  sound = cycle() + crossing()
  before = sound + sound[..last_before] + show(sound[last_before].cells, each(901, 7200))
  blind = if is_noticed { show(",unknown", 1) } else { [] }
  log = log_text("Dairy Circle", "10:00:00", before + blind + sound[first_after..] + sound)
  result = audit_of([log], hosur_road())
  expect result.exit_code == 4 and not result.stdout.contains("  TOO SHORT")
}

// The minimums of walk, amber or flashing, and all-red, for stages A, B and P of two junctions.
const minimums = [[[0, 3, 2], [5, 4, 1], [7, 8, 2]], [[0, 4, 1], [0, 3, 3], [6, 5, 3]]]
const junction_names = ["Hebbal", "Nagawara"]
const stage_names = ["A", "B", "P"]

fn sheet_with_minimums() -> Text {
  plan = `{"name": "free", "greens": [{"stage": "A", "seconds": 8, "max": 20}]}`
  junctions = List.filled_by(minimums.size, index => {
    [a, b, p] = minimums[index]
    stages = """
      \{"name": "A", "amber": {a[1]}, "all_red": {a[2]}},
      \{"name": "B", "walk": {b[0]}, "amber": {b[1]}, "all_red": {b[2]}},
      \{"name": "P", "walk": {p[0]}, "flashing": {p[1]}, "all_red": {p[2]}}
      """
    junction_text(junction_names[index], 300 * index, [stages], [plan])
  })

  sheet_text("Ring Road", junctions, [every_day(`"00:00": "free"`)])
}

// One turn of a stage, which follows the last or skips one. An amber or a red of 0 is left out.
data Turn { skips: Bool, hold: Hold, green: Green, amber: Clearance, red: Clearance }

table Hold       | seconds: Int {
  not_held       | 0
  by_hand        | 200
  near_a_silence | 895
}

type Green = Int where 1 <= it <= 9
type Clearance = Int where 0 <= it <= 9

// Returns a junction's log, and what the report has to say of each interval that was cut short.
fn street(index: Size, turns: [Turn]) -> (Text, List<Text>) {
  name = junction_names[index]
  var log = "time,junction,stage,state\n", short = List<Text>(), stage = 2
  var at = fixtures.monday - 200, last_row = at
  for turn in turns {
    stage = (stage + if turn.skips { 2 } else { 1 }) % 3
    states = if stage == 2 { ["walk", "flashing", "red"] } else { ["green", "amber", "red"] }
    for part, seconds in [turn.green + turn.hold.seconds, turn.amber, turn.red] {
      time = local_time.format(at)
      if seconds > 0 {
        log += "{time},{name},{stage_names[stage]},{states[part]}\n"
        last_row = at
      }

      minimum = minimums[index][stage][part]
      if seconds < minimum {
        word = if part == 2 { "all-red" } else { states[part] }
        length = if seconds == 0 { "was left out" } else { "lasted {seconds} s" }
        title = if at - last_row > 900 { "MAY BE TOO SHORT" } else { "TOO SHORT" }
        short.push(
          "{name}: {title}: stage {stage_names[stage]} {word} {length} (minimum {minimum} s): {time}"
        )
      }

      at += seconds
    }
  }

  (log + "{local_time.format(at)},{name},,off\n", short)
}

// Reads each short interval back from a report, with its junction and its heading.
fn listed_in(text: Str) -> List<Text> {
  var listed = List<Text>(), junction = "", heading: Text? = none
  for line in text.lines() {
    if line.strip_prefix("    ") is some(times) {
      description = heading else continue
      for time in times.split_text(", ") { listed.push("{junction}: {description}: {time}") }
    } else if line.contains("TOO SHORT: ") {
      heading = line.trim_prefix("  ").trim_suffix(", under what looks like manual control")
    } else {
      heading = none
      if not line.starts_with(" ") { junction = line }
    }
  }

  listed
}

test "the report lists just the short intervals, each with its junction, stage, part and length" (
  first: List<Turn>,
  second: List<Turn>,
) with scenarios {
  streets = [street(0, first), street(1, second)]
  result = audit_of([streets[1].0, streets[0].0], sheet_with_minimums())
  expect listed_in(result.stdout).sorted() == (streets[0].1 + streets[1].1).sorted()
  for i, (_, short) in streets {
    row = result.stdout.lines()[3 + i]
    confirmed = short.count(line => not line.contains("MAY BE"))
    expect row.starts_with(junction_names[i]) and row.ends_with(" {confirmed}")
  }

  headings =
    result.stdout.lines().filter(line => line.starts_with("  ") and not line.starts_with("   "))
  has_faults = headings.any(
    heading => not heading.starts_with("  NOT CHECKED: ") and not heading.starts_with("  MAY BE ")
  )
  expect result.exit_code == if has_faults { 1 } else if headings.is_empty() { 0 } else { 4 }
}

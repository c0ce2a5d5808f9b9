// What the report says of a plan that ran when another was due.
import server/scenarios { CommandResult }
import /src/local_time
import /src/wording
import ./helpers/command { audit_of }
import ./helpers/logs {
  Shown, busy_day, busy_peak, log_text, quiet_day, quiet_night, repeated, show, time_of,
}
import ./helpers/sheets { airport_road }

test "a change is as late as the old plan ran, though the new one allows its cycles"
    with scenarios {
  rows = repeated(46, quiet_day()) + repeated(34, busy_day()) + repeated(33, quiet_night())
  log = log_text("Domlur", "21:00:00", rows + show("A,green"))
  expect audit_of([log], airport_road()) == CommandResult {
    exit_code: 1,
    stdout: """
      Old Airport Road (made-up timings)

      Junction           Logged  In gaps  Cycles  Departing  Too short
      Domlur    2 h 30 min 15 s      0 s     113          2          0

      Domlur
        LATE PLAN CHANGE: 2027-01-04 22:06:00 to 22:09:00, 2 cycles
          The change from day to night, due at 22:00:00, came 1 h late.

      """,
  }
}

test "a change is as early as the new plan ran, though the old one allows its cycles"
    with scenarios {
  rows = repeated(10, quiet_night()) + repeated(34, busy_day()) + repeated(26, quiet_day())
  log = log_text("Domlur", "07:50:50", rows + show("A,green"), date: "2027-01-10")
  expect audit_of([log], airport_road()) == CommandResult {
    exit_code: 1,
    stdout: """
      Old Airport Road (made-up timings)

      Junction           Logged  In gaps  Cycles  Departing  Too short
      Domlur    1 h 39 min 10 s      0 s      70          6          0

      Domlur
        EARLY PLAN CHANGE: 2027-01-10 08:51:00 to 09:00:00, 6 cycles
          The change from night to day, due at 09:00:00, came 1 h early.

      """,
  }
}

// Cycles of `day`, which last 90 s each.
fn day_with(calls: [Bool]) -> List<Shown> {
  calls.flat_map(is_called => if is_called { busy_day() } else { quiet_day() })
}

// The report's lines on a change that was late or early.
fn changes_in(log: Text) -> List<Text> {
  report = audit_of([log], airport_road()).stdout
  report.lines().filter(line => line.contains("The change from")).map(line => copy line.trim())
}

// Whether anybody crosses in each cycle.
type Calls = List<Bool> where it.size <= 60

test "who crosses has no say in how late a change was" (calls: Calls) with scenarios {
  // Only the first of the cycles after the changeover is sure to depart.
  rows = repeated(15, quiet_day()) + day_with(calls) + repeated(20, quiet_night())
  delay = wording.duration(90 * (5 + calls.size))
  expect changes_in(log_text("Domlur", "21:45:00", rows + show("A,green")))
    == ["The change from day to night, due at 22:00:00, came {delay} late."]
}

test "who crosses has no say in how early a change was" (calls: Calls) with scenarios {
  // Only the last of the cycles before 09:00 is sure to depart.
  rows = repeated(20, quiet_night()) + day_with(calls) + repeated(15, quiet_day())
  lead = 90 * (calls.size + 1)
  start = local_time.format_time_of_day(time_of("09:00:00") - lead - 20 * 55)
  expect changes_in(log_text("Domlur", start, rows + show("A,green"), date: "2027-01-10"))
    == ["The change from night to day, due at 09:00:00, came {wording.duration(lead)} early."]
}

test "a holiday that's run as a working day is put down to that timetable" with scenarios {
  rows = repeated(6, busy_peak(60, 30)) + show("A,green")
  log = log_text("Domlur", "07:31:00", rows, date: "2027-01-26")
  expect audit_of([log], airport_road()) == CommandResult {
    exit_code: 1,
    stdout: """
      Old Airport Road (made-up timings)

      Junction  Logged  In gaps  Cycles  Departing  Too short
      Domlur    12 min      0 s       6          6          0

      Domlur
        WRONG PLAN: 2027-01-26 07:31:00 to 07:43:00, 6 cycles
          Ran peak in place of night.
          That day's plans match the working day timetable.

      """,
  }
}

// What the report says of a controller whose clock is wrong.
import server/scenarios { CommandResult }
import ./helpers/command { audit_of }
import ./helpers/logs { busy_peak, log_text, main_greens, repeated, show }
import ./helpers/sheets { airport_road }

test "a late clock costs what it takes from the window that light traffic gave" with scenarios {
  logs = [
    log_text("Domlur", "08:00:55", repeated(30, busy_peak(70, 20)) + show("A,green")),
    log_text("Kodihalli", "07:59:50", repeated(30, busy_peak(60, 30)) + show("A,green")),
    log_text("Manipal", "08:00:50", repeated(30, busy_peak(60, 30)) + show("A,green")),
  ]
  expect audit_of(logs, airport_road(3)) == CommandResult {
    exit_code: 1,
    stdout: """
      Old Airport Road (made-up timings)

      Junction   Logged  In gaps  Cycles  Departing  Too short
      Domlur        1 h      0 s      30         30          0
      Kodihalli     1 h      0 s      30          0          0
      Manipal       1 h      0 s      30          0          0

      Window for driving through every green at 36 km/h, in average seconds a cycle
      Towards  Plan  Approved  Without departures  On street  Lost
      Manipal  peak      59.9                59.9       59.9   0.0
      Domlur   peak      40.0                50.0       45.0   5.0

      Domlur
        CLOCK OFFSET: 2027-01-04 08:00:55 to 09:00:55, 30 cycles
          Ran peak a steady 5 s late.
          Window towards Manipal: 60.0 s a cycle in place of 60.0 s (no change).
          Window towards Domlur: 45.0 s a cycle in place of 49.8 s (10% less).

      """,
  }
}

test "a clock that gains is a drift, with its rate" with scenarios {
  log = log_text("Domlur", "12:00:00", main_greens(List.filled(20, 59)) + show("A,green"))
  expect audit_of([log], airport_road()) == CommandResult {
    exit_code: 1,
    stdout: """
      Old Airport Road (made-up timings)

      Junction       Logged  In gaps  Cycles  Departing  Too short
      Domlur    29 min 40 s      0 s      20         17          0

      Domlur
        CLOCK DRIFT: 2027-01-04 12:04:27 to 12:29:40, 17 cycles
          Went from 5 s early to 17 s early, gaining about 40 s an hour.

      """,
  }
}

test "a clock that loses and then gains is a drift, with its range" with scenarios {
  rows = main_greens(List.filled(7, 62) + List.filled(7, 58) + [60]) + show("A,green")
  log = log_text("Domlur", "12:00:00", rows)
  expect audit_of([log], airport_road()) == CommandResult {
    exit_code: 1,
    stdout: """
      Old Airport Road (made-up timings)

      Junction       Logged  In gaps  Cycles  Departing  Too short
      Domlur    22 min 30 s      0 s      15         11          0

      Domlur
        CLOCK DRIFT: 2027-01-04 12:03:04 to 12:19:32, 11 cycles
          Varied between 4 s late and 14 s late.

      """,
  }
}

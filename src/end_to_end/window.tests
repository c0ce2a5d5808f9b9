// How the report gives what a departure takes from the driving window. A wrong clock's share is in
// clocks.tests.
import server/scenarios { CommandResult }
import ./helpers/command { audit_of }
import ./helpers/logs { busy_day, crossing, log_text, repeated, show, turn }
import ./helpers/sheets { airport_road }

test "the effect of a single cycle is given in all, and not as an average" with scenarios {
  long_side_green = turn("A", 29) + turn("B", 34) + crossing(walk: 7)
  rows = repeated(2, busy_day()) + long_side_green + repeated(3, busy_day())
  logs = [
    log_text("Domlur", "12:00:00", repeated(6, busy_day()) + show("A,green")),
    log_text("Kodihalli", "12:00:50", rows + show("A,green")),
  ]
  expect audit_of(logs, airport_road(2)) == CommandResult {
    exit_code: 1,
    stdout: """
      Old Airport Road (made-up timings)

      Junction   Logged  In gaps  Cycles  Departing  Too short
      Domlur      9 min      0 s       6          0          0
      Kodihalli   9 min      0 s       6          1          0

      Window for driving through every green at 36 km/h, in average seconds a cycle
      Towards    Plan  Approved  Without departures  On street  Lost
      Kodihalli  day       42.0                42.0       39.8   2.2
      Domlur     day       32.7                32.7       32.1   0.6

      Kodihalli
        OUTSIDE LIMITS: 2027-01-04 12:03:50 to 12:05:20, 1 cycle
          At worst, stage B had 34 s of green (at most 24 s approved).
          Window towards Kodihalli: 29 s in all in place of 42 s (31% less).
          Window towards Domlur: 29 s in all in place of 32 s (9% less).

      """,
  }
}

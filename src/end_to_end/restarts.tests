// Runs the command on logs of a signal that gets back into step after being off.
import server/scenarios { CommandResult }
import ./helpers/command { audit_of }
import ./helpers/logs {
  back_on_the_wrong_plan, crossing, cycles, log_text, main_greens, show, turn,
}
import ./helpers/sheets { coordinated_sheet, hosur_road, nightly }

fn free_sheet() -> Text { hosur_road(plans: ["day"], slots: `"00:00": "day"`) }

test "a power cut is one fault, though the first cycle after it is stretched" with scenarios {
  rows = cycles(3) + show(",off", 620) + main_greens([70, 30, 30]) + show("A,green")
  log = log_text("Dairy Circle", "10:00:00", rows)
  expect audit_of([log], coordinated_sheet()) == CommandResult {
    exit_code: 1,
    stdout: """
      Hosur Road

      Junction      Logged      In gaps  Cycles  Departing  Too short  Blinker   Signal off
      Dairy Circle  17 min  11 min 20 s       5          0          0      0 s  10 min 20 s

      Dairy Circle
        SIGNAL OFF: 2027-01-04 10:03:00 to 10:13:20
          Off for 10 min 20 s in place of day.

      """,
  }
}

test "a signal that leaves the blinker late still has all of its time to restart" with scenarios {
  rows = show(",off", 850) + main_greens([42, 42, 42, 44, 30, 30]) + show("A,green")
  sheet = coordinated_sheet(slots: nightly)
  log = log_text("Dairy Circle", "05:50:00", rows)
  expect audit_of([log], sheet) == CommandResult {
    stdout: """
      Hosur Road

      Junction      Logged      In gaps  Cycles  Departing  Too short      Blinker  Signal off
      Dairy Circle  21 min  14 min 10 s       6          0          0  14 min 10 s         0 s

      """,
  }
}

test "a long green passes 299 s after off time, and departs 300 s after it" with scenarios {
  rows = cycles(2)
    + show(",off", 60)
    + main_greens([30, 30, 30, 30, 29, 50, 30, 30])
    + show(",off", 60)
    + main_greens([30, 30, 30, 30, 30, 50, 30])
    + show("A,green")
  log = log_text("Dairy Circle", "10:00:00", rows)
  expect audit_of([log], free_sheet()) == CommandResult {
    exit_code: 1,
    stdout: """
      Hosur Road

      Junction           Logged  In gaps  Cycles  Departing  Too short  Blinker  Signal off
      Dairy Circle  19 min 39 s    4 min      15          1          0      0 s       2 min

      Dairy Circle
        SIGNAL OFF: 2027-01-04 10:02:00 to 10:03:00
          Off for 1 min in place of day.
        SIGNAL OFF: 2027-01-04 10:11:19 to 10:12:19
          Off for 1 min in place of day.
        OUTSIDE LIMITS: 2027-01-04 10:17:19 to 10:18:39, 1 cycle
          At worst, stage A had 50 s of green (at most 45 s approved).

      """,
  }
}

test "a restarting cycle may last twice the longest cycle, and not a second more" with scenarios {
  rows = cycles(2)
    + show(",off", 60)
    + main_greens([166, 30, 30, 30])
    + show(",off", 60)
    + main_greens([167, 30])
    + show("A,green")
  log = log_text("Dairy Circle", "10:00:00", rows)
  expect audit_of([log], free_sheet()) == CommandResult {
    exit_code: 1,
    stdout: """
      Hosur Road

      Junction           Logged  In gaps  Cycles  Departing  Too short  Blinker  Signal off
      Dairy Circle  14 min 33 s    4 min       6          1          0      0 s       2 min

      Dairy Circle
        SIGNAL OFF: 2027-01-04 10:02:00 to 10:03:00
          Off for 1 min in place of day.
        SIGNAL OFF: 2027-01-04 10:09:16 to 10:10:16
          Off for 1 min in place of day.
        LOOKS MANUAL: 2027-01-04 10:10:16 to 10:13:33, 1 cycle
          At worst, stage A had 167 s of green (at most 45 s approved).

      """,
  }
}

test "a stage that's wrongly skipped just after off time departs" with scenarios {
  rows = cycles(2)
    + show(",off", 60)
    + main_greens([60])
    + turn("A", 30)
    + crossing()
    + cycles(2)
    + show("A,green")
  log = log_text("Dairy Circle", "10:00:00", rows)
  expect audit_of([log], free_sheet()) == CommandResult {
    exit_code: 1,
    stdout: """
      Hosur Road

      Junction          Logged  In gaps  Cycles  Departing  Too short  Blinker  Signal off
      Dairy Circle  7 min 23 s    2 min       5          1          0      0 s       1 min

      Dairy Circle
        SIGNAL OFF: 2027-01-04 10:02:00 to 10:03:00
          Off for 1 min in place of day.
        OUTSIDE LIMITS: 2027-01-04 10:04:30 to 10:05:23, 1 cycle
          At worst, stage B was skipped.

      """,
  }
}

test "a long green departs just after the logger couldn't see" with scenarios {
  rows = cycles(2) + show(",unknown", 120) + main_greens([50, 30, 30]) + show("A,green")
  log = log_text("Dairy Circle", "10:00:00", rows)
  expect audit_of([log], free_sheet()) == CommandResult {
    exit_code: 1,
    stdout: """
      Hosur Road

      Junction          Logged  In gaps  Cycles  Departing  Too short
      Dairy Circle  7 min 20 s    3 min       4          1          0

      Dairy Circle
        OUTSIDE LIMITS: 2027-01-04 10:04:00 to 10:05:20, 1 cycle
          At worst, stage A had 50 s of green (at most 45 s approved).

      """,
  }
}

test "a wrong plan is reported from its first cycle after the allowance" with scenarios {
  expect audit_of([back_on_the_wrong_plan()], coordinated_sheet(changeover: 120)) == CommandResult {
    exit_code: 1,
    stdout: """
      Hosur Road

      Junction           Logged  In gaps  Cycles  Departing  Too short  Blinker  Signal off
      Dairy Circle  18 min 40 s    6 min      10          6          0      0 s       5 min

      Dairy Circle
        SIGNAL OFF: 2027-01-04 10:03:00 to 10:08:00
          Off for 5 min in place of day.
        WRONG PLAN: 2027-01-04 10:10:40 to 10:18:40, 6 cycles
          Ran evening in place of day.

      """,
  }
}

fn cut_at_lakkasandra() -> Text {
  rows = cycles(5) + show(",off", 225) + turn("A", 20) + turn("B", 45) + cycles(10)
  log_text("Lakkasandra", "10:00:00", rows + show("A,green"))
}

test "the window loses nothing to a restarting cycle" with scenarios {
  logs = [log_text("Dairy Circle", "10:00:00", cycles(20) + show("A,green")), cut_at_lakkasandra()]
  expect audit_of(logs, coordinated_sheet(["Dairy Circle", "Lakkasandra"])) == CommandResult {
    exit_code: 1,
    stdout: """
      Hosur Road

      Junction      Logged     In gaps  Cycles  Departing  Too short  Blinker  Signal off
      Dairy Circle  20 min         0 s      20          0          0      0 s         0 s
      Lakkasandra   20 min  4 min 45 s      15          0          0      0 s  3 min 45 s

      Window for driving through every green at 36 km/h, in average seconds a cycle
      Towards       Plan  Approved  Without departures  On street  Lost
      Lakkasandra   day       29.5                27.7       27.7   0.0
      Dairy Circle  day       29.5                27.7       27.7   0.0

      Lakkasandra
        SIGNAL OFF: 2027-01-04 10:05:00 to 10:08:45
          Off for 3 min 45 s in place of day.

      """,
  }
}

test "one junction's off time gives another no time to restart" with scenarios {
  dairy_circle = log_text("Dairy Circle", "10:09:00", main_greens([90, 30]) + show("A,green"))
  sheet = coordinated_sheet(["Dairy Circle", "Lakkasandra"])
  expect audit_of([dairy_circle, cut_at_lakkasandra()], sheet).stdout
    .contains("Dairy Circle\n  OUTSIDE LIMITS: 2027-01-04 10:09:00 to 10:11:00, 1 cycle\n")
}

test "a short interval and a held clearance are reported even while restarting" with scenarios {
  rows = show(",off", 60)
    + turn("A", 60, amber: 2, red: 3)
    + turn("B", 20)
    + turn("A", 30, red: 62)
    + turn("B", 20)
    + show("A,green")
  log = log_text("Dairy Circle", "10:00:00", rows)
  expect audit_of([log], free_sheet()) == CommandResult {
    exit_code: 1,
    stdout: """
      Hosur Road

      Junction          Logged  In gaps  Cycles  Departing  Too short  Blinker  Signal off
      Dairy Circle  4 min 30 s    1 min       2          1          1      0 s       1 min

      Dairy Circle
        TOO SHORT: stage A amber lasted 2 s (minimum 3 s)
          2027-01-04 10:02:00
        SIGNAL OFF: 2027-01-04 10:00:00 to 10:01:00
          Off for 1 min in place of day.
        LOOKS MANUAL: 2027-01-04 10:02:30 to 10:04:30, 1 cycle
          At worst, the clearance after stage A lasted 65 s (minimum 5 s).

      """,
  }
}

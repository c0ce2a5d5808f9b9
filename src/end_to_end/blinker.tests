// Runs the command on logs of a junction that has blinker hours, or whose signal goes off.
import server/scenarios { CommandResult }
import /src/fixtures { hour }
import ./helpers/command { audit_of }
import ./helpers/logs { cycle, cycles, log_text, show, turn }
import ./helpers/sheets {
  blinker_sheet, every_day, junction_text, nightly, sheet_text, stage_a, stage_b,
}

test "a signal that cycles all night departs once, between its changeovers" with scenarios {
  rows = cycles(430) + show("A,green")
  log = log_text("Dairy Circle", "22:55:30", rows)
  expect audit_of([log], blinker_sheet(nightly)) == CommandResult {
    exit_code: 1,
    stdout: """
      Hosur Road

      Junction          Logged  In gaps  Cycles  Departing  Too short
      Dairy Circle  7 h 10 min      0 s     430        414          0

      Dairy Circle
        NOT ON BLINKER: 2027-01-04 23:05:30 to 2027-01-05 05:59:30, 414 cycles
          Was cycling when the blinker was due.

      """,
  }
}

test "a sheet that has a plan named blinker is refused" with scenarios {
  sheet = blinker_sheet(nightly, ["day", "blinker"])
  log = log_text("Dairy Circle", "10:00:00", cycle() + show("A,green"))
  expect audit_of([log], sheet) == CommandResult {
    exit_code: 2,
    stderr: "signal-audit: sheet: junction Dairy Circle: plan blinker: that name is kept for blinker hours\n",
  }
}

test "a night on the blinker passes, though it begins and ends two minutes late" with scenarios {
  rows = cycles(4) + show(",off", 7 * hour) + cycles(2) + show("A,green")
  log = log_text("Dairy Circle", "22:58:00", rows)
  expect audit_of([log], blinker_sheet(nightly)) == CommandResult {
    stdout: """
      Hosur Road

      Junction         Logged    In gaps  Cycles  Departing  Too short  Blinker  Signal off
      Dairy Circle  7 h 6 min  7 h 1 min       5          0          0      7 h         0 s

      """,
  }
}

test "off time on either side of blinker hours is two faults" with scenarios {
  rows = cycles(2) + show(",off", 7 * hour + 2700) + show(",off", 300) + cycle() + show("A,green")
  slots = `"00:00": "blinker", "06:00": "early", "06:10": "day", "23:00": "blinker"`
  log = log_text("Dairy Circle", "22:28:00", rows)
  expect audit_of([log], blinker_sheet(slots, ["early", "day"])) == CommandResult {
    exit_code: 1,
    stdout: """
      Hosur Road

      Junction          Logged     In gaps  Cycles  Departing  Too short  Blinker  Signal off
      Dairy Circle  7 h 53 min  7 h 51 min       2          0          0      7 h      50 min

      Dairy Circle
        SIGNAL OFF: 2027-01-04 22:30:00 to 23:00:00
          Off for 30 min in place of day.
        SIGNAL OFF: 2027-01-05 06:00:00 to 06:20:00
          Off for 20 min in place of early and day.

      """,
  }
}

test "a second more than the tolerance or the changeover makes all of it a fault" with scenarios {
  rows = cycle()
    + turn("A", 28)
    + turn("B", 20)
    + show(",off", 902)
    + cycles(4)
    + turn("A", 27)
    + turn("B", 20)
    + show(",off", 904)
    + cycle()
    + show("A,green")
  slots = `"00:00": "day", "10:00": "blinker", "10:10": "day", "10:20": "blinker", "10:30": "day"`
  log = log_text("Dairy Circle", "09:58:00", rows)
  expect audit_of([log], blinker_sheet(slots)) == CommandResult {
    exit_code: 1,
    stdout: """
      Hosur Road

      Junction          Logged     In gaps  Cycles  Departing  Too short     Blinker  Signal off
      Dairy Circle  38 min 1 s  32 min 1 s       6          0          0  25 min 2 s   5 min 4 s

      Dairy Circle
        SIGNAL OFF: 2027-01-04 10:19:57 to 10:20:00
          Off for 3 s in place of day.
        SIGNAL OFF: 2027-01-04 10:30:00 to 10:35:01
          Off for 5 min 1 s in place of day.

      """,
  }
}

test "cycles in blinker hours are one departure, whatever their timings" with scenarios {
  rows = cycles(3)
    + turn("A", 150)
    + turn("B", 20)
    + turn("A", 30, amber: 2, red: 3)
    + turn("B", 20)
    + cycle()
    + show(",off", 6 * hour + 2790)
    + cycles(4)
    + show("A,green")
  log = log_text("Dairy Circle", "23:03:00", rows)
  expect audit_of([log], blinker_sheet(nightly)) == CommandResult {
    exit_code: 1,
    stdout: """
      Hosur Road

      Junction               Logged          In gaps  Cycles  Departing  Too short          Blinker  Signal off
      Dairy Circle  6 h 58 min 30 s  6 h 47 min 30 s       9          5          1  6 h 46 min 30 s         0 s

      Dairy Circle
        TOO SHORT: stage A amber lasted 2 s (minimum 3 s)
          2027-01-04 23:09:30
        NOT ON BLINKER: 2027-01-04 23:05:00 to 23:10:00, 3 cycles
          Was cycling when the blinker was due.
        NOT ON BLINKER: 2027-01-05 05:57:30 to 05:59:30, 2 cycles
          Was cycling when the blinker was due.

      """,
  }
}

test "blinker hours hide neither a short interval nor time that wasn't logged" with scenarios {
  rows = cycle()
    + show("A,green", 20)
    + show(",off", 3 * hour - 20)
    + show(",unknown", 1800)
    + show(",off", 3 * hour + 1800)
    + cycle()
    + show("A,green")
  log = log_text("Dairy Circle", "22:59:00", rows)
  expect audit_of([log], blinker_sheet(nightly)) == CommandResult {
    exit_code: 1,
    stdout: """
      Hosur Road

      Junction         Logged  In gaps  Cycles  Departing  Too short          Blinker  Signal off
      Dairy Circle  7 h 2 min      7 h       2          0          2  6 h 29 min 40 s         0 s

      Dairy Circle
        TOO SHORT: stage A amber was left out (minimum 3 s)
          2027-01-04 23:00:20
        TOO SHORT: stage A all-red was left out (minimum 2 s)
          2027-01-04 23:00:20
        NOT CHECKED: 2027-01-05 02:00:00 to 02:30:00
          30 min not logged.

      """,
  }
}

test "five seconds off are a fault, which is listed in order among the others" with scenarios {
  rows = cycle()
    + turn("A", 150)
    + turn("B", 20)
    + cycle()
    + show(",off", 5)
    + cycle()
    + turn("A", 50)
    + turn("B", 20)
    + cycle()
    + show("A,green")
  log = log_text("Dairy Circle", "23:54:58", rows)
  expect audit_of([log], blinker_sheet(`"00:00": "day"`)) == CommandResult {
    exit_code: 1,
    stdout: """
      Hosur Road

      Junction          Logged    In gaps  Cycles  Departing  Too short  Blinker  Signal off
      Dairy Circle  8 min 25 s  1 min 5 s       5          1          0      0 s         5 s

      Dairy Circle
        LOOKS MANUAL: 2027-01-04 23:55:58 to 23:58:58, 1 cycle
          At worst, stage A had 150 s of green (at most 45 s approved).
        SIGNAL OFF: 2027-01-04 23:59:58 to 2027-01-05 00:00:03
          Off for 5 s in place of day.

      """,
  }
}

// Both junctions are coordinated, and only Adugodi goes on the blinker for the parade.
fn parade_sheet() -> Text {
  plans = [0, 20].map(offset => """
    \{"name": "peak", "cycle": 60, "offset": {offset}, "greens": [
      \{"stage": "A", "seconds": 30},
      \{"stage": "B", "seconds": 20}
    ]}
    """)

  usual = every_day(`"00:00": "peak"`)
  parade = """
    \{"name": "parade", "dates": ["2027-01-26"],
      "plans": \{"00:00": "peak", "10:05": "blinker", "12:00": "peak"}}
    """
  junctions = [
    junction_text("Dairy Circle", 0, [stage_a, stage_b], [plans[0]]),
    junction_text("Adugodi", 200, [stage_a, stage_b], [plans[1]], [usual, parade]),
  ]
  sheet_text("Hosur Road", junctions, [usual])
}

test "the window stops where one junction's own timetable has the blinker" with scenarios {
  blinking = cycles(6) + show(",off", 1420) + show(",unknown")
  logs = [
    log_text("Dairy Circle", "10:00:00", cycles(8) + show("A,green"), date: "2027-01-26"),
    log_text("Adugodi", "10:00:20", blinking, date: "2027-01-26"),
  ]
  expect audit_of(logs, parade_sheet()) == CommandResult {
    stdout: """
      Hosur Road

      Junction           Logged      In gaps  Cycles  Departing  Too short      Blinker  Signal off
      Dairy Circle        8 min          0 s       8          0          0          0 s         0 s
      Adugodi       29 min 40 s  24 min 40 s       5          0          0  23 min 40 s         0 s

      Window for driving through every green at 36 km/h, in average seconds a cycle
      Towards       Plan  Approved  Without departures  On street  Lost
      Adugodi       peak      32.1                32.1       32.1   0.0
      Dairy Circle  peak       9.2                 9.2        9.2   0.0

      """,
  }
}

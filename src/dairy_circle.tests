// Runs the command on logs of one free-running junction whose signal or logger misbehaves.
import server/scenarios { CommandResult, run_command, write_file }
import ./local_time
import ./main

fn junction_text(name: Str, position_m: Int) -> Text {
  """
    \{"name": "{name}", "position_m": {position_m},
      "stages": [
        \{"name": "A", "amber": 3, "all_red": 2},
        \{"name": "B", "amber": 3, "all_red": 2},
        \{"name": "P", "walk": 7, "flashing": 8, "all_red": 2}
      ],
      "plans": [\{"name": "free", "greens": [
        \{"stage": "A", "seconds": 30, "min": 20, "max": 45},
        \{"stage": "B", "seconds": 20, "min": 10, "max": 25},
        \{"stage": "P", "seconds": 8, "may_skip": true}
      ]}]}
    """
}

fn sheet_text(names: [Str] = ["Dairy Circle"]) -> Text {
  junctions = List.filled_by(names.size, i => junction_text(names[i], 600 * i))
  """
    \{"corridor": "Hosur Road", "speed_kmh": 36,
      "junctions": [{junctions.join(", ")}],
      "timetables": [\{
        "name": "every day",
        "days": ["mon", "tue", "wed", "thu", "fri", "sat", "sun"],
        "plans": \{"00:00": "free"}
      }]}
    """
}

// One row's stage and state, and the seconds until the next row.
data Shown { cells: Text, seconds: Int }

fn show(cells: Str, seconds: Int = 0) -> List<Shown> { [Shown { cells, seconds }] }

fn turn(stage: Str, green: Int, amber: Int = 3, red: Int = 2) -> List<Shown> {
  show("{stage},green", green) + show("{stage},amber", amber) + show("{stage},red", red)
}

fn crossing(red: Int = 2) -> List<Shown> {
  show("P,walk", 8) + show("P,flashing", 8) + show("P,red", red)
}

fn cycle() -> List<Shown> { turn("A", 30) + turn("B", 20) }

fn time_of(time_of_day: Str) -> Int {
  local_time.parse("2027-01-04 {time_of_day}") else panic("not a time")
}

fn log_text(start: Str, rows: [Shown]) -> Text {
  var text = "time,junction,stage,state\n", at = time_of(start)
  for row in rows {
    text += "{local_time.format(at)},Dairy Circle,{row.cells}\n"
    at += row.seconds
  }

  text
}

fn audit_of(logs: [Text], sheet: Str = sheet_text()) -> CommandResult {
  var result = CommandResult {}
  main.with_tool(() => {
    write_file("sheet", sheet)
    for i, log in logs { write_file("log{i}", log) }
    result = run_command("sheet " + List.filled_by(logs.size, i => "log{i}").join(" "))
  })

  result
}

test "a green that's held for a convoy wasn't checked, and may have been held" with scenarios {
  rows = cycle() + turn("A", 1200) + turn("B", 20) + cycle() + show("A,green")
  expect audit_of([log_text("10:00:00", rows)]) == CommandResult {
    exit_code: 4,
    stdout: """
      Hosur Road

      Junction           Logged      In gaps  Cycles  Departing  Too short
      Dairy Circle  22 min 30 s  20 min 30 s       2          0          0

      Dairy Circle
        NOT CHECKED: 2027-01-04 10:01:00 to 10:21:30
          20 min not logged, 30 s partial cycle.
          Stage A green may have been held from 2027-01-04 10:01:00 to 10:21:00.

      """,
  }
}

test "an hour off is one run with the gaps beside it, and a fault still gives 1" with scenarios {
  rows = cycle()
    + cycle()
    + List.filled(6, show(",off", 600)).join([])
    + show(",unknown", 120)
    + turn("A", 30, amber: 2, red: 3)
    + turn("B", 20)
    + show("A,green")
  expect audit_of([log_text("09:59:00", rows)]) == CommandResult {
    exit_code: 1,
    stdout: """
      Hosur Road

      Junction         Logged    In gaps  Cycles  Departing  Too short
      Dairy Circle  1 h 5 min  1 h 3 min       2          0          1

      Dairy Circle
        TOO SHORT: stage A amber lasted 2 s (minimum 3 s)
          2027-01-04 11:03:30
        NOT CHECKED: 2027-01-04 10:00:00 to 11:03:00
          1 h signal off, 2 min not logged, 1 min partial cycle.

      """,
  }
}

test "a log with no whole cycle wasn't checked, however short it is" with scenarios {
  rows = turn("B", 20) + crossing() + turn("B", 20) + show("P,walk")
  sheet = sheet_text(["Dairy Circle", "Adugodi"])
  expect audit_of([log_text("10:00:00", rows)], sheet) == CommandResult {
    exit_code: 4,
    stdout: """
      Hosur Road

      Junction         Logged    In gaps  Cycles  Departing  Too short
      Dairy Circle  1 min 8 s  1 min 8 s       0          0          0
      Adugodi          no log        0 s       0          0          0

      The driving window wasn't measured. That takes a few cycles in which every junction
      is logged, and has a coordinated plan due.

      Dairy Circle
        NOT CHECKED: 2027-01-04 10:00:00 to 10:01:08
          1 min 8 s partial cycle.

      """,
  }
}

test "gaps of just max_silence, and a clearance that's 59 s over, pass" with scenarios {
  rows = cycle()
    + show("A,green", 10)
    + show(",unknown", 890)
    + cycle()
    + turn("A", 30, red: 61)
    + turn("B", 20)
    + show("A,green")
  expect audit_of([log_text("10:00:00", rows)]) == CommandResult {
    stdout: """
      Hosur Road

      Junction           Logged  In gaps  Cycles  Departing  Too short
      Dairy Circle  18 min 59 s   15 min       3          0          0

      """,
  }
}

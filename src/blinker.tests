// Runs the command on logs of a junction that has blinker hours, or whose signal goes off.
import server/scenarios { CommandResult }
import ./dairy_circle { Shown, audit_of, cycle, log_text, sheet_text, show, turn }

const nightly = `"00:00": "blinker", "06:00": "day", "23:00": "blinker"`

fn sheet_with(slots: Str, plans: [Str] = ["day"]) -> Text { sheet_text(plans: plans, slots: slots) }

fn cycles(count: Int) -> List<Shown> { List.filled(count, cycle()).join([]) }

test "a signal that cycles all night departs once, between its changeovers" with scenarios {
  rows = cycles(430) + show("A,green")
  expect audit_of([log_text("22:55:30", rows)], sheet_with(nightly)) == CommandResult {
    exit_code: 1,
    stdout: """
      Hosur Road

      Junction          Logged  In gaps  Cycles  Departing  Too short
      Dairy Circle  7 h 10 min      0 s     430        414          0

      Dairy Circle
        NOT ON BLINKER: 2027-01-04 23:05:30 to 2027-01-05 05:59:30, 414 cycles
          Was cycling when the blinker was due.

      """,
  }
}

test "a sheet that has a plan named blinker is refused" with scenarios {
  sheet = sheet_with(nightly, ["day", "blinker"])
  expect audit_of([log_text("10:00:00", cycle() + show("A,green"))], sheet) == CommandResult {
    exit_code: 2,
    stderr: "signal-audit: sheet: junction Dairy Circle: plan blinker: that name is kept for blinker hours\n",
  }
}

// Several files are read as one log, unless they overlap.
import server/scenarios { CommandResult }
import ./helpers/command { audit_of, refused }
import ./helpers/logs { Shown, log_text, quiet_day, repeated, show }
import ./helpers/sheets { airport_road }

fn two_cycles() -> List<Shown> { repeated(2, quiet_day()) + show("A,green") }

test "files that meet are joined, whatever their order, columns and line endings" with scenarios {
  first = log_text("Domlur", "12:00:00", two_cycles())
  second = """
    state,note,stage,junction,time
    green,,A,Domlur,2027-01-04T12:03:00
    amber,,A,Domlur,2027-01-04T12:04:00
    red,,A,Domlur,2027-01-04T12:04:03
    green,,B,Domlur,2027-01-04T12:04:05
    amber,,B,Domlur,2027-01-04T12:04:25
    red,,B,Domlur,2027-01-04T12:04:28
    green,,A,Domlur,2027-01-04T12:04:30
    amber,,A,Domlur,2027-01-04T12:05:30
    red,,A,Domlur,2027-01-04T12:05:33
    green,,B,Domlur,2027-01-04T12:05:35
    amber,,B,Domlur,2027-01-04T12:05:55
    red,,B,Domlur,2027-01-04T12:05:58
    green,,A,Domlur,2027-01-04T12:06:00

    """.replace("\n", "\r\n")
  expect audit_of([second, first], airport_road()) == CommandResult {
    stdout: """
      Old Airport Road (made-up timings)

      Junction  Logged  In gaps  Cycles  Departing  Too short
      Domlur     6 min      0 s       4          0          0

      """,
  }
}

test "files that overlap by two seconds are refused" with scenarios {
  first = log_text("Domlur", "12:00:00", two_cycles())
  second = log_text("Domlur", "12:02:58", show("B,red", 2) + two_cycles())
  expect audit_of([first, second], airport_road())
    == refused("two logs of Domlur overlap at 2027-01-04 12:02:58")
}

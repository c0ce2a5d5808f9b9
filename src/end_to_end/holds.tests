// A green or a clearance that's held for a minute too long looks manual.
import server/scenarios { CommandResult }
import ./helpers/command { audit_of }
import ./helpers/logs {
  Shown, crossing, cycle, cycles, log_text, quiet_night, repeated, show, turn,
}
import ./helpers/sheets { airport_road, hosur_road, stage_a, stage_b, stage_p }

test "a held all-red looks manual, from 60 s beyond the minimum clearance" with scenarios {
  rows = cycle()
    + turn("A", 30, red: 600)
    + turn("B", 20)
    + cycles(4)
    + crossing(red: 62)
    + cycle()
    + show("A,green")
  log = log_text("Dairy Circle", "10:00:00", rows)
  expect audit_of([log], hosur_road()) == CommandResult {
    exit_code: 1,
    stdout: """
      Hosur Road

      Junction           Logged  In gaps  Cycles  Departing  Too short
      Dairy Circle  18 min 16 s      0 s       7          2          0

      Dairy Circle
        LOOKS MANUAL: 2027-01-04 10:01:00 to 10:11:58, 1 cycle
          At worst, the clearance after stage A lasted 603 s (minimum 5 s).
        LOOKS MANUAL: 2027-01-04 10:14:58 to 10:17:16, 1 cycle
          At worst, the clearance after stage P lasted 70 s (minimum 10 s).

      """,
  }
}

// A cycle for each pair of greens, in which B comes after the crossing and not before it.
fn out_of_order(greens: [(Int, Int)]) -> List<Shown> {
  greens.flat_map(
    ((main_green, side_green)) => turn("A", main_green) + crossing() + turn("B", side_green)
  )
}

test "a hold looks manual even out of turn, but a regular wrong order doesn't" with scenarios {
  stage_c = `{"name": "C", "amber": 3, "all_red": 2}`
  sheet = airport_road(stages: [stage_a, stage_b, stage_p, stage_c])
  faults = [
    out_of_order([(70, 600)]),
    turn("A", 30) + turn("B", 20) + crossing() + turn("B", 85),
    quiet_night() + turn("C", 200),
    out_of_order([(30, 200), (41, 520), (24, 95), (38, 780), (33, 310)]),
    out_of_order([(30, 12), (41, 20), (24, 15), (38, 24), (22, 10)]),
  ]
  log = log_text("Domlur", "01:00:00", faults.join(repeated(3, quiet_night())) + show("A,green"))
  expect audit_of([log], sheet) == CommandResult {
    exit_code: 1,
    stdout: """
      Old Airport Road (made-up timings)

      Junction           Logged  In gaps  Cycles  Departing  Too short
      Domlur    1 h 12 min 53 s      0 s      25         13          0

      Domlur
        LOOKS MANUAL: 2027-01-04 01:00:00 to 01:11:38, 1 cycle
          At worst, stage B had 600 s of green (at most 25 s approved).
        LOOKS MANUAL: 2027-01-04 01:14:23 to 01:17:11, 1 cycle
          At worst, stage B had 85 s of green (at most 25 s approved).
        LOOKS MANUAL: 2027-01-04 01:19:56 to 01:24:16, 1 cycle
          At worst, stage C had 200 s of green (at most 0 s approved).
        LOOKS MANUAL: 2027-01-04 01:27:01 to 02:03:52, 5 cycles
          At worst, stage B had 780 s of green (at most 25 s approved).
        UNAPPROVED TIMING: 2027-01-04 02:06:37 to 02:12:53, 5 cycles
          At worst, stage B ran out of turn.

      """,
  }
}

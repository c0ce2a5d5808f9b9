// A coordinated plan's main green may rest until somebody is waiting. Most of these audit a
// simulated controller against the text of its sheet, without running the command.
import server/scenarios
import /src/audit
import /src/controller { Controller }
import /src/findings { Cause }
import /src/fixtures { hour, main_road, monday }
import /src/sheet { Anchor, Sheet }
import /src/sheet_file
import ./helpers/command { audit_of }
import ./helpers/logs { crossing, log_text, show, turn }
import ./helpers/sheets { every_day, junction_text, ring_road, sheet_text, stage_a, stage_p }

test "a main green that runs on because nobody was waiting to cross is no fault" with scenarios {
  rows = turn("A", 155) + crossing(walk: 10) + show("A,green", 35) + show("A,amber")
  expect audit_of([log_text("Hebbal", "06:58:00", rows)], ring_road(may_skip: true)).exit_code == 0
}

const pedestrian_stage = 1

// Cycles last 60 s until 23:00, and then 70 s, which doesn't divide the day.
fn crossing_sheet(anchor: Anchor, main_limit: Str = "", may_skip: Bool = true) -> Sheet {
  plans = [60, 70].map(cycle => """
    \{"name": "{cycle}", "cycle": {cycle}, "offset": 0, "offset_to": "{anchor.name}", "greens": [
      \{"stage": "A", "seconds": {cycle - 25}{main_limit}},
      \{"stage": "P", "seconds": 10, "min": 7, "max": 15, "may_skip": {may_skip}}
    ]}
    """)

  hebbal = junction_text("Hebbal", 0, [stage_a, stage_p], plans)
  timetable = every_day(`"00:00": "70", "07:00": "60", "23:00": "70"`)
  sheet_file.parse(sheet_text("Ring Road", [hebbal], [timetable]))
}

type IdleCycles = Int where 0 <= it <= 10
type Walk = Int where 7 <= it <= 15

// Somebody presses the button after this many cycles in which nobody did.
data Call { idle: IdleCycles, walk: Walk }

// Starts in step on the hour, by a clock that's `lateness` seconds late.
fn causes(sheet: Sheet, start_hour: Int, calls: [Call], lateness: Int = 0) -> List<Cause> {
  junction = sheet.junctions[0]
  is_to_end = junction.plans[0].coordination?.anchor == :end
  var controller =
    Controller(junction, start_hour * hour + lateness - if is_to_end { 35 } else { 0 })
  for call in calls {
    rest = if is_to_end { 0 } else { call.walk + 15 }
    var beat = controller.now + 25 + rest - lateness
    for _ in 0..=call.idle {
      beat += 1
      while not is_beat(beat - monday) { beat += 1 }
    }

    controller.serve(main_road, beat + lateness - rest - controller.now)
    controller.serve(pedestrian_stage, call.walk)
  }

  causes_found(sheet, controller)
}

fn causes_found(sheet: Sheet, controller: Controller) -> List<Cause> {
  found = audit.run(sheet, [controller.history()]).junctions[0]
  found.departures.map(departure => departure.finding.cause)
}

// To meet a beat at the very start of a day, the controller would have to get into step beforehand.
fn is_beat(second: Int) -> Bool {
  time_of_day = second % (24 * hour)
  time_of_day > 0 and time_of_day % (if 7 * hour <= time_of_day < 23 * hour { 60 } else { 70 }) == 0
}

type Calls = List<Call> where it.size > 0

// The calls, over and over for this many turns.
fn in_rotation(calls: Calls, turns: Int) -> List<Call> {
  List.filled_by(turns, i => calls[i % calls.size])
}

test "nothing departs however seldom anybody crosses, through a change of plan and midnight" (
  anchor: Anchor,
  calls: Calls,
) {
  expect causes(crossing_sheet(anchor), 22, in_rotation(calls, 150)).is_empty()
}

test "a wrong clock is still recognized while the main green rests" (anchor: Anchor, calls: Calls) {
  expect causes(crossing_sheet(anchor), 8, in_rotation(calls, 20), lateness: 20)
    == [:clock_offset(20)]
}

test "the main green may not rest if the sheet limits it, or the crossing has to be served" {
  anchor = each(Anchor.all)
  sheet =
    each(crossing_sheet(anchor, main_limit: `, "max": 55`), crossing_sheet(anchor, may_skip: false))
  expect causes(sheet, 8, [Call { idle: 0, walk: 10 }]).is_empty()
  expect causes(sheet, 8, [Call { idle: 2, walk: 10 }]) == [:manual_control]
}

test "an all-red that's held for four whole cycles isn't a rest, even in a changeover" {
  anchor = each(Anchor.all)
  sheet = crossing_sheet(anchor)
  start = each(7, 8) * hour + if anchor is :end { 25 } else { 0 }
  var controller = Controller(sheet.junctions[0], start)
  controller.show(:lit(main_road, :green), 35)
  controller.show(:lit(main_road, :amber), 3)
  controller.show(:lit(main_road, :red), 2 + 4 * 60)
  controller.serve(pedestrian_stage, 10)

  expect causes_found(sheet, controller) == [:manual_control]
}

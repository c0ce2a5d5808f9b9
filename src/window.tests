import ./audit
import ./controller { Controller, Event }
import ./drivers
import ./fixtures { blinking, corridor, hour, leeway, main_road, midday, monday, night, peak }
import ./history { History }

fn controllers(start: Int, seed: u8, has_traffic: Bool) -> List<Controller> {
  var both = corridor().junctions.map(junction => Controller(junction, start, seed))
  for edit controller in both { controller.has_traffic = has_traffic }
  both
}

fn judge_all(both: [Controller]) -> List<List<Judged>> {
  both.map(controller => controller.judged())
}

fn per_cycle(seconds: Int, cycles: F64) -> F64 { (F64(seconds) / cycles).round() }

test "a clock that's 20 s late takes 20 s from the window" {
  var both = controllers(7 * hour, 0, has_traffic: false)
  both[1].clock_error = 20_000
  for edit controller in both { controller.run(peak, until: 11 * hour) }
  cycles = judge_all(both)

  // Inbound, the greens are half a cycle apart, so the late clock opens a window.
  expect windows(corridor(), cycles).map(window => {
    [window.approved, window.on_street].map(seconds => per_cycle(seconds, window.cycles))
  }) == [[60, 40], [0, 20]]

  finding = findings.find(both[1].junction, cycles[1], leeway)[0]
  [effect] =
    effects(corridor(), cycles, 1, finding) else panic("only outbound has a planned window")
  expect effect.direction == :outbound
  expect per_cycle(effect.without_departures, effect.cycles) == 60
    and per_cycle(effect.on_street, effect.cycles) == 40
}

// An hour and a half of one plan with traffic. The clock at `place` is this many seconds late, and
// its log runs on beyond the other's at both ends.
fn with_late_clock(plan: Size, place: Size, lateness: Int, seed: u8) -> List<List<Judged>> {
  start = if plan == peak { 8 * hour } else { 12 * hour }
  var both = controllers(start + 1800, seed, has_traffic: true)
  both[place] = Controller(corridor().junctions[place], start + lateness, seed)
  both[place].clock_error = 1000 * lateness
  both[place].run(plan, until: start + hour + 1800)
  both[1 - place].run(plan, until: start + hour)

  // The first cycle, in which a controller gets into step, is left out.
  judge_all(both).map(cycles => copy cycles[1..])
}

// This is beyond the tolerance, and less than half of either cycle.
type ClockError = Int where 3 <= it <= 44

test "without a clock's error, the window is what the same traffic gives on time" (
  error: ClockError,
  seed: u8,
) {
  (plan, place, lateness) = (each(peak, midday), each(0, 1), each(error, -error))
  on_time = windows(corridor(), with_late_clock(plan, place, 0, seed))
  expect on_time.size == 2
  expect windows(corridor(), with_late_clock(plan, place, lateness, seed))
      .map(window => window.without_departures)
    == on_time.map(window => window.on_street)
}

test "a clock's effect has a direction in which only light traffic opens a window" {
  cycles = with_late_clock(peak, 1, 20, 0)
  finding = findings.find(corridor().junctions[1], cycles[1], leeway)[0]
  expect windows(corridor(), cycles)[1].approved == 0
  expect effects(corridor(), cycles, 1, finding).map(effect => effect.direction)
    == [:outbound, :inbound]
}

test "allowed variation costs nothing" (seed: u8) {
  var both = controllers(10 * hour, seed, has_traffic: true)
  for edit controller in both {
    controller.run(peak, until: 11 * hour)
    controller.run(midday, until: 12 * hour)
  }

  // The first cycle, in which a controller gets into step, is left out.
  measured = windows(corridor(), judge_all(both).map(cycles => copy cycles[1..]))
  expect measured.map(window => window.plans) == ["peak", "midday", "peak", "midday"]
  expect measured.all(window => window.without_departures == window.on_street)
}

test "there's no window under free plans, or where a junction has no log" {
  var at_night = controllers(hour, 0, has_traffic: true)
  for edit controller in at_night { controller.run(night, until: 2 * hour) }
  expect windows(corridor(), judge_all(at_night)).is_empty()

  var one_logged = controllers(8 * hour, 0, has_traffic: true)
  one_logged[each(0, 1)].run(peak, until: 9 * hour)
  expect windows(corridor(), judge_all(one_logged)).is_empty()
}

test "there's no window while either junction has the blinker due, or for its cycles" {
  place = each(0, 1)
  var sheet = corridor()
  sheet.junctions[place] = blinking(sheet.junctions[place])
  sheet.junctions[1 - place].timetables[0].slots[0].due = :plan(peak)
  var both = sheet.junctions.map(junction => Controller(junction, 5 * hour))
  for edit controller in both { controller.run(peak, until: 7 * hour - 300) }
  expect windows(sheet, judge_all(both)).is_empty()

  // The last cycle of the run lasts well into the peak.
  both[place].serve(main_road, 800)
  found = audit.run(sheet, both.map(controller => controller.history())).junctions[place]
  [departure] = found.departures else panic("expected one departure")
  expect departure.finding.cause == :not_on_blinker
  expect departure.finding.span.end > monday + 7 * hour + 500 and departure.effects.is_empty()
}

// Reads the raw log. Returns none before its first row, and from its last row on.
fn is_green_at(history: History, second: Int) -> Bool? {
  shown = history.changes.partition_point(change => change.at <= second)
  if shown == 0 or shown == history.changes.size { return none }
  history.changes[shown - 1].signal == :lit(main_road, :green)
}

test "the window on the street is what a driver who set off each second would find" (seed: u8) {
  var both = controllers(8 * hour, seed, has_traffic: true)
  both[0].run_by_hand(until: 8 * hour + 600)
  both[1].drift = 9
  for edit controller in both { controller.run(peak, until: 8 * hour + 1800) }

  var expected = List<Int>()
  for (first, second) in [(0, 1), (1, 0)] {
    near = both[first].history()
    far = both[second].history()
    var clear = 0
    for at in monday + 8 * hour..monday + 9 * hour {
      if is_green_at(near, at) == true and is_green_at(far, at + 30) == true { clear += 1 }
    }

    expected.push(clear)
  }

  expect windows(corridor(), judge_all(both)).map(window => window.on_street) == expected
}

test "if every cycle departs, the window without departures is the approved one" (seed: u8) {
  var both = controllers(8 * hour, seed, has_traffic: true)
  for edit controller in both { controller.run_by_hand(until: 9 * hour) }
  outbound = windows(corridor(), judge_all(both))[0]
  expect outbound.without_departures == outbound.approved
    and outbound.on_street != outbound.approved
}

// These count cycles in 360ths, which is exact since both of the cycle lengths divide 360.
fn rounded_windows(all: [Window]) -> List<Window> {
  all.map(window => Window { ..window, cycles: (360 * window.cycles).round() })
}

fn rounded_effects(all: [Effect]) -> List<Effect> {
  all.map(effect => Effect { ..effect, cycles: (360 * effect.cycles).round() })
}

// Expects each window, and each departure's effects, to be those that the model's drivers find.
fn audit_against_drivers(street: [Controller]) -> audit.Audit {
  sheet = drivers.winding_corridor()
  logs = street.map(controller => controller.history())
  found = audit.run(sheet, logs)
  drives = drivers.drives(sheet, logs, found)

  expect rounded_windows(found.windows) == rounded_windows(drivers.corridor_windows(drives))
  for place, at_junction in found.junctions {
    for departure in at_junction.departures {
      expect rounded_effects(departure.effects)
        == rounded_effects(drivers.own_effects(drives, place, departure.finding))
    }
  }

  found
}

fn winding_street(start: Int, seed: u8) -> List<Controller> {
  drivers.winding_corridor().junctions.map(junction => Controller(junction, start, seed))
}

test "the windows and effects are the drivers', through gaps, faults and a change of plan" {
  var street = winding_street(10 * hour + 1200, 0)
  street[0].run(peak, until: 10 * hour + 2400)
  street[0].run_by_hand(until: 11 * hour + 600)
  street[1].clock_error = 15_000
  street[1].run(peak, until: 10 * hour + 1800)
  street[1].show(:unknown, 200)
  street[1].run(peak, until: 11 * hour)
  street[2].run(peak, until: 11 * hour + 1500)
  for edit controller in street { controller.run(midday, until: 11 * hour + 2400) }

  found = audit_against_drivers(street)
  expect found.windows.map(window => window.plans)
    == ["peak", "midday / peak", "midday", "peak", "midday / peak", "midday"]
  expect found.windows.all(window => window.approved > 0 and window.on_street > 0)
  expect found.junctions.all(
    at_junction => at_junction.departures.any(departure => departure.effects.size == 2)
  )
}

test "the windows and effects are the drivers', where a wrong clock meets a gap or a constable" (
  error: ClockError,
  seed: u8,
) {
  var street = winding_street(8 * hour, seed)
  street[1].clock_error = 1000 * each(error, -error)
  street[1].drift = 9
  street[1].run(peak, until: 8 * hour + 900)
  street[1].show(:unknown, 1)
  street[1].run(peak, until: 8 * hour + 1800)
  street[1].run_by_hand(until: 8 * hour + 2100)
  for edit controller in street { controller.run(peak, until: 9 * hour) }

  found = audit_against_drivers(street)
  expect found.junctions[1].cycles.any(judged => judged.verdict is :off_beat(_))
}

type Events = List<Event> where it.size <= 3

test "the windows and effects are the drivers', whatever the controllers do" (
  is_at_midnight: Bool,
  events: [Events; 3],
  seed: u8,
) {
  change = if is_at_midnight { 24 * hour } else { 11 * hour }
  (before, after) = if is_at_midnight { (midday, peak) } else { (peak, midday) }
  var street = winding_street(change - 1200, seed)
  for place, edit controller in street {
    controller.run(before, until: change - 600)
    for event in events[place] { controller.play(event) }
    controller.run(after, until: change + 1800)
  }

  _ = audit_against_drivers(street)
}

// A slow model of the driving window, which sends a driver along the corridor in every second. It
// has its own timetables and driving times, and takes the greens on the street from the log's rows.
import ./audit { Audit }
import ./findings { Finding }
import ./fixtures { crossing, hour, junction, main_road, midday, monday, night, peak, side_road }
import ./history { History }
import ./local_time { day }
import ./route { Direction }
import ./sheet { Due, Junction, Sheet, Slot }
import ./verdicts { Judged }
import ./window { Effect, Window }

// The first two junctions go from peak to midday at 11:00, and the third 10 minutes later. They all
// run through midnight, and the second has a few free minutes after it. Then the third has a few on
// the blinker.
fn due_at(place: Size, second: Int) -> Due {
  time_of_day = second % day
  if place == 1 and 900 <= time_of_day < 1200 { return :plan(night) }
  if place == 2 and 1200 <= time_of_day < 1800 { return :blinker }
  if time_of_day < 11 * hour + if place == 2 { 600 } else { 0 } {
    :plan(peak)
  } else {
    :plan(midday)
  }
}

// At the middle junction, inbound traffic goes in the second stage, which midday serves last. The
// offsets leave some window in both directions under every mix of plans.
pub fn winding_corridor() -> Sheet {
  var junctions = [junction("Hebbal"), junction("Nagawara", 15, 304), junction("Hennur", 45, 755)]
  junctions[1].inbound = side_road
  junctions[1].plans[midday].greens.swap(side_road, crossing)
  for place, edit each_junction in junctions {
    var slots = List.filled_by(day / 300, i => Slot { start: 300 * i, due: due_at(place, 300 * i) })
    slots.dedup_by(slot => slot.due)
    for edit timetable in each_junction.timetables { timetable.slots = slots }
  }

  Sheet { ..fixtures.corridor(), junctions: copy junctions[..] }
}

// The seconds from setting off to each junction, at 10 m/s.
fn delays(direction: Direction) -> [Int; 3] {
  if direction is :outbound { [0, 30, 76] } else { [76, 45, 0] }
}

// What a driver finds at one junction. `cycle` is none in a gap.
data Sight { approved: Bool, without_departures: Bool, on_street: Bool, cycle: Int? }

// A drive for which the sheet promises a window. `share` is its part of a cycle.
data Drive { direction: Direction, plans: Text, share: F64, sights: List<Sight> }

// Steps through the plan's cycle, from the main green that the offset is to.
fn is_planned_green(approved: Junction, plan_id: Size, stage: Size, second: Int) -> Bool {
  plan = approved.plans[plan_id]
  fixed = plan.coordination else panic("it was checked")
  lead = if fixed.anchor is :end { plan.greens[0].seconds } else { 0 }
  var left = (second % day - fixed.offset + lead).floor_mod(fixed.cycle)
  for green in plan.greens {
    if green.stage == stage and 0 <= left < green.seconds { return true }
    left -= green.seconds
      + approved.stages[green.stage].amber
      + approved.stages[green.stage].all_red
  }

  false
}

fn is_logged_green(log: History, stage: Size, second: Int) -> Bool {
  shown = log.changes[..log.changes.partition_point(change => change.at <= second)].last()
  shown?.signal == :lit(stage, :green)
}

fn sight_at(log: History, cycles: [Judged], stage: Size, arrival: Int, planned: Bool) -> Sight {
  logged = is_logged_green(log, stage, arrival)
  cycle = cycles.find_where(judged => judged.cycle.span.has(arrival))
  var without_departures = logged
  if cycle is some(i) and cycles[i].departs() {
    without_departures = planned
    if cycles[i].verdict is :off_beat(lateness)
        and cycles.any(judged => judged.cycle.span.has(arrival + lateness)) {
      without_departures = is_logged_green(log, stage, arrival + lateness)
    }
  }

  Sight { approved: planned, without_departures, on_street: logged, cycle }
}

fn drive_at(
  sheet: Sheet,
  logs: [History],
  found: Audit,
  direction: Direction,
  start: Int,
) -> Drive? {
  if start / day != (start + 76) / day { return none }

  var names = List<Text>(), longest = 0, sights = List<Sight>()
  for place, approved in sheet.junctions {
    :plan(plan) = due_at(place, start) else return none
    if due_at(place, start + 76) != :plan(plan) { return none }
    longest = max(longest, (try approved.plans[plan].coordination).cycle)
    names.push_unique(approved.plans[plan].name)

    arrival = start + delays(direction)[place]
    stage = if direction is :inbound and place == 1 { side_road } else { main_road }
    planned = is_planned_green(approved, plan, stage, arrival)
    sights.push(sight_at(logs[place], found.junctions[place].cycles, stage, arrival, planned))
  }

  Drive { direction, plans: names.join(" / "), share: 1.0 / F64(longest), sights }
}

// Every drive that meets a log, in order of direction and then of time.
pub fn drives(sheet: Sheet, logs: [History], found: Audit) -> List<Drive> {
  times = logs.flat_map(log => log.changes.map(change => change.at))
  var all = List<Drive>()
  for direction in Direction.all {
    for start in (times.min() else monday) - 76..(times.max() else monday) {
      if drive_at(sheet, logs, found, direction, start) is some(drive) { all.push(drive) }
    }
  }

  all
}

pub fn corridor_windows(all: [Drive]) -> List<Window> {
  var windows = List<Window>()
  for drive in all {
    if drive.sights.any(sight => sight.cycle is none) { continue }

    index = windows.find_where(
      seen => seen.plans == drive.plans and seen.direction == drive.direction
    ) else windows.size
    if index == windows.size {
      windows.push(Window { plans: drive.plans, direction: drive.direction })
    }

    edit total = windows[index]
    total.cycles += drive.share
    total.approved += Int(drive.sights.all(sight => sight.approved))
    total.without_departures += Int(drive.sights.all(sight => sight.without_departures))
    total.on_street += Int(drive.sights.all(sight => sight.on_street))
  }

  windows.filter(total => total.cycles > 2.999)  // A share is never as small as the difference.
}

// The effect of a departure at this junction. One that begins in blinker hours has none.
pub fn own_effects(all: [Drive], place: Size, finding: Finding) -> List<Effect> {
  if due_at(place, finding.span.start) is :blinker { return [] }

  var effects = Direction.all.map(direction => Effect { direction })
  for drive in all {
    here = drive.sights[place]
    if not finding.members.any(member => here.cycle == member) { continue }
    others_are_green = every i, sight in drive.sights { i == place or sight.approved }

    edit total = effects[Int(drive.direction)]
    total.cycles += drive.share
    total.without_departures += Int(others_are_green and here.without_departures)
    total.on_street += Int(others_are_green and here.on_street)
  }

  effects.filter(total => total.without_departures > 0)
}

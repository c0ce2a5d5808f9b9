import ./controller { Controller }
import ./fixtures { corridor, hour, leeway, main_road, midday, monday, night, peak }
import ./history { History }

fn controllers(start: Int, seed: u8, has_traffic: Bool) -> List<Controller> {
  var both = corridor().junctions.map(junction => Controller(junction, start, seed))
  for edit controller in both { controller.has_traffic = has_traffic }
  both
}

fn judge_all(both: [Controller]) -> List<List<Judged>> {
  both.map(controller => verdicts.judge(controller.junction, controller.cycles(), leeway))
}

fn per_cycle(seconds: Int, cycles: F64) -> F64 { (F64(seconds) / cycles).round() }

test "a clock that's 20 s late takes 20 s from the window" {
  var both = controllers(7 * hour, 0, has_traffic: false)
  both[1].clock_error = 20_000
  for edit controller in both { controller.run(peak, until: 11 * hour) }
  cycles = judge_all(both)

  // Inbound, the greens are half a cycle apart, so the late clock opens a window.
  expect windows(corridor(), cycles).map(window => {
    [window.planned, window.actual].map(seconds => per_cycle(seconds, window.cycles))
  }) == [[60, 40], [0, 20]]

  finding = findings.find(both[1].junction, cycles[1], leeway)[0]
  [effect] =
    effects(corridor(), cycles, 1, finding) else panic("only outbound has a planned window")
  expect effect.direction == :outbound
  expect per_cycle(effect.planned, effect.cycles) == 60
    and per_cycle(effect.actual, effect.cycles) == 40
}

test "allowed variation costs nothing" (seed: u8) {
  var both = controllers(10 * hour, seed, has_traffic: true)
  for edit controller in both {
    controller.run(peak, until: 11 * hour)
    controller.run(midday, until: 12 * hour)
  }

  // The first cycle, in which a controller gets into step, is left out.
  measured = windows(corridor(), judge_all(both).map(cycles => copy cycles[1..]))
  expect measured.map(window => window.plans) == ["peak", "midday", "peak", "midday"]
  expect measured.all(window => window.repaired == window.actual)
}

test "there's no window under free plans, or where a junction has no log" {
  var at_night = controllers(hour, 0, has_traffic: true)
  for edit controller in at_night { controller.run(night, until: 2 * hour) }
  expect windows(corridor(), judge_all(at_night)).is_empty()

  var one_logged = controllers(8 * hour, 0, has_traffic: true)
  one_logged[each(0, 1)].run(peak, until: 9 * hour)
  expect windows(corridor(), judge_all(one_logged)).is_empty()
}

// Reads the raw log. Returns none before its first row, and from its last row on.
fn is_green_at(history: History, second: Int) -> Bool? {
  shown = history.changes.partition_point(change => change.at <= second)
  if shown == 0 or shown == history.changes.size { return none }
  history.changes[shown - 1].signal == :lit(main_road, :green)
}

test "the window on the street is what a driver who set off each second would find" (seed: u8) {
  var both = controllers(8 * hour, seed, has_traffic: true)
  both[0].run_by_hand(until: 8 * hour + 600)
  both[1].drift = 9
  for edit controller in both { controller.run(peak, until: 8 * hour + 1800) }

  var expected = List<Int>()
  for (first, second) in [(0, 1), (1, 0)] {
    near = both[first].history()
    far = both[second].history()
    var clear = 0
    for at in monday + 8 * hour..monday + 9 * hour {
      if is_green_at(near, at) == true and is_green_at(far, at + 30) == true { clear += 1 }
    }

    expected.push(clear)
  }

  expect windows(corridor(), judge_all(both)).map(window => window.actual) == expected
}

test "repairing every departure gives back the planned window" (seed: u8) {
  var both = controllers(8 * hour, seed, has_traffic: true)
  for edit controller in both { controller.run_by_hand(until: 9 * hour) }
  outbound = windows(corridor(), judge_all(both))[0]
  expect outbound.repaired == outbound.planned and outbound.actual != outbound.planned
}

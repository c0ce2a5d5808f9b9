import ./controller { Controller }
import ./fixtures { blinking, hour, junction, leeway, main_road, midday, night, peak, side_road }
import ./local_time { day }

fn episodes_of(controller: Controller) -> List<Episode> {
  gather(controller.junction, controller.judged(), 2)
}

// Runs a cycle that fits no plan for each "x", an approved one for each ".", and a gap for each "
// ".
fn members_in(pattern: Str) -> List<List<Size>> {
  var controller = Controller(junction(), hour)
  for mark in pattern.bytes {
    match mark {
      'x' => controller.serve(main_road, 200)
      '.' => controller.serve(main_road, 20)
      else => {
        controller.show(:lit(main_road, :green), 5)
        controller.show(:unknown, 60)
      }
    }
  }

  episodes_of(controller).map(episode => episode.members)
}

test "an episode outlasts a few approved cycles, which aren't counted in it, but not a gap" {
  expect members_in("...").is_empty()
  expect members_in(".xx..x.") == [[1, 2, 5]]
  expect members_in(".xx...x") == [[1, 2], [6]]
  expect members_in("xx x") == [[0, 1], [2]]
}

test "an episode outlasts any number of restarting cycles, which aren't counted in it" {
  var controller = Controller(junction(), hour)
  controller.show(:off, 60)
  controller.serve(main_road, 200)
  for _ in 0..4 { controller.serve(main_road, 5) }
  controller.serve(main_road, 200)
  expect episodes_of(controller).map(episode => episode.members) == [[0, 5]]
}

test "a slow drift is one episode across plans, nights and manual control" {
  var controller = Controller(junction(), 7 * hour)
  controller.drift = 1
  for today in [0, day] {
    controller.run(peak, until: today + 11 * hour)
    controller.run(midday, until: today + 13 * hour)
    controller.run_by_hand(until: today + 14 * hour)
    controller.run(midday, until: today + 22 * hour)
    controller.run(night, until: today + day + 7 * hour)
  }

  expect episodes_of(controller).map(episode => episode.kind)
    == [:off_beat, :unexplained, :unexplained]
}

test "two plans with different errors in their offsets are two episodes" {
  var controller = Controller(junction(), 10 * hour)
  controller.clock_error = 10_000
  controller.run(peak, until: 11 * hour)
  controller.clock_error = 30_000
  controller.run(midday, until: 12 * hour)
  expect episodes_of(controller).count(episode => episode.kind is :off_beat) == 2
}

test "a clock that drifts through a whole cycle hasn't been put right" {
  var controller = Controller(junction(), 11 * hour)
  for seconds in 40..100 {
    controller.clock_error = seconds * 1000
    controller.run(midday, until: 11 * hour + (seconds - 39) * 630)
  }

  expect episodes_of(controller).map(episode => episode.kind) == [:off_beat]
}

test "a fast drift that's put right each night starts afresh each day" {
  var controller = Controller(junction(), 7 * hour)
  controller.drift = 5
  for today in [0, day] {
    controller.clock_error = 0
    controller.run(peak, until: today + 11 * hour)
    controller.run(midday, until: today + 22 * hour)
    controller.run(night, until: today + day + 7 * hour)
  }

  expect episodes_of(controller).map(episode => episode.readings[0].lateness) == [3, 3]
}

test "a clock fault ends after more than 30 cycles on time" {
  on_time = each(30, 31)
  var controller = Controller(junction(), 7 * hour + 1270)
  controller.has_traffic = false
  for (error, cycles) in [(10_000, 10), (0, on_time), (10_000, 10)] {
    controller.clock_error = error
    for _ in 0..cycles {
      controller.run(peak, until: controller.now - fixtures.monday + 1)
    }
  }

  expect episodes_of(controller).count(episode => episode.kind is :off_beat)
    == if on_time == 30 { 1 } else { 2 }
}

test "a run of cycles in blinker hours ends at a changeover or a gap, but not at midnight" {
  var controller = Controller(blinking(junction()), 22 * hour)
  controller.serve(side_road, 20)
  for is_held in [true, false, true] {
    controller.serve(main_road, 10)
    controller.show(:lit(side_road, :green), 10)
    controller.show(:lit(side_road, :red), if is_held { 100 } else { 5 })
  }

  controller.run(night, until: day + hour)
  controller.show(:unknown, 1)
  controller.run(night, until: day + 2 * hour)

  found = episodes_of(controller)
  expect found.map(episode => episode.kind) == [:not_on_blinker, :not_on_blinker, :not_on_blinker]
  expect found[0].members == [0] and found[1].members[0] == 2
}

test "a drift is still one episode if the signal cycles through blinker hours" {
  var controller = Controller(blinking(junction()), 12 * hour)
  controller.drift = 1
  controller.run(midday, until: day + 7 * hour)
  controller.run(peak, until: day + 10 * hour)
  expect episodes_of(controller).map(episode => episode.kind) == [:off_beat, :not_on_blinker]
}

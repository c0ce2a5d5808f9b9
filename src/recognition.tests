import ./controller { Controller }
import ./fixtures { hour, junction, leeway, main_road, midday, night, peak, side_road }
import ./sheet { Coordination }

// Leaves out the first cycle, in which the controller gets into step.
fn recognized(controller: Controller) -> List<PlanId?> {
  var plans = running_plans(controller.junction, controller.cycles()[1..], leeway)
  plans.dedup()
  plans
}

test "each plan is recognized through traffic, whatever is due and whatever the clock says" (
  seed: u8,
  clock_error: i8,
) {
  for plan in [night, peak, midday] {
    var controller = Controller(junction(), 8 * hour, seed)
    controller.clock_error = Int(clock_error) * 1000
    controller.run(plan, until: 9 * hour)
    expect recognized(controller) == [plan]
  }
}

test "a constable, or a few cycles that happen to fit, are no plan" (seed: u8) {
  var controller = Controller(junction(), 8 * hour, seed)
  controller.run_by_hand(until: 9 * hour)
  for _ in 0..4 { controller.serve(main_road, 20) }
  expect recognized(controller) == [none]

  controller.serve(main_road, 20)
  expect recognized(controller) == [none, night]
}

test "a steady beat is told from a free plan that allows the same greens" {
  var roomy = junction()
  for edit allowance in roomy.plans[night].greens { allowance.max = 100 }

  var controller = Controller(roomy, 8 * hour)
  controller.clock_error = 20_000
  controller.run(peak, until: 9 * hour)
  expect recognized(controller) == [peak]
}

test "a plan that differs only in its offset is told from a clock that drifts past that offset" {
  var twins = junction()
  twins.plans[midday] = twins.plans[peak]
  twins.plans[midday].coordination = Coordination { cycle: 120, offset: 15, anchor: :end }

  var wrong = Controller(twins, 8 * hour)
  wrong.run(midday, until: 10 * hour)
  expect recognized(wrong) == [midday]

  var drifting = Controller(twins, 8 * hour)
  drifting.drift = 3
  drifting.run(peak, until: 10 * hour)
  expect recognized(drifting) == [peak]
}

test "one odd cycle isn't put down to a roomier plan that its neighbors also fit" {
  var roomy = junction()
  for edit allowance in roomy.plans[night].greens { allowance.max = 100 }

  var controller = Controller(roomy, 12 * hour)
  controller.run(midday, until: 13 * hour)
  controller.serve(main_road, 85)
  controller.run(midday, until: 14 * hour)
  expect recognized(controller) == [midday, none, midday]
}

test "an odd cycle between two plans is paired with the one that isn't due, unless it's too long" {
  green = each(100, 400)
  var controller = Controller(junction(), 8 * hour)
  controller.run(night, until: 8 * hour + 900)
  odd = controller.cycles().size
  controller.serve(main_road, green)
  controller.serve(side_road, 3)
  controller.clock_error = 1000 * (controller.now + 60 - fixtures.monday)  // It's in step at once.
  controller.run(peak, until: 9 * hour)
  expect running_plans(junction(), controller.cycles(), leeway)[odd - 1..=odd + 1]
    == [night, if green == 100 { night } else { none }, peak]
}

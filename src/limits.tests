import ./fixtures { crossing, junction, main_road, midday, monday, night, peak, side_road }
import ./spans { Span }

// Makes a cycle from stages and their greens, each followed by its approved clearance.
fn cycle_at(start: Int, served: [(StageId, Int)]) -> Cycle {
  var greens = List<Green>(), at = monday + start
  for (stage, seconds) in served {
    greens.push(Green { stage, span: Span { start: at, end: at + seconds } })
    at += seconds + junction().stages[stage].clearance()
  }

  Cycle { span: Span { start: monday + start, end: at }, greens }
}

fn breaches_of(plan: Int, served: [(StageId, Int)]) -> List<Breach> {
  breaches(junction(), junction().plans[plan], cycle_at(0, served), 2)
}

test "a green may be anywhere within its limits and the tolerance" {
  expect breaches_of(night, [(main_road, each(13, 32)), (side_road, each(5, 22))]).is_empty()
  expect breaches_of(night, [(main_road, 12), (side_road, 23)])
    == [:too_short(main_road, 12, 15), :too_long(side_road, 23, 20)]
}

test "only a stage that's marked may be skipped" {
  expect breaches_of(night, [(main_road, 20)]).is_empty()
  expect breaches_of(peak, [(main_road, 60)]) == [:skipped(side_road)]
}

test "stages come once each, in the plan's order" {
  expect breaches_of(night, [(main_road, 20), (each(side_road, crossing), 7), (side_road, 10)])
    == [:out_of_turn(side_road)]
}

test "a green that's out of turn is measured too" {
  (green, breach) =
    each((4, Breach.too_short(side_road, 4, 7)), (23, Breach.too_long(side_road, 23, 20)))
  expect breaches_of(night, [(main_road, 20), (crossing, 7), (side_road, green)])
    == [:out_of_turn(side_road), breach]
}

test "a plan that holds the start of the main green also fixes the cycle's length" {
  plan = junction(offset: 30).plans[midday]
  late = each(-3..=3)
  expect follows(junction(), plan, cycle_at(90 + 30 + late, [(main_road, 60), (side_road, 20)]), 2)
    == (late.abs() <= 2)
  expect not follows(junction(), plan, cycle_at(30, [(main_road, 55), (side_road, 20)]), 2)
}

test "a plan that holds the end of the main green lets it start early" {
  plan = junction(offset: 30).plans[peak]
  green = each(50, 90)
  late = each(-3..=3)
  cycle = cycle_at(240 + 30 - green + late, [(main_road, green), (side_road, 20)])
  expect follows(junction(), plan, cycle, 2) == (late.abs() <= 2)
}

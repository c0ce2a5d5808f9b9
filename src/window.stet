// Measures the window for driving through every junction on green, and what departures take from
// it.
import ./findings { Finding }
import ./local_time { day }
import ./route { Direction, Route, Stretch, planned_greens }
import ./schedule
import ./sheet { Junction, Plan, Sheet, StageId }
import ./spans { Span, SpanSet }
import ./verdicts { Judged }

// Over fewer cycles than this, an average mostly shows where in a cycle the counting began.
pub const fewest_to_average = 3.0

// Where a junction's greens come from.
type Source =
  | planned
  | logged
  // These are the logged ones, with a clock's error taken away. Any other cycle that departs is as
  // planned, since its traffic can't be known.
  | repaired

// What one departure does to the window if every other junction keeps to its plan. `repaired` and
// `actual` count the seconds in which a driver could set off, over that many `cycles`.
pub data Effect { direction: Direction, cycles: F64 = 0, repaired: Int = 0, actual: Int = 0 }

// The window of the whole corridor while these plans were due, counted in the same way. Traffic
// moves the greens even when nothing is wrong, so departures only cost `repaired - actual`.
pub data Window {
  plans: Text,
  direction: Direction,
  cycles: F64 = 0,
  planned: Int = 0,
  repaired: Int = 0,
  actual: Int = 0,
}

// `cycles` has a list for each junction. A direction that would have no window without the
// departure is left out. So are cycles from blinker hours, even if the last runs on into a plan's.
pub fn effects(
  sheet: Sheet,
  cycles: [List<Judged>],
  junction: Size,
  finding: Finding,
) -> List<Effect> {
  proved require are_in_order(sheet, cycles)

  if sheet.junctions.size < 2 or finding.cause is :not_on_blinker { return [] }
  departing = SpanSet.of(finding.members.map(i => cycles[junction][i].cycle.span))
  var only_this_repaired = everywhere(sheet, :planned)
  var only_this_logged = everywhere(sheet, :planned)
  only_this_repaired[junction] = :repaired
  only_this_logged[junction] = :logged

  var measured = List<Effect>()
  for direction in Direction.all {
    route = Route.of(sheet, direction)
    var effect = Effect { direction }
    for span in departing.spans {
      for stretch in route.coordinated_stretches(
        sheet,
        span.shifted(-route.stops[junction].delay),
      ) {
        effect.cycles += cycles_in(stretch)
        effect.repaired += clear_seconds(sheet, cycles, route, stretch, only_this_repaired)
        effect.actual += clear_seconds(sheet, cycles, route, stretch, only_this_logged)
      }
    }

    if effect.repaired > 0 { measured.push(effect) }
  }

  measured
}

// Only counts the drives that would pass every junction during one of its logged cycles.
pub fn windows(sheet: Sheet, cycles: [List<Judged>]) -> List<Window> {
  proved require are_in_order(sheet, cycles)

  // Traffic is never blamed: if no cycle departs, nothing is lost.
  claim if none_departs(cycles) {
    every window in result { window.repaired == window.actual }
  }

  if sheet.junctions.size < 2 { return [] }
  logged = cycles.map(of_junction => SpanSet.of(of_junction.map(judged => judged.cycle.span)))
  first = logged[0].spans.first() else return []
  last = logged[0].spans[logged[0].spans.size - 1]

  var by_plans = Map<(Text, Direction), Window>()
  for direction in Direction.all {
    invariant if none_departs(cycles) {
      every _, total in by_plans { total.repaired == total.actual }
    }

    route = Route.of(sheet, direction)
    all_departures = Span { start: first.start, end: last.end }.shifted(-route.stops[0].delay)
    for span in route.clear_departures(all_departures, logged).spans {
      for stretch in route.coordinated_stretches(sheet, span) {
        invariant if none_departs(cycles) {
          every _, total in by_plans { total.repaired == total.actual }
        }

        proof repairs_change_nothing(sheet, cycles, route, stretch.departures)
        plans = plan_names(sheet, stretch)
        edit window = by_plans.get_or_insert((plans, direction), Window { plans, direction })
        window.cycles += cycles_in(stretch)
        window.planned += clear_seconds(sheet, cycles, route, stretch, everywhere(sheet, :planned))
        window.repaired += clear_seconds(
          sheet,
          cycles,
          route,
          stretch,
          everywhere(sheet, :repaired),
        )
        window.actual += clear_seconds(sheet, cycles, route, stretch, everywhere(sheet, :logged))
      }
    }
  }

  by_plans.values().filter(window => window.cycles >= fewest_to_average)
}

fn plan_names(sheet: Sheet, stretch: Stretch) -> Text {
  names = List.filled_by(stretch.plans.size, i => sheet.junctions[i].plans[stretch.plans[i]].name)
  Set.of(names).keys().join(" / ")
}

fn everywhere(sheet: Sheet, source: Source) -> List<Source> {
  List.filled(sheet.junctions.size, source)
}

fn cycles_in(stretch: Stretch) -> F64 { F64(stretch.departures.seconds()) / F64(stretch.cycle) }

fn clear_seconds(
  sheet: Sheet,
  cycles: [List<Judged>],
  route: Route,
  stretch: Stretch,
  sources: [Source],  // There's one for each junction.
) -> Int {
  proved require route.is_steady(sheet, stretch) and route.stops.size == sheet.junctions.size
  proved require are_in_order(sheet, cycles) and sources.size == sheet.junctions.size

  // It counts just the seconds in which a driver who sets off meets a green at every junction.
  claim result == range_list(stretch.departures.start, stretch.departures.end)
    .count(second => meets_every_green(sheet, cycles, route, sources, second))

  var open = List<SpanSet>()
  for i, stop in route.stops {
    invariant open.size == i
    invariant every j in 0..i {
      every second in stretch.departures.start..stretch.departures.end {
        open[j].has(second + route.stops[j].delay) == is_green(
          sheet.junctions[j],
          cycles[j],
          route.stops[j].stage,
          second + route.stops[j].delay,
          sources[j],
        )
      }
    }

    arrivals = stretch.departures.shifted(stop.delay)
    open.push(
      SpanSet.of(
        greens(sheet.junctions[i], cycles[i], stretch.plans[i], stop.stage, arrivals, sources[i])
      )
    )
  }

  clear = route.clear_departures(stretch.departures, open)
  proof spans.seconds_are_counted(clear, stretch.departures.start, stretch.departures.end)
  clear.seconds()
}

fn greens(
  junction: Junction,
  cycles: [Judged],
  plan: Size,
  stage: StageId,
  span: Span,
  source: Source,
) -> List<Span> {
  proved require span.end <= span.start - span.start.floor_mod(day) + day
  proved require every second in span.start..span.end {
    schedule.plan_due(junction, second) == :plan(plan)
  }

  proved require verdicts.are_in_order(cycles)

  claim every second in span.start..span.end {
    spans.covers(result, second) == is_green(junction, cycles, stage, second, source)
  }

  if source is :planned {
    return planned_greens(junction, junction.plans[plan], stage, span)
  }

  met = verdicts.during(cycles, span)
  var shown = List<Span>()
  for at, judged in met {
    invariant every second in span.start..span.end {
      spans.covers(shown, second) == any earlier in met[..at] {
        is_green_in(junction, cycles, earlier, stage, second, source)
      }
    }

    part = judged.cycle.span.within(span)
    in_cycle = if source is not :repaired or not judged.departs() {
      logged_greens(judged, stage)
    } else if judged.verdict is :off_beat(lateness) {
      on_time_greens(junction, cycles, junction.plans[plan], stage, part, lateness)
    } else {
      planned_greens(junction, junction.plans[plan], stage, part)
    }

    prove every second in span.start..span.end {
      spans.covers(in_cycle, second) == is_green_in(junction, cycles, judged, stage, second, source)
    }

    shown.append(in_cycle)
  }

  shown
}

// The greens during `span`, had the junction's clock not been this many seconds late. The plan
// stands in where the moment that's needed is in no whole cycle.
fn on_time_greens(
  junction: Junction,
  cycles: [Judged],
  plan: Plan,
  stage: StageId,
  span: Span,
  lateness: Int,
) -> List<Span> {
  proved require span.end <= span.start - span.start.floor_mod(day) + day
  proved require verdicts.are_in_order(cycles)

  claim every second: Int {
    spans.covers(result, second)
      == (span.start <= second < span.end
        and is_green_on_time(junction, cycles, plan, stage, second, lateness))
  }

  met = verdicts.during(cycles, span.shifted(lateness))
  var shown = List<Span>(), reached = span.start
  for at, judged in met {
    invariant reached
      == if at == 0 { span.start } else { min(met[at - 1].cycle.span.end - lateness, span.end) }
    invariant every second: Int {
      spans.covers(shown, second)
        == (span.start <= second < reached
          and is_green_on_time(junction, cycles, plan, stage, second, lateness))
    }

    on_time = judged.cycle.span.shifted(-lateness).within(span)
    planned = planned_greens(junction, plan, stage, Span { start: reached, end: on_time.start })
    moved = logged_greens(judged, stage).map(green => green.shifted(-lateness).within(span))
    prove every second: Int {
      spans.covers(moved, second)
        == (on_time.start <= second < on_time.end
          and is_logged_green(judged, stage, second + lateness))
    }

    shown.append(planned)
    shown.append(moved)
    reached = on_time.end
  }

  prove every second in reached..span.end { not is_in_a_cycle(cycles, second + lateness) }
  shown + planned_greens(junction, plan, stage, Span { start: reached, end: span.end })
}

fn logged_greens(judged: Judged, stage: StageId) -> List<Span> {
  claim every second: Int {
    spans.covers(result, second) == is_logged_green(judged, stage, second)
  }

  judged.cycle.greens.filter(green => green.stage == stage).map(green => green.span)
}

spec fn meets_every_green(
  sheet: Sheet,
  cycles: [List<Judged>],
  route: Route,
  sources: [Source],
  departure: Int,
) -> Bool {
  every i, stop in route.stops {
    i < min(sheet.junctions.size, min(cycles.size, sources.size))
      and is_green(sheet.junctions[i], cycles[i], stop.stage, departure + stop.delay, sources[i])
  }
}

// Whether a driver who arrives in this second finds the stage green.
spec fn is_green(
  junction: Junction,
  cycles: [Judged],
  stage: StageId,
  second: Int,
  source: Source,
) -> Bool {
  if source is :planned { return is_due_green(junction, stage, second) }
  any judged in cycles { is_green_in(junction, cycles, judged, stage, second, source) }
}

spec fn is_green_in(
  junction: Junction,
  cycles: [Judged],
  judged: Judged,
  stage: StageId,
  second: Int,
  source: Source,
) -> Bool {
  span = judged.cycle.span
  if source is :repaired and judged.departs() {
    span.start <= second < span.end and is_repaired_green(junction, cycles, judged, stage, second)
  } else {
    is_logged_green(judged, stage, second)
  }
}

// It's as the plan that's due has it, unless the cycle is only off its beat.
spec fn is_repaired_green(
  junction: Junction,
  cycles: [Judged],
  departing: Judged,
  stage: StageId,
  second: Int,
) -> Bool {
  some(:plan(due)) = schedule.plan_due(junction, second) else return false
  plan = junction.plans.get(due) else return false
  :off_beat(lateness) =
    departing.verdict else return route.is_planned_green(junction, plan, stage, second)
  is_green_on_time(junction, cycles, plan, stage, second, lateness)
}

// It's what the junction showed `lateness` seconds later, if that moment is in a whole cycle.
spec fn is_green_on_time(
  junction: Junction,
  cycles: [Judged],
  plan: Plan,
  stage: StageId,
  second: Int,
  lateness: Int,
) -> Bool {
  if is_in_a_cycle(cycles, second + lateness) {
    any judged in cycles { is_logged_green(judged, stage, second + lateness) }
  } else {
    route.is_planned_green(junction, plan, stage, second)
  }
}

spec fn is_in_a_cycle(cycles: [Judged], second: Int) -> Bool {
  any judged in cycles { judged.cycle.span.start <= second < judged.cycle.span.end }
}

spec fn is_due_green(junction: Junction, stage: StageId, second: Int) -> Bool {
  some(:plan(due)) = schedule.plan_due(junction, second) else return false
  plan = junction.plans.get(due) else return false
  route.is_planned_green(junction, plan, stage, second)
}

spec fn is_logged_green(judged: Judged, stage: StageId, second: Int) -> Bool {
  any green in judged.cycle.greens {
    green.stage == stage and green.span.start <= second < green.span.end
  }
}

// There's a list for each junction, in order of time.
pub spec fn are_in_order(sheet: Sheet, cycles: [List<Judged>]) -> Bool {
  cycles.size == sheet.junctions.size
    and every of_junction in cycles { verdicts.are_in_order(of_junction) }
}

spec fn none_departs(cycles: [List<Judged>]) -> Bool {
  every of_junction in cycles {
    every judged in of_junction { not judged.departs() }
  }
}

proof fn repairs_change_nothing(sheet: Sheet, cycles: [List<Judged>], route: Route, span: Span) {
  spec repaired = everywhere(sheet, :repaired)
  spec logged = everywhere(sheet, :logged)
  claim if none_departs(cycles) {
    range_list(span.start, span.end)
        .count(second => meets_every_green(sheet, cycles, route, repaired, second))
      == range_list(span.start, span.end)
        .count(second => meets_every_green(sheet, cycles, route, logged, second))
  }

  if not none_departs(cycles) { return }
  prove every second in span.start..span.end {
    meets_every_green(sheet, cycles, route, repaired, second)
      == meets_every_green(sheet, cycles, route, logged, second)
  }
}

// Measures the window for driving through every junction on green, and what departures take from
// it.
import ./findings { Finding }
import ./local_time { day }
import ./route { Direction, Route, Stretch, planned_greens }
import ./sheet { Junction, Sheet, StageId }
import ./spans { Span, SpanSet }
import ./verdicts { Judged }

// Over fewer cycles than this, an average mostly shows where in a cycle the counting began.
pub const fewest_to_average = 3.0

// Where a junction's greens come from.
type Source =
  | planned
  | logged
  | repaired  // These are the logged ones, but as planned in each cycle that departs.

// What one departure does to the window if every other junction keeps to its plan. `planned` and
// `actual` count the seconds in which a driver could set off, over that many `cycles`.
pub data Effect { direction: Direction, cycles: F64 = 0, planned: Int = 0, actual: Int = 0 }

// The window of the whole corridor while these plans were due, counted in the same way. Traffic
// moves the greens even when nothing is wrong, so departures only cost `repaired - actual`.
pub data Window {
  plans: Text,
  direction: Direction,
  cycles: F64 = 0,
  planned: Int = 0,
  repaired: Int = 0,
  actual: Int = 0,
}

// `cycles` has a list for each junction. A direction that has no planned window to measure against
// is left out.
pub fn effects(
  sheet: Sheet,
  cycles: [List<Judged>],
  junction: Size,
  finding: Finding,
) -> List<Effect> {
  if sheet.junctions.size < 2 { return [] }
  departing = SpanSet.of(finding.members.map(i => cycles[junction][i].cycle.span))

  var measured = List<Effect>()
  for direction in Direction.all {
    route = Route.of(sheet, direction)
    var effect = Effect { direction }
    for span in departing.spans {
      for stretch in route.coordinated_stretches(
        sheet,
        span.shifted(-route.stops[junction].delay),
      ) {
        effect.cycles += cycles_in(stretch)
        effect.planned += clear_seconds(sheet, cycles, route, stretch, _ => :planned)
        effect.actual += clear_seconds(sheet, cycles, route, stretch, i => if i == junction {
          :logged
        } else {
          :planned
        })
      }
    }

    if effect.planned > 0 { measured.push(effect) }
  }

  measured
}

// Only counts the drives that would pass every junction during one of its logged cycles.
pub fn windows(sheet: Sheet, cycles: [List<Judged>]) -> List<Window> {
  if sheet.junctions.size < 2 { return [] }
  logged = cycles.map(of_junction => SpanSet.of(of_junction.map(judged => judged.cycle.span)))
  first = logged[0].spans.first() else return []
  last = logged[0].spans[logged[0].spans.size - 1]

  var by_plans = Map<(Text, Direction), Window>()
  for direction in Direction.all {
    route = Route.of(sheet, direction)
    all_departures = Span { start: first.start, end: last.end }.shifted(-route.stops[0].delay)
    for span in route.clear_departures(all_departures, logged).spans {
      for stretch in route.coordinated_stretches(sheet, span) {
        plans = plan_names(sheet, stretch)
        edit window = by_plans.get_or_insert((plans, direction), Window { plans, direction })
        window.cycles += cycles_in(stretch)
        window.planned += clear_seconds(sheet, cycles, route, stretch, _ => :planned)
        window.repaired += clear_seconds(sheet, cycles, route, stretch, _ => :repaired)
        window.actual += clear_seconds(sheet, cycles, route, stretch, _ => :logged)
      }
    }
  }

  by_plans.values().filter(window => window.cycles >= fewest_to_average)
}

fn plan_names(sheet: Sheet, stretch: Stretch) -> Text {
  names = List.filled_by(stretch.plans.size, i => sheet.junctions[i].plans[stretch.plans[i]].name)
  Set.of(names).keys().join(" / ")
}

fn cycles_in(stretch: Stretch) -> F64 { F64(stretch.departures.seconds()) / F64(stretch.cycle) }

fn clear_seconds(
  sheet: Sheet,
  cycles: [List<Judged>],
  route: Route,
  stretch: Stretch,
  source_for: fn(Size) -> Source,
) -> Int {
  proved require route.is_steady(sheet, stretch)

  var open = List<SpanSet>()
  for i, stop in route.stops {
    arrivals = stretch.departures.shifted(stop.delay)
    open.push(
      SpanSet.of(
        greens(sheet.junctions[i], cycles[i], stretch.plans[i], stop.stage, arrivals, source_for(i))
      )
    )
  }

  route.clear_departures(stretch.departures, open).seconds()
}

fn greens(
  junction: Junction,
  cycles: [Judged],
  plan: Size,
  stage: StageId,
  span: Span,
  source: Source,
) -> List<Span> {
  proved require span.end <= span.start - span.start.floor_mod(day) + day

  if source is :planned {
    return planned_greens(junction, junction.plans[plan], stage, span)
  }

  verdicts.during(cycles, span).flat_map(judged => {
    if source is :repaired and judged.departs() {
      planned_greens(junction, junction.plans[plan], stage, judged.cycle.span.within(span))
    } else {
      judged.cycle.greens.filter(green => green.stage == stage).map(green => green.span)
    }
  })
}

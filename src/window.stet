// Measures the window for driving through every junction on green, and what departures take from
// it.
import ./findings { Finding }
import ./greens { Source }
import ./route { Direction, Route, Stretch }
import ./sheet { Sheet }
import ./spans { Span, SpanSet }
import ./verdicts { Judged }

// Over fewer cycles than this, an average mostly shows where in a cycle the counting began.
pub const fewest_to_average = 3.0

// What one departure does to the window if every other junction keeps to its plan. It counts the
// seconds in which a driver could set off, over that many `cycles`, with this junction's greens
// from each `Source`. The report gives `on_street` "in place of" `without_departures`.
pub data Effect {
  direction: Direction,
  cycles: F64 = 0,
  without_departures: Int = 0,
  on_street: Int = 0,
}

// The window of the whole corridor while these plans were due, counted in the same way. It's one
// row of the report's table, and has a field for each `Source`.
pub data Window {
  plans: Text,
  direction: Direction,
  cycles: F64 = 0,
  approved: Int = 0,
  without_departures: Int = 0,
  on_street: Int = 0,
}

// Traffic moves the greens even when nothing is wrong, so the loss isn't counted from `approved`.
pub fn Window.lost(self) -> Int { @without_departures - @on_street }

// `cycles` has a list for each junction. A direction that would have no window without the
// departure is left out. So are cycles from blinker hours, even if the last runs on into a plan's.
pub fn effects(
  sheet: Sheet,
  cycles: [List<Judged>],
  junction: Size,
  finding: Finding,
) -> List<Effect> {
  proved require are_in_order(sheet, cycles)

  if sheet.junctions.size < 2 or finding.cause is :not_on_blinker { return [] }
  departing = SpanSet.of(finding.members.map(i => cycles[junction][i].cycle.span))
  without_departures = only_at(sheet, junction, :without_departures)
  on_street = only_at(sheet, junction, :on_street)

  var measured = List<Effect>()
  for direction in Direction.all {
    route = Route.of(sheet, direction)
    var effect = Effect { direction }
    for span in departing.spans {
      for stretch in route.coordinated_stretches(
        sheet,
        span.shifted(-route.stops[junction].delay),
      ) {
        effect.cycles += cycles_in(stretch)
        effect.without_departures += clear_seconds(
          sheet, cycles, route, stretch, without_departures,
        )
        effect.on_street += clear_seconds(sheet, cycles, route, stretch, on_street)
      }
    }

    if effect.without_departures > 0 { measured.push(effect) }
  }

  measured
}

// Only counts the drives that would pass every junction during one of its logged cycles.
pub fn windows(sheet: Sheet, cycles: [List<Judged>]) -> List<Window> {
  proved require are_in_order(sheet, cycles)

  // Traffic is never blamed: if no cycle departs, nothing is lost.
  claim if none_departs(cycles) {
    every window in result { window.without_departures == window.on_street }
  }

  if sheet.junctions.size < 2 { return [] }
  approved = everywhere(sheet, :approved)
  without_departures = everywhere(sheet, :without_departures)
  on_street = everywhere(sheet, :on_street)

  logged = cycles.map(of_junction => SpanSet.of(of_junction.map(judged => judged.cycle.span)))
  first = logged[0].spans.first() else return []
  last = logged[0].spans[logged[0].spans.size - 1]

  var by_plans = Map<(Text, Direction), Window>()
  for direction in Direction.all {
    invariant if none_departs(cycles) {
      every _, total in by_plans { total.without_departures == total.on_street }
    }

    route = Route.of(sheet, direction)
    all_departures = Span { start: first.start, end: last.end }.shifted(-route.stops[0].delay)
    for span in route.clear_departures(all_departures, logged).spans {
      for stretch in route.coordinated_stretches(sheet, span) {
        invariant if none_departs(cycles) {
          every _, total in by_plans { total.without_departures == total.on_street }
        }

        proof only_departures_lose(sheet, cycles, route, stretch.departures)
        plans = plan_names(sheet, stretch)
        edit window = by_plans.get_or_insert((plans, direction), Window { plans, direction })
        window.cycles += cycles_in(stretch)
        window.approved += clear_seconds(sheet, cycles, route, stretch, approved)
        window.without_departures += clear_seconds(
          sheet, cycles, route, stretch, without_departures,
        )
        window.on_street += clear_seconds(sheet, cycles, route, stretch, on_street)
      }
    }
  }

  by_plans.values().filter(window => window.cycles >= fewest_to_average)
}

fn plan_names(sheet: Sheet, stretch: Stretch) -> Text {
  names = List.filled_by(stretch.plans.size, i => sheet.junctions[i].plans[stretch.plans[i]].name)
  Set.of(names).keys().join(" / ")
}

fn everywhere(sheet: Sheet, source: Source) -> List<Source> {
  List.filled(sheet.junctions.size, source)
}

// Every other junction is as approved.
fn only_at(sheet: Sheet, junction: Size, source: Source) -> List<Source> {
  var sources = everywhere(sheet, :approved)
  sources[junction] = source
  sources
}

fn cycles_in(stretch: Stretch) -> F64 { F64(stretch.departures.seconds()) / F64(stretch.cycle) }

fn clear_seconds(
  sheet: Sheet,
  cycles: [List<Judged>],
  route: Route,
  stretch: Stretch,
  sources: [Source],  // There's one for each junction.
) -> Int {
  proved require route.is_steady(sheet, stretch) and route.stops.size == sheet.junctions.size
  proved require are_in_order(sheet, cycles) and sources.size == sheet.junctions.size

  // It counts just the seconds in which a driver who sets off meets a green at every junction.
  claim result == range_list(stretch.departures.start, stretch.departures.end)
    .count(second => meets_every_green(sheet, cycles, route, sources, second))

  var open = List<SpanSet>()
  for i, stop in route.stops {
    invariant open.size == i
    invariant every j in 0..i {
      every second in stretch.departures.start..stretch.departures.end {
        open[j].has(second + route.stops[j].delay) == greens.is_green(
          sheet.junctions[j],
          cycles[j],
          route.stops[j].stage,
          second + route.stops[j].delay,
          sources[j],
        )
      }
    }

    arrivals = stretch.departures.shifted(stop.delay)
    open.push(
      SpanSet.of(
        greens.during(
          sheet.junctions[i],
          cycles[i],
          stretch.plans[i],
          stop.stage,
          arrivals,
          sources[i],
        )
      )
    )
  }

  clear = route.clear_departures(stretch.departures, open)
  proof spans.seconds_are_counted(clear, stretch.departures.start, stretch.departures.end)
  clear.seconds()
}

spec fn meets_every_green(
  sheet: Sheet,
  cycles: [List<Judged>],
  route: Route,
  sources: [Source],
  departure: Int,
) -> Bool {
  every i, stop in route.stops {
    i < min(sheet.junctions.size, min(cycles.size, sources.size))
      and greens.is_green(
        sheet.junctions[i],
        cycles[i],
        stop.stage,
        departure + stop.delay,
        sources[i],
      )
  }
}

// There's a list for each junction, in order of time.
pub spec fn are_in_order(sheet: Sheet, cycles: [List<Judged>]) -> Bool {
  cycles.size == sheet.junctions.size
    and every of_junction in cycles { verdicts.are_in_order(of_junction) }
}

spec fn none_departs(cycles: [List<Judged>]) -> Bool {
  every of_junction in cycles {
    every judged in of_junction { not judged.departs() }
  }
}

proof fn only_departures_lose(sheet: Sheet, cycles: [List<Judged>], route: Route, span: Span) {
  spec without_departures = everywhere(sheet, :without_departures)
  spec on_street = everywhere(sheet, :on_street)
  claim if none_departs(cycles) {
    range_list(span.start, span.end)
        .count(second => meets_every_green(sheet, cycles, route, without_departures, second))
      == range_list(span.start, span.end)
        .count(second => meets_every_green(sheet, cycles, route, on_street, second))
  }

  if not none_departs(cycles) { return }
  prove every second in span.start..span.end {
    meets_every_green(sheet, cycles, route, without_departures, second)
      == meets_every_green(sheet, cycles, route, on_street, second)
  }
}

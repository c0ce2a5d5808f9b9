// A drive along the whole corridor at its design speed.
import ./local_time { since_midnight }
import ./schedule
import ./sheet { Junction, Plan, PlanId, Sheet, StageId }
import ./spans { Span, SpanSet }

// Outbound passes the junctions in the sheet's order.
pub type Direction = outbound | inbound

// `delay` is the time from the route's first junction to this one.
pub data Stop { stage: StageId, delay: Int }

// `stops` is in the sheet's order, whatever the direction. `seconds` is the time for the whole
// drive.
pub data Route { stops: List<Stop>, seconds: Int }

pub fn Route.of(sheet: Sheet, direction: Direction) -> Route {
  origin = sheet.junctions[if direction is :outbound { 0 } else { sheet.junctions.size - 1 }]
  stops = sheet.junctions.map(junction => Stop {
    stage: if direction is :outbound { junction.outbound } else { junction.inbound },
    delay: sheet.driving_time((junction.position_m - origin.position_m).abs()),
  })

  Route { stops, seconds: max(stops[0].delay, stops[stops.size - 1].delay) }
}

// The seconds in `departures` at which a driver can set off and find every junction open. `open`
// has each junction's times.
pub fn Route.clear_departures(self, departures: Span, open: [SpanSet]) -> SpanSet {
  require open.size == @stops.size

  claim every second: Int {
    result.has(second)
      == (departures.start <= second < departures.end
        and every i, stop in @stops { open[i].has(second + stop.delay) })
  }

  var clear = SpanSet.of([departures])
  for at, stop in @stops { clear = clear.meeting(open[at], stop.delay) }

  clear
}

// Departures whose whole drive is under one set of coordinated plans, which has one for each
// junction. `cycle` is the longest of their cycles.
pub data Stretch { departures: Span, plans: List<PlanId>, cycle: Int }

// Only in these does the sheet promise a window.
pub fn Route.coordinated_stretches(self, sheet: Sheet, departures: Span) -> List<Stretch> {
  var stretches = List<Stretch>(), start = departures.start
  while start < departures.end {
    periods = sheet.junctions.map(junction => schedule.period_at(junction, start))
    end = periods.map(period => period.span.end).min() else panic("a sheet has a junction")
    plans = periods.map(period => period.plan)
    cycles = List.filled_by(plans.size, i => sheet.junctions[i].plans[plans[i]].coordination?.cycle)
    span = Span { start, end: min(departures.end, end - @seconds) }
    if span.seconds() > 0 and not cycles.has(none) {
      cycle = cycles.filter_map(length => length).max() else panic("a sheet has a junction")
      stretches.push(Stretch { departures: span, plans, cycle })
    }

    start = end
  }

  stretches
}

// When a coordinated plan, with no traffic to move it, shows this stage green during a span that's
// within one day.
pub fn planned_greens(junction: Junction, plan: Plan, stage: StageId, span: Span) -> List<Span> {
  fixed = plan.coordination else panic("only a coordinated plan says when its greens are")
  turn = plan.greens.find_where(allowance => allowance.stage == stage) else return []
  into_cycle =
    plan.greens[..turn].sum(earlier => earlier.seconds + junction.stages[earlier.stage].clearance())
  anchor = if fixed.anchor is :end { plan.greens[0].seconds } else { 0 }
  one_start = span.start - since_midnight(span.start) + fixed.offset - anchor + into_cycle

  var greens = List<Span>(), start = span.start - (span.start - one_start).floor_mod(fixed.cycle)
  while start < span.end {
    greens.push(Span { start, end: start + plan.greens[turn].seconds }.within(span))
    start += fixed.cycle
  }

  greens.filter(green => green.seconds() > 0)
}

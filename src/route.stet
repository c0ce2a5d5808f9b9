// A drive along the whole corridor at its design speed.
import ./local_time { day, since_midnight }
import ./schedule
import ./sheet { Junction, Plan, PlanId, Sheet, StageId }
import ./spans { Span, SpanSet }

// Outbound passes the junctions in the sheet's order.
pub type Direction = outbound | inbound

// `delay` is the time from the route's first junction to this one.
pub data Stop { stage: StageId, delay: Int }

// `stops` is in the sheet's order, whatever the direction. `seconds` is the time for the whole
// drive.
pub type Route { pub readonly stops: List<Stop>, pub readonly seconds: Int }
  claim @seconds >= 0 and every stop in @stops { 0 <= stop.delay <= @seconds }

pub fn Route.of(sheet: Sheet, direction: Direction) -> Route {
  claim result.stops.size == sheet.junctions.size
  claim every i, stop in result.stops {
    junction = sheet.junctions[i]
    entrance = sheet.junctions[if direction is :inbound { sheet.junctions.size - 1 } else { 0 }]
    stop.stage == (if direction is :inbound { junction.inbound } else { junction.outbound })
      and stop.delay == sheet.driving_time((junction.position_m - entrance.position_m).abs())
  }

  origin = sheet.junctions[if direction is :outbound { 0 } else { sheet.junctions.size - 1 }]
  stops = sheet.junctions.map(junction => Stop {
    stage: if direction is :outbound { junction.outbound } else { junction.inbound },
    delay: sheet.driving_time((junction.position_m - origin.position_m).abs()),
  })

  Route { stops, seconds: stops.map(stop => stop.delay).max() else panic("a sheet has a junction") }
}

// The seconds in `departures` at which a driver can set off and find every junction open. `open`
// has each junction's times.
pub fn Route.clear_departures(self, departures: Span, open: [SpanSet]) -> SpanSet {
  require open.size == @stops.size

  claim every second: Int {
    result.has(second)
      == (departures.start <= second < departures.end
        and every i, stop in @stops { open[i].has(second + stop.delay) })
  }

  var clear = SpanSet.of([departures])
  for at, stop in @stops { clear = clear.meeting(open[at], stop.delay) }

  clear
}

// Departures whose whole drive is under one set of coordinated plans, which has one for each
// junction. `cycle` is the longest of their cycles.
pub data Stretch { departures: Span, plans: List<PlanId>, cycle: Int }

// Only in these does the sheet promise a window.
pub fn Route.coordinated_stretches(self, sheet: Sheet, departures: Span) -> List<Stretch> {
  claim every stretch in result { @is_steady(sheet, stretch) }

  // No departure is from outside `departures`, or is in two stretches.
  claim every i, stretch in result {
    departures.start <= stretch.departures.start < stretch.departures.end <= departures.end
      and every earlier in result[..i] { earlier.departures.end <= stretch.departures.start }
  }

  var stretches = List<Stretch>(), start = departures.start
  while start < departures.end {
    invariant every stretch in stretches { @is_steady(sheet, stretch) }
    invariant start >= departures.start
    invariant every i, stretch in stretches {
      departures.start
          <= stretch.departures.start
          < stretch.departures.end
          <= min(start, departures.end)
        and every earlier in stretches[..i] { earlier.departures.end <= stretch.departures.start }
    }

    periods = sheet.junctions.map(junction => schedule.period_at(junction, start))
    end = periods.map(period => period.span.end).min() else panic("a sheet has a junction")
    cycles =
      List.filled_by(periods.size, i => sheet.junctions[i].coordination_of(periods[i].due)?.cycle)
    span = Span { start, end: min(departures.end, end - @seconds) }
    if span.seconds() > 0 and not cycles.has(none) {
      cycle = cycles.filter_map(length => length).max() else panic("a sheet has a junction")
      plans = periods.map(period => {
        :plan(plan) = period.due else panic("the blinker has no cycle")
        plan
      })

      stretches.push(Stretch { departures: span, plans, cycle })
    }

    start = end
  }

  stretches
}

// From the first departure to the last arrival, it's one day, and the stretch's plans are due.
pub spec fn Route.is_steady(self, sheet: Sheet, stretch: Stretch) -> Bool {
  start = stretch.departures.start
  end = stretch.departures.end + @seconds
  start < stretch.departures.end
    and end <= start - start.floor_mod(day) + day
    and stretch.plans.size == sheet.junctions.size
    and every i, junction in sheet.junctions {
      every second in start..end {
        schedule.plan_due(junction, second) == :plan(stretch.plans[i])
      }
    }
}

// When a coordinated plan, with no traffic to move it, shows this stage green during a span that's
// within one day.
pub fn planned_greens(junction: Junction, plan: Plan, stage: StageId, span: Span) -> List<Span> {
  proved require span.end <= span.start - span.start.floor_mod(day) + day

  claim every second: Int {
    spans.covers(result, second)
      == (span.start <= second < span.end and is_planned_green(junction, plan, stage, second))
  }

  fixed = plan.coordination else panic("only a coordinated plan says when its greens are")
  turn = plan.greens.find_where(allowance => allowance.stage == stage) else return []
  into_cycle =
    plan.greens[..turn].sum(earlier => earlier.seconds + junction.stages[earlier.stage].clearance())
  anchor = if fixed.anchor is :end { plan.greens[0].seconds } else { 0 }
  one_start = span.start - since_midnight(span.start) + fixed.offset - anchor + into_cycle

  var greens = List<Span>(), start = span.start - (span.start - one_start).floor_mod(fixed.cycle)
  prove every second in span.start..span.end {
    is_planned_green(junction, plan, stage, second)
      == ((second - one_start).floor_mod(fixed.cycle) < plan.greens[turn].seconds)
  }

  while start < span.end {
    invariant (start - one_start).floor_mod(fixed.cycle) == 0
    invariant every second: Int {
      if spans.covers(greens, second) {
        span.start <= second < span.end
          and (second - one_start).floor_mod(fixed.cycle) < plan.greens[turn].seconds
      }
    }

    invariant every second in span.start..min(start, span.end) {
      if (second - one_start).floor_mod(fixed.cycle) < plan.greens[turn].seconds {
        spans.covers(greens, second)
      }
    }

    greens.push(Span { start, end: start + plan.greens[turn].seconds }.within(span))
    start += fixed.cycle
  }

  greens.filter(green => green.seconds() > 0)
}

// Whether the sheet has this stage green in this second, if the plan runs with no traffic.
pub spec fn is_planned_green(junction: Junction, plan: Plan, stage: StageId, second: Int) -> Bool {
  fixed = plan.coordination else return false
  turn = plan.greens.find_where(allowance => allowance.stage == stage) else return false
  main_starts = match fixed.anchor {
    :start => fixed.offset
    :end => fixed.offset - plan.greens[0].seconds
  }

  green_starts = main_starts + seconds_before(junction, plan, turn)
  (second.floor_mod(day) - green_starts).floor_mod(fixed.cycle) < plan.greens[turn].seconds
}

// The greens, ambers and all-reds of the plan's first `turns` stages.
spec fn seconds_before(junction: Junction, plan: Plan, turns: Int) -> Int {
  plan.greens[..turns.clamp(0, plan.greens.size)].sum(allowance => {
    allowance.seconds
      + if junction.stages.get(allowance.stage) is some(stage) {
        stage.amber + stage.all_red
      } else {
        0
      }
  })
}

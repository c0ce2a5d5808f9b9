// Names the likely cause of each episode of departing cycles.
import ./drift { Trend }
import ./episodes { Episode }
import ./limits { Breach }
import ./sheet { Junction, Leeway, PlanId }
import ./spans { Span }
import ./verdicts { Judged }
import ./wrong_plans { MistimedChange }

pub type Cause =
  | wrong_plan(running: PlanId)
  | late_change(MistimedChange)
  | early_change(MistimedChange)
  | clock_drift(Trend)
  | clock_offset(lateness: Int)
  | clock_wander(earliest: Int, latest: Int)  // The error moved, but shows no one rate.
  | manual_control
  | unapproved_timing  // The controller is regular, but its timings aren't on the sheet.
  | outside_limits     // There's too little to suggest a cause.
  | not_on_blinker

// `members` has the positions of the departing cycles, and `span` runs from the first to the last.
// `worst` is the gravest breach of the limits of the plans that were due. `timetable` is one
// that wasn't due, but would account for a plan that ran out of turn.
pub data Finding {
  cause: Cause,
  span: Span,
  members: List<Size>,
  worst: Breach?,
  timetable: Size? = none,
}

// It takes this many cycles to show a pattern, or the lack of one.
const pattern_cycles = 3

// A constable misses the limits by at least this many seconds, which a slip of a setting seldom
// does.
const manual_excess = 20

pub fn find(junction: Junction, cycles: [Judged], leeway: Leeway) -> List<Finding> {
  claim every i: Int {
    result.sum(finding => finding.members.count(member => member == i))
      == if cycles.get(i) is some(judged) and judged.departs() { 1 } else { 0 }
  }

  claim every finding in result { keeps_blinker_hours_apart(finding, cycles) }

  episodes.gather(junction, cycles, leeway.tolerance)
    .map(episode => explain(junction, cycles, episode, leeway))
}

// A NOT ON BLINKER counts only cycles that have that verdict, and no other finding counts any.
pub spec fn keeps_blinker_hours_apart(finding: Finding, cycles: [Judged]) -> Bool {
  every member in finding.members {
    member < cycles.size
      and (finding.cause is :not_on_blinker) == (cycles[member].verdict is :not_on_blinker)
  }
}

fn explain(junction: Junction, cycles: [Judged], episode: Episode, leeway: Leeway) -> Finding {
  claim result.members == episode.members
  claim (result.cause is :not_on_blinker) == (episode.kind is :not_on_blinker)

  members = episode.members.map(i => cycles[i])
  span = Span { start: members[0].cycle.span.start, end: members[members.size - 1].cycle.span.end }
  breaches = members.map(judged => breaches_of(junction, judged, leeway.tolerance))
  cause: Cause = match episode.kind {
    :wrong_plan(running) => wrong_plan_cause(junction, cycles, running, span)
    :off_beat => clock_cause(episode, leeway.tolerance)
    :unexplained => unplanned_cause(members, breaches, leeway.tolerance)
    :not_on_blinker => :not_on_blinker
  }

  worst = breaches.flat_map(of_cycle => of_cycle).max_by(gravity)
  timetable = if episode.kind is :wrong_plan(_) {
    wrong_plans.matching_timetable(junction, cycles, span, leeway.changeover)
  } else {
    none
  }

  Finding { cause, span, members: episode.members, worst, timetable }
}

fn breaches_of(junction: Junction, judged: Judged, tolerance: Int) -> List<Breach> {
  :plan(due) = judged.due else return []  // The blinker has no limits.
  limits.breaches(junction, junction.plans[due], judged.cycle, tolerance)
}

fn wrong_plan_cause(junction: Junction, cycles: [Judged], running: PlanId, span: Span) -> Cause {
  if wrong_plans.late_change(junction, cycles, running, span) is some(change) {
    return :late_change(change)
  }

  if wrong_plans.early_change(junction, cycles, running, span) is some(change) {
    return :early_change(change)
  }

  :wrong_plan(running)
}

fn clock_cause(episode: Episode, tolerance: Int) -> Cause {
  // Jitter aside, the clock was never further out, or less far, than the report will say.
  spec jitter = max(2 * tolerance, 1)
  claim every reading in episode.readings {
    match result {
      :clock_offset(lateness) => (reading.lateness - lateness).abs() <= jitter
      :clock_drift(trend) => if trend.first.at <= reading.at <= trend.last.at {
        min(trend.first.lateness, trend.last.lateness) - jitter
          <= reading.lateness
          <= max(trend.first.lateness, trend.last.lateness) + jitter
      } else {
        true
      }
      :clock_wander(earliest, latest) => earliest <= reading.lateness <= latest
      else => true
    }
  }

  if episode.readings.size < pattern_cycles { return :outside_limits }
  trend = Trend.of(episode.readings)
  slack = limits.beat_slack(tolerance)
  if trend.is_drifting(tolerance) {
    if not episode.readings.any(reading => trend.is_left_by(reading, slack)) {
      return :clock_drift(trend)
    }
  } else if episode.readings.all(
    reading => (reading.lateness - trend.last.lateness).abs() <= slack
  ) {
    return :clock_offset(trend.last.lateness)
  }

  errors = episode.readings.map(reading => reading.lateness).sorted()
  :clock_wander(errors[0], errors[errors.size - 1])
}

// `breaches` has a list for each of the cycles.
fn unplanned_cause(cycles: [Judged], breaches: [List<Breach>], tolerance: Int) -> Cause {
  all_breaches = breaches.flat_map(of_cycle => of_cycle)
  if cycles.size < pattern_cycles {
    return if all_breaches.any(is_hold) { :manual_control } else { :outside_limits }
  }

  if is_regular(cycles, breaches, tolerance) { return :unapproved_timing }
  is_grave = all_breaches.any(breach => gravity(breach) >= manual_excess)
  if is_grave { :manual_control } else { :outside_limits }
}

// A machine repeats itself, in its beat or in how it breaks the limits. A person doesn't.
fn is_regular(cycles: [Judged], breaches: [List<Breach>], tolerance: Int) -> Bool {
  lengths = cycles.map(judged => judged.cycle.span.seconds())
  ends = cycles.map(judged => judged.cycle.greens[0].span.end)
  end_to_end = List.filled_by(ends.size - 1, i => ends[i + 1] - ends[i])

  // The middle cycle's breaches stand for the usual ones, and no other cycle's are tried. So if the
  // middle one is odd, it doesn't count that all the rest break the limits in the same way.
  middle = breaches[breaches.size / 2]

  alike = [
    count_near_median(lengths, limits.beat_slack(tolerance)),
    count_near_median(end_to_end, limits.beat_slack(tolerance)),
    if middle.is_empty() { 0 } else { breaches.count(of_cycle => of_cycle == middle) },
  ]
  alike.any(count => count >= pattern_cycles and 3 * count >= 2 * cycles.size)
}

fn count_near_median(values: [Int], slack: Int) -> Int {
  median = values.sorted()[values.size / 2]
  values.count(value => (value - median).abs() <= slack)
}

fn is_hold(breach: Breach) -> Bool {
  breach is :too_long(..) | :held_clearance(..) and gravity(breach) >= limits.hold_excess
}

// How many seconds a breach is outside the limits. Leaving the order of the stages looks manual.
fn gravity(breach: Breach) -> Int {
  match breach {
    :too_long(_, seconds, max) => seconds - max
    :held_clearance(_, seconds, minimum) => seconds - minimum
    :too_short(_, seconds, min) => min - seconds
    :out_of_turn(_) | :skipped(_) => manual_excess
  }
}

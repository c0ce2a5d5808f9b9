// Everything that's learned by comparing the logs with the sheet.
import ./cycles { Cycle, Gap }
import ./findings { Finding }
import ./history { History }
import ./off_time
import ./safety { Interval }
import ./safety_spec
import ./schedule
import ./sheet { Junction, Sheet }
import ./spans { Span, SpanSet }
import ./unchecked { Run }
import ./verdicts { Judged }
import ./window { Effect, Window }

pub data JunctionAudit {
  cycles: List<Judged>,
  gaps: List<Gap>,
  unchecked: List<Run>,
  findings: List<Finding>,
  short_intervals: List<Interval>,
  effects: List<List<Effect>> = [],  // There's a list for each finding.
}

// The off time that isn't approved, with a span for each fault.
pub fn JunctionAudit.signal_off(self) -> SpanSet { off_time.faults_among(@gaps) }

// `junctions` is in the sheet's order.
pub data Audit { junctions: List<JunctionAudit>, windows: List<Window> }

pub fn run(sheet: Sheet, histories: [History]) -> Audit {
  require histories.size == sheet.junctions.size

  claim result.junctions.size == histories.size
  claim every i, found in result.junctions {
    keeps_the_rules(found, sheet.junctions[i], histories[i], sheet)
  }

  // The harm that an exit code of 0 must never do: vouch for a long stretch that nobody looked at.
  claim if result.exit_code() == 0 {
    every i, found in result.junctions { is_checked_throughout(found, histories[i], sheet) }
  }

  // Nor may a signal be off, even for a second, far from any blinker hours without it being a
  // fault.
  claim if result.exit_code() != 1 {
    every i, history in histories {
      is_only_off_near_blinker_hours(sheet.junctions[i], history, sheet)
    }
  }

  // A controller that's getting back into step just after it was off is never blamed for that.
  claim every i, found in result.junctions {
    spares_restarts(found, sheet.junctions[i], histories[i], sheet)
  }

  // And one that was never off is never let off as restarting.
  claim every i, found in result.junctions {
    found.cycles.all(judged => judged.verdict is not :restarting)
      or any change in histories[i].changes { change.signal is :off }
  }

  var junctions =
    List.filled_by(histories.size, i => audit_junction(sheet, sheet.junctions[i], histories[i]))

  judged = junctions.map(junction => junction.cycles)
  for index, edit junction in junctions {
    junction.effects =
      junction.findings.map(finding => window.effects(sheet, judged, index, finding))
  }

  prove every i, found in junctions {
    if found.unchecked.is_empty() { is_checked_throughout(found, histories[i], sheet) }
  } by {
    nothing_listed_means_checked(found, sheet.junctions[i], histories[i], sheet)
  }

  Audit { junctions, windows: window.windows(sheet, judged) }
}

fn audit_junction(sheet: Sheet, junction: Junction, history: History) -> JunctionAudit {
  claim keeps_the_rules(result, junction, history, sheet)
  claim verdicts.are_in_order(result.cycles)

  (complete, unmarked) = cycles.separate(cycles.divide(history, sheet.max_silence))
  gaps = off_time.judge(junction, unmarked, sheet.leeway)
  judged = verdicts.judge(junction, complete, gaps, sheet.leeway)
  JunctionAudit {
    findings: findings.find(junction, judged, sheet.leeway),
    unchecked: unchecked.runs(history.changes, gaps, not judged.is_empty(), sheet.max_silence),
    cycles: judged,
    gaps,
    short_intervals: safety.short_intervals(junction, history.changes, sheet.max_silence),
  }
}

// What one junction's audit has to say for the rules in NOTES.md on logged time, allowed variation,
// short intervals, departures, restarts, off time and unchecked time.
spec fn keeps_the_rules(
  found: JunctionAudit,
  junction: Junction,
  history: History,
  sheet: Sheet,
) -> Bool {
  each_second_is_placed = every second: Int {
    found.cycles.count(judged => judged.cycle.span.has(second))
        + found.gaps.count(gap => gap.span.has(second))
      == if cycles.is_logged(history.changes, second) { 1 } else { 0 }
  }

  each_cycle_is_as_logged = every cycle: Cycle {
    found.cycles.map(judged => judged.cycle).has(cycle)
      == cycles.is_logged_cycle(history.changes, cycle, sheet.max_silence)
  }

  each_verdict_is_fair = every judged in found.cycles {
    verdicts.is_fair(junction, judged, found.gaps, sheet.leeway)
  }

  each_short_interval_is_listed = every interval: Interval {
    found.short_intervals.has(interval)
      == safety_spec.is_short_in(junction, history.changes, sheet.max_silence, interval)
  }

  each_departure_is_counted = every i: Int {
    found.findings.sum(finding => finding.members.count(member => member == i))
      == if found.cycles.get(i) is some(judged) and judged.departs() { 1 } else { 0 }
  }

  each_long_run_is_listed = unchecked.are_the_runs(
    found.unchecked.map(run => run.span),
    found.gaps,
    if found.cycles.size > 0 { sheet.max_silence } else { 0 },
  )

  blinker_hours_count_apart = every finding in found.findings {
    findings.keeps_blinker_hours_apart(finding, found.cycles)
  }

  off_time_is_as_logged = every second: Int {
    cycles.is_in_off_gap(found.gaps, second) == cycles.is_off_time(history.changes, second)
  }

  each_second_is_placed
    and each_long_run_is_listed
    and each_cycle_is_as_logged
    and each_verdict_is_fair
    and each_short_interval_is_listed
    and each_departure_is_counted
    and blinker_hours_count_apart
    and off_time_is_as_logged
    and off_time.are_judged(found.gaps, junction, sheet.leeway)
}

// Every logged stretch that's longer than `max_silence` meets a cycle that was judged, or off
// time.
spec fn is_checked_throughout(found: JunctionAudit, history: History, sheet: Sheet) -> Bool {
  every stretch: Span {
    if is_long_and_logged(stretch, history, sheet) {
      meets_a_cycle(found, stretch) or meets_off_time(found, stretch)
    }
  }
}

spec fn is_long_and_logged(stretch: Span, history: History, sheet: Sheet) -> Bool {
  stretch.end - stretch.start > sheet.max_silence
    and cycles.is_logged(history.changes, stretch.start)
    and cycles.is_logged(history.changes, stretch.end - 1)
}

spec fn meets_a_cycle(found: JunctionAudit, stretch: Span) -> Bool {
  any judged in found.cycles {
    judged.cycle.span.start < stretch.end and stretch.start < judged.cycle.span.end
  }
}

spec fn meets_off_time(found: JunctionAudit, stretch: Span) -> Bool {
  any gap in found.gaps {
    gap.is_off() and gap.span.start < stretch.end and stretch.start < gap.span.end
  }
}

spec fn is_only_off_near_blinker_hours(junction: Junction, history: History, sheet: Sheet) -> Bool {
  every second: Int {
    not cycles.is_off_time(history.changes, second)
      or any near in second - sheet.leeway.changeover..=second + sheet.leeway.tolerance {
        schedule.is_blinker_due(junction, near)
      }
  }
}

// No finding counts a cycle that only stretches or trims its greens, if some off time had its last
// second in the `changeover` before it.
spec fn spares_restarts(
  found: JunctionAudit,
  junction: Junction,
  history: History,
  sheet: Sheet,
) -> Bool {
  every i, judged in found.cycles {
    start = judged.cycle.span.start
    was_just_off = any second in start - sheet.leeway.changeover..start {
      cycles.is_off_time(history.changes, second)
        and not cycles.is_off_time(history.changes, second + 1)
    }

    is_blamed = judged.departs() or any finding in found.findings { finding.members.has(i) }
    not (is_blamed
      and was_just_off
      and verdicts.only_stretches_or_trims(junction, judged.cycle, judged.due))
  }
}

proof fn nothing_listed_means_checked(
  found: JunctionAudit,
  junction: Junction,
  history: History,
  sheet: Sheet,
) {
  require keeps_the_rules(found, junction, history, sheet)

  claim if found.unchecked.is_empty() { is_checked_throughout(found, history, sheet) }

  prove every stretch: Span {
    if is_long_and_logged(stretch, history, sheet)
        and not meets_a_cycle(found, stretch)
        and not meets_off_time(found, stretch) {
      unchecked.is_all_unchecked(found.gaps, stretch)
    }
  }
}

pub fn Audit.exit_code(self) -> u8 {
  if @has_faults() { return 1 }
  if @junctions.all(junction => junction.unchecked.is_empty()) { 0 } else { 4 }
}

fn Audit.has_faults(self) -> Bool {
  claim result == any found in @junctions {
    found.findings.size > 0
      or any gap in found.gaps { gap.reason is :signal_off }
      or any short in found.short_intervals { short.is_confirmed }
  }

  @junctions.any(
    junction => junction.short_intervals.any(short => short.is_confirmed)
      or not junction.findings.is_empty()
      or junction.gaps.any(gap => gap.reason is :signal_off)
  )
}

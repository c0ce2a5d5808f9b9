// Everything that's learned by comparing the logs with the sheet.
import ./cycles { Cycle, Gap }
import ./findings { Finding }
import ./history { History }
import ./safety { Interval }
import ./sheet { Junction, Sheet }
import ./verdicts { Judged }
import ./window { Effect, Window }

pub data JunctionAudit {
  cycles: List<Judged>,
  gaps: List<Gap>,
  findings: List<Finding>,
  short_intervals: List<Interval>,
  effects: List<List<Effect>> = [],  // There's a list for each finding.
}

// `junctions` is in the sheet's order.
pub data Audit { junctions: List<JunctionAudit>, windows: List<Window> }

pub fn run(sheet: Sheet, histories: [History]) -> Audit {
  require histories.size == sheet.junctions.size

  claim result.junctions.size == histories.size
  claim every i, found in result.junctions {
    keeps_the_rules(found, sheet.junctions[i], histories[i], sheet)
  }

  var junctions =
    List.filled_by(histories.size, i => audit_junction(sheet, sheet.junctions[i], histories[i]))

  judged = junctions.map(junction => junction.cycles)
  for index, edit junction in junctions {
    junction.effects =
      junction.findings.map(finding => window.effects(sheet, judged, index, finding))
  }

  Audit { junctions, windows: window.windows(sheet, judged) }
}

fn audit_junction(sheet: Sheet, junction: Junction, history: History) -> JunctionAudit {
  claim keeps_the_rules(result, junction, history, sheet)
  claim verdicts.are_in_order(result.cycles)

  (complete, gaps) = cycles.separate(cycles.divide(history, sheet.max_silence))
  judged = verdicts.judge(junction, complete, sheet.leeway)
  JunctionAudit {
    findings: findings.find(junction, judged, sheet.leeway),
    cycles: judged,
    gaps,
    short_intervals: safety.short_intervals(junction, history.changes),
  }
}

// The first four rules in NOTES.md.
spec fn keeps_the_rules(
  found: JunctionAudit,
  junction: Junction,
  history: History,
  sheet: Sheet,
) -> Bool {
  each_second_is_placed = every second: Int {
    found.cycles.count(judged => judged.cycle.span.has(second))
        + found.gaps.count(gap => gap.span.has(second))
      == if cycles.is_logged(history.changes, second) { 1 } else { 0 }
  }

  each_cycle_is_as_logged = every cycle: Cycle {
    found.cycles.map(judged => judged.cycle).has(cycle)
      == cycles.is_logged_cycle(history.changes, cycle, sheet.max_silence)
  }

  each_verdict_is_fair = every judged in found.cycles {
    verdicts.is_fair(junction, judged, sheet.leeway)
  }

  each_short_interval_is_listed = every interval: Interval {
    found.short_intervals.has(interval) == safety.is_short_in(junction, history.changes, interval)
  }

  each_departure_is_counted = every i: Int {
    found.findings.sum(finding => finding.members.count(member => member == i))
      == if found.cycles.get(i) is some(judged) and judged.departs() { 1 } else { 0 }
  }

  each_second_is_placed
    and each_cycle_is_as_logged
    and each_verdict_is_fair
    and each_short_interval_is_listed
    and each_departure_is_counted
}

pub fn Audit.has_faults(self) -> Bool {
  claim result == any found in @junctions { found.short_intervals.size + found.findings.size > 0 }

  @junctions.any(
    junction => not junction.short_intervals.is_empty() or not junction.findings.is_empty()
  )
}

// Everything that's learned by comparing the logs with the sheet.
import ./cycles { Gap }
import ./findings { Finding }
import ./history { History }
import ./safety { Interval }
import ./sheet { Junction, Sheet }
import ./verdicts { Judged }
import ./window { Effect, Window }

pub data JunctionAudit {
  cycles: List<Judged>,
  gaps: List<Gap>,
  findings: List<Finding>,
  short_intervals: List<Interval>,
  effects: List<List<Effect>> = [],  // There's a list for each finding.
}

// `junctions` is in the sheet's order.
pub data Audit { junctions: List<JunctionAudit>, windows: List<Window> }

pub fn run(sheet: Sheet, histories: [History]) -> Audit {
  require histories.size == sheet.junctions.size

  var junctions =
    List.filled_by(histories.size, i => audit_junction(sheet, sheet.junctions[i], histories[i]))

  judged = junctions.map(junction => junction.cycles)
  for index, edit junction in junctions {
    junction.effects =
      junction.findings.map(finding => window.effects(sheet, judged, index, finding))
  }

  Audit { junctions, windows: window.windows(sheet, judged) }
}

fn audit_junction(sheet: Sheet, junction: Junction, history: History) -> JunctionAudit {
  segments = cycles.divide(history, sheet.max_silence)
  judged = verdicts.judge(junction, cycles.only_cycles(segments), sheet.leeway)
  JunctionAudit {
    findings: findings.find(junction, judged, sheet.leeway),
    cycles: judged,
    gaps: cycles.only_gaps(segments),
    short_intervals: safety.short_intervals(junction, history.changes),
  }
}

pub fn Audit.has_faults(self) -> Bool {
  @junctions.any(
    junction => not junction.short_intervals.is_empty() or not junction.findings.is_empty()
  )
}

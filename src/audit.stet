// Everything that's learned by comparing the logs with the sheet.
import ./cycles { Gap }
import ./findings { Finding }
import ./history { History }
import ./safety { Interval }
import ./sheet { Junction, Sheet }
import ./verdicts { Judged }

pub data JunctionAudit {
  cycles: List<Judged>,
  gaps: List<Gap>,
  findings: List<Finding>,
  short_intervals: List<Interval>,
}

// `junctions` is in the sheet's order.
pub data Audit { junctions: List<JunctionAudit> }

pub fn run(sheet: Sheet, histories: [History]) -> Audit {
  require histories.size == sheet.junctions.size

  junctions =
    List.filled_by(histories.size, i => audit_junction(sheet, sheet.junctions[i], histories[i]))
  Audit { junctions }
}

fn audit_junction(sheet: Sheet, junction: Junction, history: History) -> JunctionAudit {
  segments = cycles.divide(history, sheet.max_silence)
  judged = verdicts.judge(junction, cycles.only_cycles(segments), sheet.leeway)
  JunctionAudit {
    findings: findings.find(junction, judged, sheet.leeway),
    cycles: judged,
    gaps: cycles.only_gaps(segments),
    short_intervals: safety.short_intervals(junction, history.changes),
  }
}

pub fn Audit.has_faults(self) -> Bool {
  @junctions.any(
    junction => not junction.short_intervals.is_empty() or not junction.findings.is_empty()
  )
}

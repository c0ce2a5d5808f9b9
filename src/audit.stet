// Everything that's learned by comparing the logs with the sheet.
import ./cycles { Cycle, Gap }
import ./findings { Finding }
import ./history { History }
import ./off_time
import ./safety { Interval }
import ./safety_spec
import ./schedule
import ./sheet { Junction, Sheet }
import ./spans { Span, SpanSet }
import ./unchecked { Run }
import ./verdicts { Judged }
import ./window { Effect, Window }

// A finding, with what it does to the driving window in each direction.
pub data Departure { finding: Finding, effects: List<Effect> }

pub data JunctionAudit {
  cycles: List<Judged>,
  gaps: List<Gap>,
  unchecked: List<Run>,
  departures: List<Departure>,
  short_intervals: List<Interval>,
}

// The off time that isn't approved, with a span for each fault.
pub fn JunctionAudit.signal_off(self) -> SpanSet { off_time.faults_among(@gaps) }

// `junctions` is in the sheet's order.
pub data Audit { junctions: List<JunctionAudit>, windows: List<Window> }

pub fn run(sheet: Sheet, histories: [History]) -> Audit {
  require histories.size == sheet.junctions.size

  claim result.junctions.size == histories.size
  claim every i, found in result.junctions {
    keeps_the_rules(found, sheet.junctions[i], histories[i], sheet)
  }

  // The harm that an exit code of 0 must never do: vouch for a long stretch that nobody looked at.
  claim if result.exit_code() == 0 {
    every i, found in result.junctions { is_checked_throughout(found, histories[i], sheet) }
  }

  // Nor may a signal be off, even for a second, far from any blinker hours without it being a
  // fault.
  claim if result.exit_code() != 1 {
    every i, history in histories {
      is_only_off_near_blinker_hours(sheet.junctions[i], history, sheet)
    }
  }

  // A controller that's getting back into step just after it was off is never blamed for that.
  claim every i, found in result.junctions {
    spares_restarts(found, sheet.junctions[i], histories[i], sheet)
  }

  // And one that was never off is never let off as restarting.
  claim every i, found in result.junctions {
    found.cycles.all(judged => judged.verdict is not :restarting)
      or any change in histories[i].changes { change.signal is :off }
  }

  // A departure's effects are measured along the whole corridor, so every junction is judged first.
  var judged = List<List<Judged>>(), gaps = List<List<Gap>>()
  for at, history in histories {
    invariant judged.size == at and gaps.size == at
    invariant every i in 0..at {
      verdicts.are_in_order(judged[i])
        and is_divided_and_judged(judged[i], gaps[i], sheet.junctions[i], histories[i], sheet)
    }

    (its_cycles, its_gaps) = divide_and_judge(sheet, sheet.junctions[at], history)
    judged.push(its_cycles)
    gaps.push(its_gaps)
  }

  junctions =
    List.filled_by(histories.size, i => audit_junction(sheet, judged, i, gaps[i], histories[i]))

  prove every i, found in junctions {
    does_no_harm(found, sheet.junctions[i], histories[i], sheet)
  } by {
    rules_prevent_harm(found, sheet.junctions[i], histories[i], sheet)
  }

  Audit { junctions, windows: window.windows(sheet, judged) }
}

fn divide_and_judge(
  sheet: Sheet,
  junction: Junction,
  history: History,
) -> (List<Judged>, List<Gap>) {
  claim is_divided_and_judged(result.0, result.1, junction, history, sheet)
  claim verdicts.are_in_order(result.0)

  (complete, unmarked) = cycles.separate(cycles.divide(history, sheet.max_silence))
  gaps = off_time.judge(junction, unmarked, sheet.leeway)
  (verdicts.judge(junction, complete, gaps, sheet.leeway), gaps)
}

// `judged` has a list for each junction. `gaps` and `history` are those of the one at `index`.
fn audit_junction(
  sheet: Sheet,
  judged: [List<Judged>],
  index: Size,
  gaps: [Gap],
  history: History,
) -> JunctionAudit {
  proved require window.are_in_order(sheet, judged) and index < sheet.junctions.size
  proved require is_divided_and_judged(judged[index], gaps, sheet.junctions[index], history, sheet)

  claim keeps_the_rules(result, sheet.junctions[index], history, sheet)

  junction = sheet.junctions[index]
  proof off_time.faults_are_read_back(junction, gaps, sheet.leeway)
  JunctionAudit {
    cycles: judged[index],
    gaps,
    unchecked: unchecked.runs(
      history.changes,
      gaps,
      not judged[index].is_empty(),
      sheet.max_silence,
    ),
    departures: findings.find(junction, judged[index], sheet.leeway).map(finding => Departure {
      finding,
      effects: window.effects(sheet, judged, index, finding),
    }),
    short_intervals: safety.short_intervals(junction, history.changes, sheet.max_silence),
  }
}

// What one junction's audit has to say for the rules in NOTES.md on logged time, allowed variation,
// short intervals, departures, restarts, off time and unchecked time.
spec fn keeps_the_rules(
  found: JunctionAudit,
  junction: Junction,
  history: History,
  sheet: Sheet,
) -> Bool {
  each_short_interval_is_listed = every interval: Interval {
    found.short_intervals.has(interval)
      == safety_spec.is_short_in(junction, history.changes, sheet.max_silence, interval)
  }

  each_departure_is_counted = every i: Int {
    found.departures.sum(departure => departure.finding.members.count(member => member == i))
      == if found.cycles.get(i) is some(judged) and judged.departs() { 1 } else { 0 }
  }

  each_long_run_is_listed = unchecked.are_the_runs(
    found.unchecked.map(run => run.span),
    found.gaps,
    if found.cycles.size > 0 { sheet.max_silence } else { 0 },
  )

  blinker_hours_count_apart = every departure in found.departures {
    findings.keeps_blinker_hours_apart(departure.finding, found.cycles)
  }

  each_signal_off_is_listed = if found.signal_off() returns faults {
    off_time.are_the_faults(faults, junction, found.gaps, sheet.leeway)
  }

  is_divided_and_judged(found.cycles, found.gaps, junction, history, sheet)
    and each_signal_off_is_listed
    and each_short_interval_is_listed
    and each_departure_is_counted
    and each_long_run_is_listed
    and blinker_hours_count_apart
}

// The part of those rules that's about the cycles and the gaps alone.
spec fn is_divided_and_judged(
  all: [Judged],
  gaps: [Gap],
  junction: Junction,
  history: History,
  sheet: Sheet,
) -> Bool {
  each_second_is_placed = every second: Int {
    all.count(judged => judged.cycle.span.has(second)) + gaps.count(gap => gap.span.has(second))
      == if cycles.is_logged(history.changes, second) { 1 } else { 0 }
  }

  each_cycle_is_as_logged = every cycle: Cycle {
    all.map(judged => judged.cycle).has(cycle)
      == cycles.is_logged_cycle(history.changes, cycle, sheet.max_silence)
  }

  each_verdict_is_fair = every judged in all {
    verdicts.is_fair(junction, judged, gaps, sheet.leeway)
  }

  off_time_is_as_logged = every second: Int {
    cycles.is_in_off_gap(gaps, second) == cycles.is_off_time(history.changes, second)
  }

  each_second_is_placed
    and each_cycle_is_as_logged
    and each_verdict_is_fair
    and off_time_is_as_logged
    and off_time.are_judged(gaps, junction, sheet.leeway)
}

// Every logged stretch that's longer than `max_silence` meets a cycle that was judged, or off
// time.
spec fn is_checked_throughout(found: JunctionAudit, history: History, sheet: Sheet) -> Bool {
  every stretch: Span {
    if is_long_and_logged(stretch, history, sheet) {
      meets_a_cycle(found, stretch) or meets_off_time(found, stretch)
    }
  }
}

spec fn is_long_and_logged(stretch: Span, history: History, sheet: Sheet) -> Bool {
  stretch.end - stretch.start > sheet.max_silence
    and cycles.is_logged(history.changes, stretch.start)
    and cycles.is_logged(history.changes, stretch.end - 1)
}

spec fn meets_a_cycle(found: JunctionAudit, stretch: Span) -> Bool {
  any judged in found.cycles {
    judged.cycle.span.start < stretch.end and stretch.start < judged.cycle.span.end
  }
}

spec fn meets_off_time(found: JunctionAudit, stretch: Span) -> Bool {
  any gap in found.gaps {
    gap.is_off() and gap.span.start < stretch.end and stretch.start < gap.span.end
  }
}

spec fn is_only_off_near_blinker_hours(junction: Junction, history: History, sheet: Sheet) -> Bool {
  every second: Int {
    not cycles.is_off_time(history.changes, second)
      or any near in second - sheet.leeway.changeover..=second + sheet.leeway.tolerance {
        schedule.is_blinker_due(junction, near)
      }
  }
}

// No finding counts a cycle that only stretches or trims its greens, if some off time had its last
// second in the `changeover` before it.
spec fn spares_restarts(
  found: JunctionAudit,
  junction: Junction,
  history: History,
  sheet: Sheet,
) -> Bool {
  every i, judged in found.cycles {
    start = judged.cycle.span.start
    was_just_off = any second in start - sheet.leeway.changeover..start {
      cycles.is_off_time(history.changes, second)
        and not cycles.is_off_time(history.changes, second + 1)
    }

    is_blamed = judged.departs()
      or any departure in found.departures { departure.finding.members.has(i) }
    not (is_blamed
      and was_just_off
      and verdicts.only_stretches_or_trims(junction, judged.cycle, judged.due))
  }
}

// One junction's share of the harms that `run` claims never to do.
spec fn does_no_harm(
  found: JunctionAudit,
  junction: Junction,
  history: History,
  sheet: Sheet,
) -> Bool {
  has_signal_off = any gap in found.gaps { gap.reason is :signal_off }
  has_restart = any judged in found.cycles { judged.verdict is :restarting }
  (found.unchecked.size > 0 or is_checked_throughout(found, history, sheet))
    and (has_signal_off or is_only_off_near_blinker_hours(junction, history, sheet))
    and spares_restarts(found, junction, history, sheet)
    and (not has_restart or any change in history.changes { change.signal is :off })
}

proof fn rules_prevent_harm(
  found: JunctionAudit,
  junction: Junction,
  history: History,
  sheet: Sheet,
) {
  require keeps_the_rules(found, junction, history, sheet)

  claim does_no_harm(found, junction, history, sheet)

  prove every stretch: Span {
    if is_long_and_logged(stretch, history, sheet)
        and not meets_a_cycle(found, stretch)
        and not meets_off_time(found, stretch) {
      unchecked.is_all_unchecked(found.gaps, stretch)
    }
  } by {
    // Each of its seconds is in no cycle, and so is in a gap.
    prove every second in stretch.start..stretch.end {
      found.cycles.count(judged => judged.cycle.span.has(second)) == 0
        and found.gaps.count(gap => gap.span.has(second)) == 1
    }
  }
}

pub fn Audit.exit_code(self) -> u8 {
  if @has_faults() { return 1 }
  if @junctions.all(junction => junction.unchecked.is_empty()) { 0 } else { 4 }
}

fn Audit.has_faults(self) -> Bool {
  claim result == any found in @junctions {
    found.departures.size > 0
      or any gap in found.gaps { gap.reason is :signal_off }
      or any short in found.short_intervals { short.is_confirmed }
  }

  @junctions.any(
    junction => junction.short_intervals.any(short => short.is_confirmed)
      or not junction.departures.is_empty()
      or junction.gaps.any(gap => gap.reason is :signal_off)
  )
}

// Checks the time that a signal was off against the sheet's blinker hours.
import ./cycles { Gap, GapReason }
import ./schedule { is_blinker_due }
import ./sheet { Junction, Leeway }
import ./spans { Span, SpanSet }

// All of the off time, approved or not. `gaps` has to be in order.
pub fn among(gaps: [Gap]) -> SpanSet {
  claim every second: Int { result.has(second) == cycles.is_in_off_gap(gaps, second) }

  SpanSet.of(gaps.filter(gap => gap.is_off()).map(gap => gap.span))
}

// Gives the reason `blinker` to the off time that's approved. From then on, the gaps' reasons are
// the only record of that. `gaps` has to be in order.
pub fn judge(junction: Junction, gaps: [Gap], leeway: Leeway) -> List<Gap> {
  claim every second: Int {
    result.count(gap => gap.span.has(second)) == gaps.count(gap => gap.span.has(second))
  }

  claim every second: Int {
    cycles.is_in_off_gap(result, second) == cycles.is_in_off_gap(gaps, second)
  }

  claim are_judged(result, junction, leeway)

  mark_approved(gaps, find_faults(junction, gaps, leeway))
}

// Each gap of off time has some seconds, and is `blinker` just if they're approved.
pub spec fn are_judged(gaps: [Gap], junction: Junction, leeway: Leeway) -> Bool {
  every gap in gaps {
    not gap.is_off()
      or (gap.span.start < gap.span.end and every second in gap.span.start..gap.span.end {
        (gap.reason is :blinker) == is_approved(junction, gaps, leeway, second)
      })
  }
}

// Reads the faults back from gaps that have been judged. Each span is one fault, which may be
// several gaps, since a repeated `off` row begins a new one.
pub fn faults_among(gaps: [Gap]) -> SpanSet {
  claim every second: Int {
    result.has(second) == any gap in gaps {
      gap.reason is :signal_off and gap.span.start <= second < gap.span.end
    }
  }

  SpanSet.of(gaps.filter(gap => gap.reason is :signal_off).map(gap => gap.span))
}

// What's read back is just the off time that isn't approved, with each stretch as one fault.
pub proof fn faults_are_read_back(junction: Junction, gaps: [Gap], leeway: Leeway) {
  require are_judged(gaps, junction, leeway)

  claim if faults_among(gaps) returns faults { are_the_faults(faults, junction, gaps, leeway) }

  if not faults_among(gaps) returns _ { return }
  spec faults = faults_among(gaps)
  prove every second: Int {
    faults.has(second)
      == (cycles.is_in_off_gap(gaps, second) and not is_approved(junction, gaps, leeway, second))
  }

  prove every span in faults.spans { is_stretch(junction, gaps, span) } by {
    // Off time just beyond either end would be approved, and so the whole stretch would be.
    prove not faults.has(span.start - 1) and not faults.has(span.end)
    prove faults.has(span.start) and faults.has(span.end - 1)
  }
}

// Returns the off time that isn't approved, in which each span is one fault.
fn find_faults(junction: Junction, gaps: [Gap], leeway: Leeway) -> SpanSet {
  claim are_the_faults(result, junction, gaps, leeway)

  stretches = schedule.outside_blinker_hours(junction, among(gaps))

  prove every span in stretches.spans { is_stretch(junction, gaps, span) }

  stretches.filter(stretch => not is_near_blinker_hours(junction, stretch, leeway))
}

// Each span is a whole stretch, and the seconds in them are just the off time that isn't approved.
pub spec fn are_the_faults(
  faults: SpanSet,
  junction: Junction,
  gaps: [Gap],
  leeway: Leeway,
) -> Bool {
  are_whole = every span in faults.spans { is_stretch(junction, gaps, span) }
  are_whole and every second: Int {
    faults.has(second)
      == (cycles.is_in_off_gap(gaps, second) and not is_approved(junction, gaps, leeway, second))
  }
}

spec fn is_approved(junction: Junction, gaps: [Gap], leeway: Leeway, second: Int) -> Bool {
  is_blinker_due(junction, second) or any stretch: Span {
    stretch.start <= second < stretch.end
      and is_stretch(junction, gaps, stretch)
      and is_excused(junction, stretch, leeway)
  }
}

// An unbroken stretch of off time outside blinker hours, which goes no further either way.
spec fn is_stretch(junction: Junction, gaps: [Gap], span: Span) -> Bool {
  not is_off_outside(junction, gaps, span.start - 1)
    and not is_off_outside(junction, gaps, span.end)
    and every second in span.start..span.end { is_off_outside(junction, gaps, second) }
}

spec fn is_off_outside(junction: Junction, gaps: [Gap], second: Int) -> Bool {
  cycles.is_in_off_gap(gaps, second) and not is_blinker_due(junction, second)
}

// It lies wholly within `changeover` after a second of blinker hours, or `tolerance` before one.
spec fn is_excused(junction: Junction, stretch: Span, leeway: Leeway) -> Bool {
  any second: Int {
    is_blinker_due(junction, second)
      and (second < stretch.start and stretch.end - 1 <= second + leeway.changeover
        or second - leeway.tolerance <= stretch.start and stretch.end <= second)
  }
}

// Whether all of a stretch that's outside blinker hours is just after them, or just before.
fn is_near_blinker_hours(junction: Junction, stretch: Span, leeway: Leeway) -> Bool {
  claim result == is_excused(junction, stretch, leeway)

  // The last second of blinker hours is the one before their changeover begins.
  earlier = Span { start: stretch.end - leeway.changeover - 1, end: stretch.start }
  later = Span { start: stretch.end, end: stretch.start + leeway.tolerance + 1 }
  schedule.due_during(junction, earlier).has(:blinker)
    or schedule.due_during(junction, later).has(:blinker)
}

// Gives the reason `blinker` to the off time that isn't in `faults`, and cuts a gap that has both
// kinds.
fn mark_approved(gaps: [Gap], faults: SpanSet) -> List<Gap> {
  claim every second: Int {
    result.count(gap => gap.span.has(second)) == gaps.count(gap => gap.span.has(second))
  }

  claim every second: Int {
    cycles.is_in_off_gap(result, second) == cycles.is_in_off_gap(gaps, second)
  }

  claim are_marked(result, faults)

  var marked = List<Gap>()
  for gap in gaps {
    if gap.is_off() { marked.append(cut(gap.span, faults)) } else { marked.push(gap) }
  }

  marked
}

// Off time is `signal_off` in every second that's in `faults`, and `blinker` in every other.
spec fn are_marked(gaps: [Gap], faults: SpanSet) -> Bool {
  every gap in gaps {
    not gap.is_off()
      or (gap.span.start < gap.span.end and every second in gap.span.start..gap.span.end {
        (gap.reason is :signal_off) == faults.has(second)
      })
  }
}

fn cut(off: Span, faults: SpanSet) -> List<Gap> {
  claim every second: Int {
    result.count(gap => gap.span.has(second)) == if off.has(second) { 1 } else { 0 }
  }

  claim every second: Int { cycles.is_in_off_gap(result, second) == off.has(second) }
  claim are_marked(result, faults)

  var pieces = List<Gap>(), start = off.start
  while start < off.end {
    invariant off.start <= start <= max(off.start, off.end)

    end = min(faults.next_edge(start) else off.end, off.end)
    reason: GapReason = if faults.contains(start) { :signal_off } else { :blinker }
    pieces.push(Gap { span: Span { start, end }, reason })
    start = end
  }

  pieces
}

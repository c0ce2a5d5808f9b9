// Checks the time that a signal was off against the sheet's blinker hours.
import ./cycles { Gap, GapReason }
import ./schedule
import ./sheet { Junction, Leeway }
import ./spans { Span, SpanSet }

// Returns the off time that isn't approved, in which each span is one fault. `gaps` has to be in
// order.
pub fn find_faults(junction: Junction, gaps: [Gap], leeway: Leeway) -> SpanSet {
  off = SpanSet.of(gaps.filter(gap => gap.is_off()).map(gap => gap.span))
  stretches = schedule.outside_blinker_hours(junction, off).spans
  SpanSet.of(stretches.filter(stretch => not is_near_blinker_hours(junction, stretch, leeway)))
}

// Whether all of a stretch that's outside blinker hours is just after them, or just before.
fn is_near_blinker_hours(junction: Junction, stretch: Span, leeway: Leeway) -> Bool {
  // The last second of blinker hours is the one before their changeover begins.
  earlier = Span { start: stretch.end - leeway.changeover - 1, end: stretch.start }
  later = Span { start: stretch.end, end: stretch.start + leeway.tolerance + 1 }
  schedule.due_during(junction, earlier).has(:blinker)
    or schedule.due_during(junction, later).has(:blinker)
}

// Gives the reason `blinker` to the off time that isn't in `faults`, and cuts a gap that has both
// kinds.
pub fn mark_approved(gaps: [Gap], faults: SpanSet) -> List<Gap> {
  var marked = List<Gap>()
  for gap in gaps {
    if gap.is_off() { marked.append(cut(gap.span, faults)) } else { marked.push(gap) }
  }

  marked
}

fn cut(off: Span, faults: SpanSet) -> List<Gap> {
  var pieces = List<Gap>(), start = off.start
  while start < off.end {
    end = min(faults.next_edge(start) else off.end, off.end)
    reason: GapReason = if faults.contains(start) { :signal_off } else { :blinker }
    pieces.push(Gap { span: Span { start, end }, reason })
    start = end
  }

  pieces
}

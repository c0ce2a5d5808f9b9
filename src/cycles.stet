// Divides a junction's history into cycles and gaps.
import ./history { Change, History, is_silence }
import ./sheet { StageId, main_stage }
import ./spans { Span }

pub data Green { stage: StageId, span: Span }

// The time from one start of the main stage's green to the next, so `greens` begins with that one.
pub data Cycle { span: Span, greens: List<Green> }

// Whether `next` follows with no gap.
pub fn Cycle.leads_to(self, next: Cycle) -> Bool { @span.end == next.span.start }

// Each cycle ends before the next begins, and contains its greens.
pub spec fn are_in_order(cycles: [Cycle]) -> Bool {
  every i, cycle in cycles {
    contains_its_greens(cycle) and every j in 0..i { cycles[j].span.end <= cycle.span.start }
  }
}

spec fn contains_its_greens(cycle: Cycle) -> Bool {
  cycle.span.start < cycle.span.end and every green in cycle.greens {
    cycle.span.start <= green.span.start and green.span.end <= cycle.span.end
  }
}

spec fn segments_are_in_order(segments: [Segment]) -> Bool {
  every i, segment in segments {
    (if segment is :cycle(cycle) { contains_its_greens(cycle) } else { true })
      and every j in 0..i { segments[j].span().end <= segment.span().start }
  }
}

// The report totals them in this order. All off time is `signal_off` until it has been approved.
pub table GapReason | text: Str {
  blinker           | "blinker"
  signal_off        | "signal off"
  not_logged        | "not logged"
  partial_cycle     | "partial cycle"
}

pub data Gap { span: Span, reason: GapReason }

pub fn Gap.is_off(self) -> Bool { @reason is :blinker | :signal_off }

pub spec fn is_in_off_gap(gaps: [Gap], second: Int) -> Bool {
  any gap in gaps { gap.is_off() and gap.span.start <= second < gap.span.end }
}

pub fn seconds_of(gaps: [Gap], reason: GapReason) -> Int {
  gaps.sum(gap => if gap.reason == reason { gap.span.seconds() } else { 0 })
}

pub type Segment = cycle(Cycle) | gap(Gap)

pub fn Segment.span(self) -> Span {
  match self {
    :cycle(cycle) => cycle.span
    :gap(gap) => gap.span
  }
}

pub fn separate(segments: [Segment]) -> (List<Cycle>, List<Gap>) {
  claim every second: Int {
    result.0.count(cycle => cycle.span.has(second)) + result.1.count(gap => gap.span.has(second))
      == segments.count(segment => segment.span().has(second))
  }

  claim every cycle: Cycle { result.0.has(cycle) == segments.has(:cycle(cycle)) }
  claim every gap: Gap { result.1.has(gap) == segments.has(:gap(gap)) }
  claim if segments_are_in_order(segments) { are_in_order(result.0) }

  var cycles = List<Cycle>(), gaps = List<Gap>()
  for segment in segments {
    match segment {
      :cycle(cycle) => cycles.push(cycle)
      :gap(gap) => gaps.push(gap)
    }
  }

  (cycles, gaps)
}

// Returns the segments in order. If the log is silent for more than `max_silence` seconds, the
// logger is taken to have been down.
pub fn divide(history: History, max_silence: Int) -> List<Segment> {
  claim every second: Int {
    result.count(segment => segment.span().has(second))
      == if is_logged(history.changes, second) { 1 } else { 0 }
  }

  // No cycle is made up or altered, and none is passed off as a gap.
  claim every cycle: Cycle {
    result.has(:cycle(cycle)) == is_logged_cycle(history.changes, cycle, max_silence)
  }

  // The log's off time is marked as that, and nothing else is.
  claim every second: Int {
    is_marked_off(result, second) == is_off_time(history.changes, second)
  }

  claim segments_are_in_order(result)

  changes = history.changes
  if changes.is_empty() { return [] }

  var segments = List<Segment>(), first = 0
  for i in 1..changes.size {
    invariant 0 <= first < i and (i < changes.size or first == i - 1)
    invariant every second: Int {
      segments.count(segment => segment.span().has(second))
        == if changes[0].at <= second < changes[first].at { 1 } else { 0 }
    }

    // The rows since `first` were all watched, and none of them starts a cycle.
    invariant every row in first + 1..i {
      row + 1 < changes.size
        and not is_main_green(changes[row])
        and is_watched(changes[row - 1], changes[row], max_silence)
        and is_watched(changes[row], changes[row + 1], max_silence)
    }

    invariant every start in 0..first {
      every end in first + 1..changes.size { not is_whole_cycle(changes, start, end, max_silence) }
    }

    invariant every cycle: Cycle {
      if segments.has(:cycle(cycle)) { is_logged_cycle(changes, cycle, max_silence) }
    }

    invariant every end in 0..=first {
      every start in 0..end {
        if is_whole_cycle(changes, start, end, max_silence) {
          any segment in segments {
            segment is :cycle(cycle) and is_cycle_of(cycle, changes[start..=end])
          }
        }
      }
    }

    invariant every segment in segments { segment.span().end <= changes[first].at }
    invariant every second: Int {
      is_marked_off(segments, second)
        == (second < changes[first].at and is_off_time(changes, second))
    }

    gap = gap_reason(changes[i - 1], changes[i], max_silence)
    is_boundary = gap is not none
      or i == changes.size - 1
      or starts_cycle(changes[i])
      or gap_reason(changes[i], changes[i + 1], max_silence) is not none
    if not is_boundary { continue }

    if changes[first].at < changes[i].at { segments.push(to_segment(changes[first..=i], gap)) }
    first = i
  }

  segments
}

// A log covers the seconds from its first row up to its last.
pub spec fn is_logged(changes: [Change], second: Int) -> Bool {
  changes.size > 0 and changes[0].at <= second < changes[changes.size - 1].at
}

// Off time runs from an `off` row to the next row, however long that is.
pub spec fn is_off_time(changes: [Change], second: Int) -> Bool {
  any row in 0..changes.size - 1 {
    changes[row].signal is :off and changes[row].at <= second < changes[row + 1].at
  }
}

pub spec fn is_marked_off(segments: [Segment], second: Int) -> Bool {
  any segment in segments {
    segment is :gap(gap) and gap.is_off() and gap.span.start <= second < gap.span.end
  }
}

// Whether the log shows this cycle from its start to its end, with just these greens.
pub spec fn is_logged_cycle(changes: [Change], cycle: Cycle, max_silence: Int) -> Bool {
  any end in 0..changes.size {
    any start in 0..end {
      is_whole_cycle(changes, start, end, max_silence) and is_cycle_of(cycle, changes[start..=end])
    }
  }
}

// Rows `start` and `end` are consecutive main greens, and the signal was watched between them.
spec fn is_whole_cycle(changes: [Change], start: Int, end: Int, max_silence: Int) -> Bool {
  0 <= start < end < changes.size
    and changes[start].at < changes[end].at
    and is_main_green(changes[start])
    and is_main_green(changes[end])
    and every row in start + 1..end { not is_main_green(changes[row]) }
    and every row in start..end { is_watched(changes[row], changes[row + 1], max_silence) }
}

spec fn is_main_green(change: Change) -> Bool { change.signal is :lit(0, :green) }

// The signal was lit, and the logger saw it change to something else in good time.
spec fn is_watched(change: Change, next: Change, max_silence: Int) -> Bool {
  change.signal is :lit(_, _)
    and next.signal != change.signal
    and next.at <= change.at + max_silence
}

spec fn is_cycle_of(cycle: Cycle, rows: [Change]) -> Bool {
  rows.size > 0
    and cycle.span.start == rows[0].at
    and cycle.span.end == rows[rows.size - 1].at
    and cycle.greens == greens_of(rows)
}

// Each row that shows a green, lasting until the next row.
spec fn greens_of(rows: [Change]) -> [Green] {
  claim every green in result {
    any i in 1..rows.size {
      rows[i - 1].signal == :lit(green.stage, :green)
        and green.span.start == rows[i - 1].at
        and green.span.end == rows[i].at
    }
  }

  if rows.size < 2 { return [] }
  earlier = greens_of(rows[..rows.size - 1])
  row = rows[rows.size - 2]
  :lit(stage, :green) = row.signal else return earlier
  earlier + [Green { stage, span: Span { start: row.at, end: rows[rows.size - 1].at } }]
}

fn starts_cycle(change: Change) -> Bool { change.signal == :lit(main_stage, :green) }

fn gap_reason(change: Change, next: Change, max_silence: Int) -> GapReason? {
  claim (result is none) == is_watched(change, next, max_silence)

  match change.signal {
    :off => :signal_off
    :unknown => :not_logged
    // A signal can't change to what it's already showing, so rows were lost.
    :lit(_, _) if next.signal == change.signal => :not_logged
    :lit(_, _) => if is_silence(change, next, max_silence) { :not_logged } else { none }
  }
}

// The last of `changes` is the one that ends the segment.
fn to_segment(changes: [Change], gap: GapReason?) -> Segment {
  require changes.size >= 2

  claim result.span() == Span { start: changes[0].at, end: changes[changes.size - 1].at }
  claim (result is :cycle(_))
    == (gap is none and is_main_green(changes[0]) and is_main_green(changes[changes.size - 1]))
  claim if result is :cycle(cycle) { is_cycle_of(cycle, changes) }
  claim if result is :gap(made) { made.reason == (gap else :partial_cycle) }

  first = changes[0]
  last = changes[changes.size - 1]
  span = Span { start: first.at, end: last.at }
  if gap is some(reason) { return :gap(Gap { span, reason }) }
  if not (starts_cycle(first) and starts_cycle(last)) {
    return :gap(Gap { span, reason: :partial_cycle })
  }

  var greens = List<Green>()
  for i in 1..changes.size {
    if changes[i - 1].signal is :lit(stage, :green) {
      greens.push(Green { stage, span: Span { start: changes[i - 1].at, end: changes[i].at } })
    }
  }

  :cycle(Cycle { span, greens })
}

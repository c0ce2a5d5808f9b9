// Finds the stretches of a log that weren't checked against the plans, and are worth a mention.
import ./cycles { Gap }
import ./history { Change, is_silence }
import ./sheet { Part, StageId }
import ./spans { Span, SpanSet }

// A silence after which the signal went on to its next part. Either this part was held all that
// time or the logger was down, and a log can't tell which.
pub data Hold { stage: StageId, part: Part, span: Span }

// An unbroken run of gaps. Off time is checked by itself, so it's no part of a run, and breaks one.
pub data Run { span: Span, gaps: List<Gap>, holds: List<Hold> }

// Returns, in order, the runs that last more than `max_silence`, or any at all if the log has no
// whole cycle. `gaps` has to be in order.
pub fn runs(changes: [Change], gaps: [Gap], has_cycles: Bool, max_silence: Int) -> List<Run> {
  claim are_the_runs(result.map(run => run.span), gaps, if has_cycles { max_silence } else { 0 })

  holds = possible_holds(changes, max_silence)
  long_stretches(gaps, if has_cycles { max_silence } else { 0 }).map(span => Run {
    span,
    gaps: starting_in(span, gaps, gap => gap.span.start),
    holds: starting_in(span, holds, hold => hold.span.start),
  })
}

fn long_stretches(gaps: [Gap], limit: Int) -> List<Span> {
  claim are_the_runs(result, gaps, limit)

  in_gaps = SpanSet.of(gaps.filter(gap => not gap.is_off()).map(gap => gap.span))
  prove every second: Int { in_gaps.has(second) == is_unchecked(gaps, second) }
  prove every span in in_gaps.spans {
    not in_gaps.has(span.start - 1) and not in_gaps.has(span.end)
  }

  in_gaps.spans.filter(span => span.seconds() > limit)
}

// Each span is a run of more than `limit` seconds, and every stretch of gaps that long is in one.
pub spec fn are_the_runs(spans: [Span], gaps: [Gap], limit: Int) -> Bool {
  none_is_made_up = every span in spans { is_run(gaps, span) and span.end - span.start > limit }
  none_is_made_up and every stretch: Span {
    if stretch.end - stretch.start > max(limit, 0) and is_all_unchecked(gaps, stretch) {
      any span in spans { span.start <= stretch.start and stretch.end <= span.end }
    }
  }
}

spec fn is_run(gaps: [Gap], span: Span) -> Bool {
  is_all_unchecked(gaps, span)
    and not is_unchecked(gaps, span.start - 1)
    and not is_unchecked(gaps, span.end)
}

pub spec fn is_all_unchecked(gaps: [Gap], span: Span) -> Bool {
  every second in span.start..span.end { is_unchecked(gaps, second) }
}

spec fn is_unchecked(gaps: [Gap], second: Int) -> Bool {
  any gap in gaps { not gap.is_off() and gap.span.start <= second < gap.span.end }
}

fn starting_in<T: Copy>(span: Span, items: [T], start_of: fn(T) -> Int) -> List<T> {
  rest = items[items.partition_point(item => start_of(item) < span.start)..]
  copy rest[..rest.partition_point(item => start_of(item) < span.end)]
}

fn possible_holds(changes: [Change], max_silence: Int) -> List<Hold> {
  var holds = List<Hold>()
  for i in 1..changes.size {
    change = changes[i - 1]
    next = changes[i]
    if not is_silence(change, next, max_silence) { continue }
    :lit(stage, part) = change.signal else continue
    could_be_held = match part {
      :green => next.signal == :lit(stage, :amber)
      :amber => false
      :red => next.signal is :lit(_, :green)
    }

    if could_be_held {
      holds.push(Hold { stage, part, span: Span { start: change.at, end: next.at } })
    }
  }

  holds
}

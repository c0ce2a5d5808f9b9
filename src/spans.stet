// Stretches of time.
import ./local_time { Time }

// The seconds from `start` up to, but not including, `end`.
pub data Span { start: Time, end: Time }

pub fn Span.seconds(self) -> Int { @end - @start }

pub fn Span.has(self, second: Time) -> Bool { @start <= second < @end }

pub fn Span.shifted(self, seconds: Int) -> Span {
  Span { start: @start + seconds, end: @end + seconds }
}

// The result has no seconds if the two are apart.
pub fn Span.within(self, other: Span) -> Span {
  Span { start: max(@start, other.start), end: min(@end, other.end) }
}

pub spec fn covers(spans: [Span], second: Int) -> Bool {
  any span in spans { span.start <= second < span.end }
}

// A set of seconds, kept as spans that are in order, and neither empty nor touching.
pub type SpanSet { pub readonly spans: List<Span> = [] }
  claim every i, span in @spans {
    span.start < span.end and every j in 0..i { @spans[j].end < span.start }
  }

pub spec fn SpanSet.has(self, second: Int) -> Bool {
  any span in @spans { span.start <= second < span.end }
}

pub fn SpanSet.new() -> SpanSet { SpanSet {} }

pub fn SpanSet.of(spans: [Span]) -> SpanSet {
  claim every second: Int {
    result.has(second) == any span in spans { span.start <= second < span.end }
  }

  var set = SpanSet.new()
  for span in spans { set.add(span) }

  set
}

// Spans have to be added in order.
pub fn SpanSet.add(edit self, span: Span) {
  require span.start >= span.end or (@spans.last()?.end else span.start) <= span.start

  claim every second: Int {
    @has(second) == ((old self).has(second) or span.start <= second < span.end)
  }

  if span.start >= span.end { return }
  if @spans.last()?.end == span.start {
    @spans[@spans.size - 1].end = span.end
  } else {
    @spans.push(span)
  }
}

pub fn SpanSet.contains(self, second: Time) -> Bool {
  claim result == @has(second)

  @spans.get(@spans.partition_point(span => span.end <= second)) is some(span) and span.has(second)
}

// Keeps or drops each span as a whole.
pub fn SpanSet.filter(self, keep: fn(Span) -> Bool) -> SpanSet {
  SpanSet { spans: @spans.filter(keep) }
}

// The first time after `second` at which one of the spans starts or ends.
pub fn SpanSet.next_edge(self, second: Time) -> Time? {
  claim if result is some(edge) { edge > second }
  claim every later: Int {
    if second <= later and (result is none or (result is some(edge) and later < edge)) {
      @has(later) == @has(second)
    }
  }

  span = try @spans.get(@spans.partition_point(span => span.end <= second))
  if second < span.start { span.start } else { span.end }
}

// The last time, up to and including `second`, at which one of the spans ends.
pub fn SpanSet.last_end(self, second: Time) -> Time? {
  claim if result is some(end) { end <= second and @has(end - 1) and not @has(end) }
  claim every edge: Int {
    if edge <= second and @has(edge - 1) and not @has(edge) { result is some(end) and edge <= end }
  }

  @spans[..@spans.partition_point(span => span.end <= second)].last()?.end
}

pub fn SpanSet.seconds(self) -> Int { @spans.sum(span => span.seconds()) }

// Adding up the spans counts each of the set's seconds once.
pub proof fn seconds_are_counted(set: SpanSet, start: Int, end: Int) {
  require every second: Int {
    if set.has(second) { start <= second < end }
  }

  claim set.spans.sum(span => span.end - span.start)
    == range_list(start, end).count(second => set.has(second))

  prove every span in set.spans { set.has(span.start) and set.has(span.end - 1) }

  spans_are_counted(set.spans, start, end)
}

proof fn spans_are_counted(spans: [Span], start: Int, end: Int) {
  decreases spans.size
  require every i, span in spans {
    start <= span.start < span.end <= end and every j in 0..i { spans[j].end < span.start }
  }

  claim spans.sum(span => span.end - span.start)
    == range_list(start, end).count(second => covers(spans, second))

  if spans.last() is some(last) {
    spec rest = spans[..spans.size - 1]
    spans_are_counted(rest, start, last.start)
    prove range_list(last.start, last.end).count(second => covers(spans, second))
      == last.end - last.start
    prove range_list(last.end, end).count(second => covers(spans, second)) == 0
  }
}

// Keeps each second for which `other` has the second that's `delay` later.
pub fn SpanSet.meeting(self, other: SpanSet, delay: Int) -> SpanSet {
  claim every second: Int {
    result.has(second) == (@has(second) and other.has(second + delay))
  }

  var both = SpanSet.new(), i = 0, j = 0
  while i < @spans.size and j < other.spans.size {
    invariant every second: Int {
      is_ahead = i < @spans.size
        and j < other.spans.size
        and second >= @spans[i].start
        and second + delay >= other.spans[j].start
      both.has(second) == (@has(second) and other.has(second + delay) and not is_ahead)
    }

    mine = @spans[i]
    theirs = other.spans[j].shifted(-delay)
    both.add(mine.within(theirs))
    if mine.end <= theirs.end { i += 1 } else { j += 1 }
  }

  both
}

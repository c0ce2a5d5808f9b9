// The set of the positions of the true values.
fn to_set(seconds: [Bool]) -> SpanSet {
  var set = SpanSet.new()
  for at, is_in in seconds {
    set.add(Span { start: at, end: if is_in { at + 1 } else { at } })
  }

  set
}

test "two sets meet as they do second by second" (
  first: List<Bool>,
  second: List<Bool>,
  delay: Delay,
) {
  both = List.filled_by(first.size, at => first[at] and second.get(at + delay) == true)
  met = to_set(first).meeting(to_set(second), delay)
  expect met == to_set(both)
  expect met.seconds() == both.count(is_in => is_in)
}

type Delay = Int where -5 <= it <= 5

expect to_set([true, true, false, true]).spans
  == [Span { start: 0, end: 2 }, Span { start: 3, end: 4 }]

import ./fixtures { crossing, junction, main_road, side_road }
import ./history { Signal }

// Takes each signal with the time at which it began, and describes the short intervals.
fn found(rows: [(Int, Signal)]) -> List<Text> {
  changes = rows.map(((at, signal)) => Change { at, signal })
  short_intervals(junction(), changes).map(short => {
    "{junction().stages[short.stage].name} {short.part.name} {short.seconds} s at {short.at}"
  })
}

test "an interval is short from one second under its minimum" {
  walk = each(6, 7)
  flashing = each(7, 8)
  all_red = each(1, 2)
  var expected = List<Text>()
  if walk == 6 { expected.push("P green 6 s at 0") }
  if flashing == 7 { expected.push("P amber 7 s at {walk}") }
  if all_red == 1 { expected.push("P red 1 s at {walk + flashing}") }

  expect found([
    (0, :lit(crossing, :green)),
    (walk, :lit(crossing, :amber)),
    (walk + flashing, :lit(crossing, :red)),
    (walk + flashing + all_red, :lit(main_road, :green)),
  ]) == expected
}

test "an interval that's left out lasted no time, however long the green was held" {
  held = each(30, 5000)
  expect found([(0, :lit(main_road, :green)), (held, each(:lit(side_road, :green), Signal.off))])
    == ["A amber 0 s at {held}", "A red 0 s at {held}"]
  expect found([(0, :lit(main_road, :green)), (30, :lit(main_road, :red))]) == ["A amber 0 s at 30"]
  expect found([(0, :lit(main_road, :amber)), (3, :lit(main_road, :green))]) == ["A red 0 s at 3"]
  expect found([(0, :lit(main_road, :red)), (2, :lit(crossing, :amber))]) == ["P green 0 s at 2"]
}

test "an interval whose end wasn't logged isn't judged" {
  expect found([(0, :lit(crossing, :green))]).is_empty()
  expect found([(0, :lit(crossing, :green)), (1, :unknown), (9, :lit(crossing, :amber))]).is_empty()
  expect found([(0, :lit(main_road, :green)), (90, :lit(main_road, :green))]).is_empty()
}

test "an interval is still short if the logger blinked before it ended" {
  expect found([(0, :lit(crossing, :green)), (1, :unknown), (3, :lit(crossing, :amber))]).size == 1
  expect found([(0, :lit(main_road, :green)), (30, :unknown), (31, :lit(side_road, :green))]).size
    == 1
}

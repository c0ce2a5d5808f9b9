import ./fixtures { crossing, junction, main_road, side_road }
import ./history { Signal }

// Takes each signal with the time at which it began, and describes the short intervals.
fn found(rows: [(Int, Signal)], max_silence: Int = 900) -> List<Text> {
  changes = rows.map(((at, signal)) => Change { at, signal })
  short_intervals(junction(), changes, max_silence).map(short => {
    length = if short.seconds is some(seconds) { "{seconds} s" } else { "unseen" }
    doubt = if short.is_confirmed { "" } else { "?" }
    "{junction().stages[short.stage].name} {short.part.name} {length} at {short.at}{doubt}"
  })
}

test "an interval is short from one second under its minimum" {
  walk = each(6, 7)
  flashing = each(7, 8)
  all_red = each(1, 2)
  var expected = List<Text>()
  if walk == 6 { expected.push("P green 6 s at 0") }
  if flashing == 7 { expected.push("P amber 7 s at {walk}") }
  if all_red == 1 { expected.push("P red 1 s at {walk + flashing}") }

  expect found([
    (0, :lit(crossing, :green)),
    (walk, :lit(crossing, :amber)),
    (walk + flashing, :lit(crossing, :red)),
    (walk + flashing + all_red, :lit(main_road, :green)),
  ]) == expected
}

test "an interval that's left out lasted no time, however long the green was held" {
  (held, doubt) = each((30, ""), (900, ""), (901, "?"), (5000, "?"))
  expect found([(0, :lit(main_road, :green)), (held, each(:lit(side_road, :green), Signal.off))])
    == ["A amber 0 s at {held}{doubt}", "A red 0 s at {held}{doubt}"]
  expect found([(0, :lit(main_road, :green)), (30, :lit(main_road, :red))]) == ["A amber 0 s at 30"]
  expect found([(0, :lit(main_road, :amber)), (3, :lit(main_road, :green))]) == ["A red 0 s at 3"]
  expect found([(0, :lit(main_road, :red)), (2, :lit(crossing, :amber))]) == ["P green 0 s at 2"]
}

test "what's left out on the way to another stage's all-red comes in running order" {
  expect found([(0, :lit(main_road, :green)), (30, :lit(crossing, :red))])
    == ["A amber 0 s at 30", "A red 0 s at 30", "P green 0 s at 30", "P amber 0 s at 30"]
}

test "an all-red that begins a log or follows `off` owes nothing, even across a blackout" {
  before: List<(Int, Signal)> = each([], [(0, :off)], [(1, :unknown)], [(0, :off), (1, :unknown)])
  expect found(before + [(2, :lit(crossing, :red))]).is_empty()
}

test "a walk is still short if the logger blinked between `off` and the flashing" {
  expect found([(0, :off), (60, :unknown), (66, :lit(crossing, :amber))])
    == ["P green unseen at 60"]
  expect found([(0, :off), (60, :unknown), (67, :lit(crossing, :amber))]).is_empty()
}

test "an interval whose end wasn't logged isn't judged" {
  expect found([(0, :lit(crossing, :green))]).is_empty()
  expect found([(0, :lit(crossing, :green)), (1, :unknown), (9, :lit(crossing, :amber))]).is_empty()
  expect found([(0, :lit(main_road, :green)), (90, :lit(main_road, :green))]).is_empty()
}

test "an interval is still short if the logger blinked before it ended" {
  expect found([(0, :lit(crossing, :green)), (1, :unknown), (3, :lit(crossing, :amber))])
    == ["P green unseen at 1"]
  expect found([(0, :lit(main_road, :green)), (30, :unknown), (31, :lit(side_road, :green))])
    == ["A green unseen at 30"]
}

test "an interval whose start and end are both logged is confirmed, even across a silence" {
  expect found([(0, :lit(crossing, :amber)), (5, :lit(main_road, :green))], max_silence: 4)
    == ["P amber 5 s at 0", "P red 0 s at 5?"]
}

test "a silence anywhere in a blackout raises a doubt, but its length in all doesn't" {
  (first, second, doubt) = each((3, 6, ""), (4, 6, "?"), (2, 6, "?"), (3, 5, "?"))
  rows: List<(Int, Signal)> = [
    (0, :lit(crossing, :green)),
    (first, :unknown),
    (second, :unknown),
    (9, :lit(crossing, :red)),
  ]
  expect found(rows, max_silence: 3) == ["P green unseen at {first}{doubt}"]
}

type Stages = Int where 0 <= it <= 2
type Extra = Int where 0 <= it <= 2

// One turn of a stage, with the seconds by which each of its parts exceeds the minimum.
data Turn { stage: Stages, extras: [Extra; 3] }

// The rows of a signal that keeps every minimum.
fn lawful_rows(turns: [Turn]) -> List<(Int, Signal)> {
  var rows = List<(Int, Signal)>(), at = 0
  for turn in turns {
    for i, part in Part.all {
      rows.push((at, :lit(turn.stage, part)))
      at += junction().stages[turn.stage].minimum(part) + turn.extras[i]
    }
  }

  rows
}

test "losing sight of a signal that keeps its minimums raises no alarm" (
  turns: List<Turn>,
  losses: List<Extra?>,  // After each row, sight may be lost this many seconds before the next.
  hidden: List<Bool>,    // Whether each row is lost too, if the logger can't see.
) {
  rows = lawful_rows(turns)
  var logged = List<(Int, Signal)>()
  for i, row in rows {
    if not (logged.last()?.1 == :unknown and hidden.get(i) == true) { logged.push(row) }
    if i + 1 < rows.size and i < losses.size and losses[i] is some(lead) {
      logged.push((max(row.0, rows[i + 1].0 - lead), :unknown))
    }
  }

  expect found(logged).is_empty()
}

test "rows that were lost between two others are short from one second under their minimums" (
  first: Stages,
  second: Stages,
) {
  rows = lawful_rows([first, second].map(stage => Turn { stage, extras: [0; 3] }))
  before = each(0..3)
  after = each(before + 1..rows.size)
  haste = each(0, 1)
  (start, shown) = rows[before]
  (end, next) = rows[after]
  could_be_one_turn = first == second and after - before >= 3
  if could_be_one_turn or end - haste < start { return }

  lost = each(start, min(rows[before + 1].0, end - haste))
  expect found([(start, shown), (lost, :unknown), (end - haste, next)]).size == haste
}

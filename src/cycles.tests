import ./fixtures { main_road, side_road }
import ./history { Signal }

const max_silence = 100

// Each row says how long after the previous one it came.
data Row { delay: Delay, signal: Light }

table Delay       | seconds: Int {
  at_once         | 0
  soon            | 3
  longest_allowed | 100
  too_late        | 101
}

type Light = main_green | main_amber | side_green | off | unknown

fn to_history(rows: [Row]) -> History {
  var history = History.new(), at = 0
  for row in rows {
    at += row.delay.seconds
    signal: Signal = match row.signal {
      :main_green => :lit(main_road, :green)
      :main_amber => :lit(main_road, :amber)
      :side_green => :lit(side_road, :green)
      :off => :off
      :unknown => :unknown
    }

    expect history.add(Change { at, signal })
  }

  history
}

fn label(segment: Segment) -> Text {
  match segment {
    :cycle(_) => "cycle"
    :gap(gap) => gap.reason.text
  }
}

// Works out what one second belongs to, by looking outward from it.
fn model_label(changes: [Change], second: Int) -> Text {
  is_main = changes.map(change => change.signal == :lit(main_road, :green))
  is_seen = List.filled_by(changes.size - 1, i => {
    changes[i].signal is :lit(_, _)
      and changes[i].signal != changes[i + 1].signal
      and changes[i + 1].at - changes[i].at <= max_silence
  })

  row = changes.count(change => change.at <= second) - 1
  if changes[row].signal is :off { return "signal off" }
  if not is_seen[row] { return "not logged" }

  start = is_main[..=row].find_last_where(it_is => it_is) else return "partial cycle"
  length = is_main[row + 1..].find(true) else return "partial cycle"
  if is_seen[start..=row + length].has(false) { "partial cycle" } else { "cycle" }
}

test "each second is in the segment that a model puts it in" (rows: List<Row>) {
  history = to_history(rows.first_items(20))
  var second = history.changes.first()?.at else 0
  for segment in divide(history, max_silence) {
    expect segment.span().start == second and segment.span().seconds() > 0
    while second < segment.span().end {
      expect label(segment) == model_label(history.changes, second)
      second += 1
    }
  }

  expect second == (history.changes.last()?.at else 0)
}

test "a cycle runs from one main green to the next, and lists its greens" {
  shown: List<Light> = [
    :side_green,
    :main_green,
    :main_amber,
    :side_green,
    :main_green,
    :main_green,
  ]
  expect divide(to_history(shown.map(signal => Row { delay: :soon, signal })), max_silence) == [
    :gap(Gap { span: Span { start: 3, end: 6 }, reason: :partial_cycle }),
    :cycle(Cycle {
      span: Span { start: 6, end: 15 },
      greens: [
        Green { stage: main_road, span: Span { start: 6, end: 9 } },
        Green { stage: side_road, span: Span { start: 12, end: 15 } },
      ],
    }),
    :gap(Gap { span: Span { start: 15, end: 18 }, reason: :not_logged }),
  ]
}

import random
import ./fixtures { corridor, crossing, main_road, monday, side_road }

fn parse_rows(rows: [Str]) -> List<History> {
  parse(corridor(), "time,junction,stage,state\n{rows.join("\n")}")
}

fn refusal(row: Str) -> Text {
  _ = parse_rows(["2027-01-04 00:00:05,Hebbal,A,green", row]) catch e {
    return "{e.line}: {e.reason}"
  }

  "accepted"
}

test "sorts rows to their junctions, and keeps an exact repeat once" {
  histories = parse_rows([
    "2027-01-04 00:00:09,Nagawara,P,walk",
    "2027-01-04 00:00:05, Hebbal, A, green",
    "2027-01-04 00:00:05,Hebbal,A,green",
    "2027-01-04 00:00:05,Hebbal,,off",
  ])

  expect histories[0].changes == [
    Change { at: monday + 5, signal: :lit(main_road, :green) },
    Change { at: monday + 5, signal: :off },
  ]
  expect histories[1].changes == [Change { at: monday + 9, signal: :lit(crossing, :green) }]
}

test "columns are found by name" {
  histories =
    parse(corridor(), "state,note,junction,stage,time\nunknown,,Hebbal,,2027-01-04T00:00:00")
  expect histories[0].changes == [Change { at: monday, signal: :unknown }]
  expect parse(corridor(), each("", "time,junction,stage\n")) fails InvalidLog { line: 1, .. }
}

test "a row that can't be understood is refused with its line" {
  expect refusal("2027-01-04 00:00:09,Hebal,A,amber") == `3: the sheet has no junction "Hebal"`
  expect refusal("2027-01-04 00:00:09,Hebbal,C,amber") == `3: Hebbal has no stage "C"`
  expect refusal("2027-01-04 00:00:09,Hebbal,A,blue").starts_with("3: the state must be")
  expect refusal("2027-01-04T00:00:09Z,Hebbal,A,amber").starts_with("3: the time must be")
  expect refusal("2027-01-04 00:00:04,Hebbal,A,amber")
    == "3: the time is earlier than in the last row for Hebbal"
  expect refusal("2027-01-04 00:00:09,Hebbal").starts_with("3: ")
  expect refusal("2027-01-04 00:00:09,Hebbal,,red") == `3: Hebbal has no stage ""`
  expect refusal("2027-01-04 {each("24:00:00", "07:60:00", "07:30:60", "07:30.00")},Hebbal,A,red")
    .starts_with("3: the time must be")
}

test "files are joined in order of time, unless they overlap" {
  early = parse_rows(["2027-01-04 00:00:00,Hebbal,A,green", "2027-01-04 00:00:30,Hebbal,A,amber"])
  late = parse_rows(["2027-01-04 00:00:30,Hebbal,A,amber", "2027-01-04 00:00:33,Hebbal,A,red"])
  expect join(corridor(), [late, early])[0].changes.map(change => change.at - monday) == [0, 30, 33]
  expect join(corridor(), [early, early]) fails Overlap { junction: "Hebbal", at: monday }
}

test "rows that two files both have for the second in which they meet count once" {
  seam: List<Str> = ["2027-01-04 00:00:33,Hebbal,A,red", "2027-01-04 00:00:33,Hebbal,B,green"]
  before: List<Str> = ["2027-01-04 00:00:30,Hebbal,A,amber"]
  after: List<Str> = ["2027-01-04 00:00:53,Hebbal,B,amber"]
  expect join(corridor(), [parse_rows(before + seam), parse_rows(seam + after)])
    == parse_rows(before + seam + after)
}

test "two files that differ about their only second are refused, since neither comes first" {
  amber = parse_rows(["2027-01-04 00:00:00,Hebbal,A,amber"])
  red = parse_rows(["2027-01-04 00:00:00,Hebbal,A,red"])
  expect join(corridor(), [amber, red]) fails Overlap { junction: "Hebbal", at: monday }
  expect join(corridor(), [amber, amber]) == amber
}

table Light  | cells: Str   | signal: Signal {
  main_green | "A,green"    | :lit(main_road, :green)
  main_amber | " A , amber" | :lit(main_road, :amber)
  side_red   | `"B","red"`  | :lit(side_road, :red)
  walk       | "P,walk"     | :lit(crossing, :green)
  flashing   | "P,flashing" | :lit(crossing, :amber)
  off        | ",off"       | :off
  unknown    | "A,unknown"  | :unknown
}

// How an export may end after a second: not at all, cleanly, or with that second in both files.
type Cut = none_here | clean | repeating

// What each of the two junctions logged in one second, and how long it was until the next.
data Second { lights: [List<Light>; 2], wait: u8, cut: Cut }

test "rows come through unchanged, however they're cut into files and whatever the files' order" (
  seconds: List<Second>,
  seed: u8,
) {
  header = each("time,junction,stage,state\n", "\u{feff}time,junction,stage,state\r\n\r\n")
  var texts: List<Text> = [header], expected = [List<Change>(), List<Change>()], at = monday
  for second in seconds {
    var rows = ""
    for i, junction in corridor().junctions {
      for light in second.lights[i] {
        rows += "{local_time.format(at)},{junction.name},{light.cells}\n"
        expected[i].push(Change { at, signal: light.signal })
      }

      expected[i].dedup()
    }

    texts[texts.size - 1] += rows
    match second.cut {
      :none_here => {}
      :clean => texts.push(header)
      :repeating => texts.push(header + rows)
    }

    at += 1 + Int(second.wait)
  }

  var rng = random.new(seed)
  rng.shuffle(edit texts)
  joined = join(corridor(), texts.map(text => parse(corridor(), text)))
  expect joined.map(history => history.changes) == expected
}

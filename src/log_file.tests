import ./fixtures { corridor, crossing, main_road, monday }

fn parse_rows(rows: [Str]) -> List<History> {
  parse(corridor(), "time,junction,stage,state\n{rows.join("\n")}")
}

fn refusal(row: Str) -> Text {
  _ = parse_rows(["2027-01-04 00:00:05,Hebbal,A,green", row]) catch e {
    return "{e.line}: {e.reason}"
  }

  "accepted"
}

test "sorts rows to their junctions, and keeps an exact repeat once" {
  histories = parse_rows([
    "2027-01-04 00:00:09,Nagawara,P,walk",
    "2027-01-04 00:00:05, Hebbal, A, green",
    "2027-01-04 00:00:05,Hebbal,A,green",
    "2027-01-04 00:00:05,Hebbal,,off",
  ])

  expect histories[0].changes == [
    Change { at: monday + 5, signal: :lit(main_road, :green) },
    Change { at: monday + 5, signal: :off },
  ]
  expect histories[1].changes == [Change { at: monday + 9, signal: :lit(crossing, :green) }]
}

test "columns are found by name" {
  histories =
    parse(corridor(), "state,note,junction,stage,time\nunknown,,Hebbal,,2027-01-04T00:00:00")
  expect histories[0].changes == [Change { at: monday, signal: :unknown }]
  expect parse(corridor(), each("", "time,junction,stage\n")) fails InvalidLog { line: 1, .. }
}

test "a row that can't be understood is refused with its line" {
  expect refusal("2027-01-04 00:00:09,Hebal,A,amber") == `3: the sheet has no junction "Hebal"`
  expect refusal("2027-01-04 00:00:09,Hebbal,C,amber") == `3: Hebbal has no stage "C"`
  expect refusal("2027-01-04 00:00:09,Hebbal,A,blue").starts_with("3: the state must be")
  expect refusal("2027-01-04T00:00:09Z,Hebbal,A,amber").starts_with("3: the time must be")
  expect refusal("2027-01-04 00:00:04,Hebbal,A,amber")
    == "3: the time is earlier than in the last row for Hebbal"
  expect refusal("2027-01-04 00:00:09,Hebbal").starts_with("3: ")
}

test "files are joined in order of time, unless they overlap" {
  early = parse_rows(["2027-01-04 00:00:00,Hebbal,A,green", "2027-01-04 00:00:30,Hebbal,A,amber"])
  late = parse_rows(["2027-01-04 00:00:30,Hebbal,A,amber", "2027-01-04 00:00:33,Hebbal,A,red"])
  expect join(corridor(), [late, early])[0].changes.map(change => change.at - monday) == [0, 30, 33]
  expect join(corridor(), [early, early]) fails Overlap { junction: "Hebbal", at: monday }
}

test "rows that two files both have for the second in which they meet count once" {
  seam: List<Str> = ["2027-01-04 00:00:33,Hebbal,A,red", "2027-01-04 00:00:33,Hebbal,B,green"]
  before: List<Str> = ["2027-01-04 00:00:30,Hebbal,A,amber"]
  after: List<Str> = ["2027-01-04 00:00:53,Hebbal,B,amber"]
  expect join(corridor(), [parse_rows(before + seam), parse_rows(seam + after)])
    == parse_rows(before + seam + after)
}

test "two files that differ about their only second are refused, since neither comes first" {
  amber = parse_rows(["2027-01-04 00:00:00,Hebbal,A,amber"])
  red = parse_rows(["2027-01-04 00:00:00,Hebbal,A,red"])
  expect join(corridor(), [amber, red]) fails Overlap { junction: "Hebbal", at: monday }
  expect join(corridor(), [amber, amber]) == amber
}

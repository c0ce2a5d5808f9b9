const valid = """
  \{"corridor": "Ring Road", "speed_kmh": 36, "junctions": [\{
    "name": "Hebbal", "position_m": 0,
    "stages": [
      \{"name": "A", "amber": 3, "all_red": 2},
      \{"name": "P", "walk": 7, "flashing": 8, "all_red": 1}
    ],
    "plans": [
      \{"name": "peak", "cycle": 60, "offset": 5, "offset_to": "end", "greens": [
        \{"stage": "A", "seconds": 36},
        \{"stage": "P", "seconds": 10, "min": 8, "max": 14, "may_skip": true}
      ]},
      \{"name": "night", "greens": [\{"stage": "A", "seconds": 20, "max": 40}]}
    ]
  }], "timetables": [
    \{"name": "work", "days": ["mon", "tue", "wed", "thu", "fri", "sat"],
      "plans": \{"07:30": "peak", "00:00": "night"}},
    \{"name": "rest", "days": ["sun"], "dates": ["2027-01-26"], "plans": \{"00:00": "night"}}
  ]}
  """

// Returns why the valid sheet is refused once `original` has been replaced in it.
fn refusal(original: Str, replacement: Str) -> Text {
  _ = parse(valid.replace(original, replacement)) catch e { return e.reason }
  "accepted"
}

test "reads the minimums of traffic and pedestrian stages" {
  expect parse(valid).junctions[0].stages == [
    Stage { name: "A", amber: 3, all_red: 2 },
    Stage { name: "P", is_for_pedestrians: true, walk: 7, amber: 8, all_red: 1 },
  ]
}

test "a minimum can't be left out, misspelled or negative" {
  needs = `needs either "amber", or both "walk" and "flashing"`
  expect refusal(`"amber": 3,`, "") == "junction Hebbal: stage A: {needs}"
  expect refusal(`"walk": 7,`, "") == "junction Hebbal: stage P: {needs}"
  expect refusal(`"walk": 7,`, `"walk": 7, "amber": 3,`) == "junction Hebbal: stage P: {needs}"
  expect refusal(`"amber": 3,`, `"amber": 3, "wlak": 9,`).contains("wlak")
  expect refusal(`"amber": 3`, `"amber": -3`).contains("stages[0].amber")
}

test "a field that's given twice is refused, since one of them would be ignored" {
  expect refusal(`"amber": 3,`, `"amber": 3, "amber": 0,`).contains("appears twice")
  expect refusal(`"07:30": "peak"`, `"07:30": "peak", "07:30": "night"`).contains("appears twice")
}

test "the tolerance, the changeover and the longest silence are the sheet's, or the defaults" {
  usual = parse(valid)
  expect usual.leeway == Leeway { tolerance: 2, changeover: 300 } and usual.max_silence == 900

  own = parse(
    valid.replace(
      `"speed_kmh": 36`,
      `"speed_kmh": 40, "tolerance": 1, "changeover": 60, "max_silence": 500`,
    )
  )
  expect own.leeway == Leeway { tolerance: 1, changeover: 60 } and own.max_silence == 500
  expect own.speed_kmh == 40
}

test "a timetable keeps its days and its dates" {
  rest = parse(valid).junctions[0].timetables[1]
  expect rest.days == [:sun] and rest.dates == [time.Date { year: 2027, month: 1, day: 26 }]
}

test "names are distinct and printable" {
  expect refusal(`"name": "P"`, `"name": "A"`) == "junction Hebbal: stage A is listed twice"
  expect refusal("Hebbal", `Heb\u001bbal`).contains("must be one line")
  expect refusal("Hebbal", "ಹೆಬ್ಬಾಳ") == "accepted"
}

expect parse(`{"corridor": "Ring Road", "speed_kmh": 36, "junctions": []}`) fails InvalidSheet {
  reason: "needs at least one junction",
}

test "in a coordinated plan, the main stage makes up for the others unless it has limits" {
  expect parse(valid).junctions[0].plans == [
    Plan {
      name: "peak",
      greens: [
        Allowance { stage: 0, seconds: 36, min: 32, max: 86_400 },
        Allowance { stage: 1, seconds: 10, min: 8, max: 14, may_skip: true },
      ],
      coordination: Coordination { cycle: 60, offset: 5, anchor: :end },
    },
    Plan {
      name: "night",
      greens: [Allowance { stage: 0, seconds: 20, min: 20, max: 40 }],
      coordination: none,
    },
  ]

  always_served = parse(valid.replace(`, "may_skip": true`, ""))
  expect always_served.junctions[0].plans[0].greens[0].max == 38

  limited = parse(valid.replace(`"seconds": 36`, `"seconds": 36, "min": 35, "max": 40`))
  expect limited.junctions[0].plans[0].greens[0]
    == Allowance { stage: 0, seconds: 36, min: 35, max: 40 }
}

test "a plan that contradicts itself or its stages is refused" {
  for (original, replacement, reason) in [
    (`"cycle": 60`, `"cycle": 61`, "the stages add up to 60 s, but the cycle is 61 s"),
    (`"offset": 5`, `"offset": 60`, `to be coordinated, needs a "cycle" and a smaller "offset"`),
    (`"offset": 5,`, "", `to be coordinated, needs a "cycle" and a smaller "offset"`),
    (`"max": 14`, `"max": 9`, `stage P: "seconds" must be from "min" to "max"`),
    (`"min": 8`, `"min": 6`, "stage P: allows 6 s, but pedestrians need 7 s"),
    (`"stage": "P"`, `"stage": "Q"`, "stage Q: the junction has no such stage"),
    (`"stage": "P"`, `"stage": "A"`, "stage A is listed twice"),
    (
      `"A", "seconds"`,
      `"A", "may_skip": true, "seconds"`,
      "must begin with stage A, and never skip it",
    ),
  ] {
    expect refusal(original, replacement) == "junction Hebbal: plan peak: {reason}"
  }
}

test "a junction uses the corridor's timetables unless it has its own" {
  expect parse(valid).junctions[0].timetables[0].slots
    == [Slot { start: 0, due: :plan(1) }, Slot { start: 27_000, due: :plan(0) }]

  days = `["mon", "tue", "wed", "thu", "fri", "sat", "sun"]`
  own = `"timetables": [{"name": "own", "plans": {"00:00": "peak"}, "days": `
    + days
    + `}], "stages"`
  expect parse(valid.replace(`"stages"`, own)).junctions[0].timetables
      .map(timetable => timetable.name)
    == ["own"]
}

test "a timetable may give the blinker, so no plan may have that name" {
  expect parse(
    valid.replace(`"07:30": "peak"`, `"07:30": "blinker"`)
  ).junctions[0].timetables[0].slots
    == [Slot { start: 0, due: :plan(1) }, Slot { start: 27_000, due: :blinker }]
  expect refusal(`"night"`, `"blinker"`)
    == "junction Hebbal: plan blinker: that name is kept for blinker hours"
}

test "every moment has exactly one plan" {
  for (original, replacement, reason) in [
    (`["sun"]`, "[]", "sun must be in exactly one timetable"),
    (`["sun"]`, `["sun", "sat"]`, "sat must be in exactly one timetable"),
    (`"work",`, `"work", "dates": ["2027-01-26"],`, "2027-01-26 is in more than one timetable"),
    (`"peak", "00:00"`, `"peak", "00:01"`, "timetable work: needs a plan for 00:00"),
    (`"07:30"`, `"00:00:00"`, "timetable work: 00:00 is listed twice"),
    (`"07:30"`, `"24:00"`, `timetable work: "24:00" isn't a time such as 07:30`),
    (`"07:30": "peak"`, `"07:30": "rush"`, "timetable work: the junction has no plan rush"),
  ] {
    expect refusal(original, replacement) == "junction Hebbal: {reason}"
  }
}

test "the corridor's traffic uses the main stage unless another is named" {
  hebbal = parse(valid.replace(`"stages"`, `"inbound": "P", "stages"`)).junctions[0]
  expect hebbal.outbound == 0 and hebbal.inbound == 1
  expect refusal(`"stages"`, `"inbound": "Q", "stages"`)
    == "junction Hebbal: inbound: the junction has no such stage"
}

test "junctions are in order along a road that can be driven" {
  var pair = parse(valid)
  pair.junctions.push(Junction { ..pair.junctions[0], name: "Nagawara" })
  expect check_positions(pair) fails InvalidSheet {
    reason: "junction Nagawara must be further along than the one before",
  }

  pair.junctions[1].position_m = 864_000
  expect check_positions(pair) fails InvalidSheet {
    reason: "junction Nagawara is a day's drive away",
  }

  expect [0, 4, 5, 14, 15].map(meters => pair.driving_time(meters)) == [0, 0, 1, 1, 2]
}

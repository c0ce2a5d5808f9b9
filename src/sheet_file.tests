const valid = """
  \{"corridor": "Ring Road", "junctions": [\{
    "name": "Hebbal",
    "stages": [
      \{"name": "A", "amber": 3, "all_red": 2},
      \{"name": "P", "walk": 7, "flashing": 8, "all_red": 1}
    ]
  }]}
  """

// Returns why the valid sheet is refused once `original` has been replaced in it.
fn refusal(original: Str, replacement: Str) -> Text {
  _ = parse(valid.replace(original, replacement)) catch e { return e.reason }
  "accepted"
}

test "reads the minimums of traffic and pedestrian stages" {
  expect parse(valid).junctions[0].stages == [
    Stage { name: "A", amber: 3, all_red: 2 },
    Stage { name: "P", is_for_pedestrians: true, walk: 7, amber: 8, all_red: 1 },
  ]
}

test "a minimum can't be left out, misspelled or negative" {
  needs = `needs either "amber", or both "walk" and "flashing"`
  expect refusal(`"amber": 3,`, "") == "junction Hebbal: stage A: {needs}"
  expect refusal(`"walk": 7,`, "") == "junction Hebbal: stage P: {needs}"
  expect refusal(`"walk": 7,`, `"walk": 7, "amber": 3,`) == "junction Hebbal: stage P: {needs}"
  expect refusal(`"amber": 3,`, `"amber": 3, "wlak": 9,`).contains("wlak")
  expect refusal(`"amber": 3`, `"amber": -3`).contains("stages[0].amber")
}

test "names are distinct and printable" {
  expect refusal(`"name": "P"`, `"name": "A"`) == "junction Hebbal: stage A is listed twice"
  expect refusal("Hebbal", `Heb\u001bbal`).contains("must be one line")
  expect refusal("Hebbal", "ಹೆಬ್ಬಾಳ") == "accepted"
}

expect parse(`{"corridor": "Ring Road", "junctions": []}`) fails InvalidSheet {
  reason: "needs at least one junction",
}

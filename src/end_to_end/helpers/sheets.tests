// Writes the text of a sheet from its parts, and has the sheets that several files of tests share.

pub const stage_a = `{"name": "A", "amber": 3, "all_red": 2}`
pub const stage_b = `{"name": "B", "amber": 3, "all_red": 2}`
pub const stage_p = `{"name": "P", "walk": 7, "flashing": 8, "all_red": 2}`

// With no timetables of its own, the junction has the sheet's.
pub fn junction_text(
  name: Str,
  position_m: Int,
  stages: [Text],
  plans: [Text],
  timetables: [Text] = [],
) -> Text {
  own = if timetables.is_empty() { "" } else { ", \"timetables\": [{timetables.join(", ")}]" }
  """
    \{"name": "{name}", "position_m": {position_m},
      "stages": [{stages.join(", ")}],
      "plans": [{plans.join(", ")}]{own}}
    """
}

// A timetable for all seven days, whose slots are given as in `"00:00": "night"`.
pub fn every_day(slots: Str) -> Text {
  """
    \{"name": "every day", "days": ["mon", "tue", "wed", "thu", "fri", "sat", "sun"],
      "plans": \{{slots}}}
    """
}

pub fn sheet_text(
  corridor: Str,
  junctions: [Text],
  timetables: [Text],
  changeover: Int? = none,
) -> Text {
  own = if changeover is some(seconds) { ", \"changeover\": {seconds}" } else { "" }
  """
    \{"corridor": "{corridor}", "speed_kmh": 36{own},
      "junctions": [{junctions.join(", ")}],
      "timetables": [{timetables.join(", ")}]}
    """
}

// Its plans run free, and differ only in their names.
pub fn hosur_road(
  names: [Str] = ["Dairy Circle"],
  plans: [Str] = ["free"],
  slots: Str = `"00:00": "free"`,
) -> Text {
  free_plans = plans.map(name => """
    \{"name": "{name}", "greens": [
      \{"stage": "A", "seconds": 30, "min": 20, "max": 45},
      \{"stage": "B", "seconds": 20, "min": 10, "max": 25},
      \{"stage": "P", "seconds": 8, "may_skip": true}
    ]}
    """)

  stages: List<Text> = [stage_a, stage_b, stage_p]
  junctions = List.filled_by(names.size, i => junction_text(names[i], 600 * i, stages, free_plans))
  sheet_text("Hosur Road", junctions, [every_day(slots)])
}

// Hosur Road with a plan named `day`, or these others, around its blinker hours.
pub fn blinker_sheet(slots: Str, plans: [Str] = ["day"]) -> Text {
  hosur_road(plans: plans, slots: slots)
}

pub const nightly = `"00:00": "blinker", "06:00": "day", "23:00": "blinker"`

// Hosur Road with two coordinated plans, and no crossing.
pub fn coordinated_sheet(
  names: [Str] = ["Dairy Circle"],
  slots: Str = `"00:00": "day"`,
  changeover: Int = 300,
) -> Text {
  day = """
    \{"name": "day", "cycle": 60, "offset": 0, "greens": [
      \{"stage": "A", "seconds": 30},
      \{"stage": "B", "seconds": 20, "min": 15, "max": 25}
    ]}
    """
  evening = """
    \{"name": "evening", "cycle": 80, "offset": 0, "greens": [
      \{"stage": "A", "seconds": 50},
      \{"stage": "B", "seconds": 20}
    ]}
    """
  junctions = List.filled_by(names.size, i => {
    junction_text(names[i], 600 * i, [stage_a, stage_b], [day, evening])
  })

  sheet_text("Hosur Road", junctions, [every_day(slots)], changeover)
}

// The corridor of example/sheet.json, with this many of its junctions from Domlur on.
pub fn airport_road(count: Size = 1, stages: [Text] = [stage_a, stage_b, stage_p]) -> Text {
  junctions = [
    junction_text("Domlur", 0, stages, airport_road_plans(0, 0)),
    junction_text("Kodihalli", 500, stages, airport_road_plans(50, 50)),
    junction_text("Manipal", 1100, stages, airport_road_plans(110, 20)),
  ]
  working_day = """
    \{"name": "working day", "days": ["mon", "tue", "wed", "thu", "fri", "sat"],
      "plans": \{"00:00": "night", "07:00": "peak", "11:00": "day", "22:00": "night"}}
    """
  holiday = """
    \{"name": "holiday", "days": ["sun"], "dates": ["2027-01-26"],
      "plans": \{"00:00": "night", "09:00": "day", "22:00": "night"}}
    """
  sheet_text("Old Airport Road (made-up timings)", junctions[..count], [working_day, holiday])
}

fn airport_road_plans(peak_offset: Int, day_offset: Int) -> List<Text> {
  night = """
    \{"name": "night", "greens": [
      \{"stage": "A", "seconds": 30, "min": 20, "max": 45},
      \{"stage": "B", "seconds": 15, "min": 10, "max": 25, "may_skip": true},
      \{"stage": "P", "seconds": 8, "may_skip": true}
    ]}
    """
  peak = """
    \{"name": "peak", "cycle": 120, "offset": {peak_offset}, "offset_to": "end", "greens": [
      \{"stage": "A", "seconds": 60},
      \{"stage": "B", "seconds": 30, "min": 20, "max": 36},
      \{"stage": "P", "seconds": 10, "may_skip": true}
    ]}
    """
  day = """
    \{"name": "day", "cycle": 90, "offset": {day_offset}, "greens": [
      \{"stage": "A", "seconds": 42},
      \{"stage": "B", "seconds": 20, "min": 15, "max": 24},
      \{"stage": "P", "seconds": 8, "may_skip": true}
    ]}
    """
  [night, peak, day]
}

// One coordinated crossing, at Hebbal.
pub fn ring_road(may_skip: Bool = false) -> Text {
  peak = """
    \{"name": "peak", "cycle": 60, "offset": 0, "greens": [
      \{"stage": "A", "seconds": 35},
      \{"stage": "P", "seconds": 10, "min": 7, "max": 15, "may_skip": {may_skip}}
    ]}
    """
  hebbal = junction_text("Hebbal", 0, [stage_a, stage_p], [peak])
  sheet_text("Ring Road", [hebbal], [every_day(`"00:00": "peak"`)])
}

// Reads the timing sheets from JSON, and refuses any that contradict themselves.
import json { Json }
import time
import ./local_time { Weekday }
import ./sheet {
  Allowance, Anchor, Coordination, CycleLength, Due, Junction, Leeway, Plan, Seconds, Sheet, Slot,
  Speed, Stage, Timetable, blinker_name, main_stage,
}

pub data InvalidSheet { reason: Text }

// Names are printed in the report, and have to match the log's.
type Name = Text where is_name(it), "must be one line, with no space at either end"

fn is_name(text: Str) -> Bool {
  not text.is_empty() and text == text.trim() and not text.chars.any(c => c.is_unsafe_to_print())
}

data SheetEntry is Json {
  corridor: Name,
  speed_kmh: Speed,
  tolerance: Seconds = 2,
  changeover: Seconds = 300,
  max_silence: Seconds = 900,
  timetables: List<TimetableEntry> = [],  // These are for junctions that have none of their own.
  junctions: List<JunctionEntry>,
}

data JunctionEntry is Json {
  name: Name,
  position_m: u32,
  outbound: Name?,
  inbound: Name?,
  stages: List<StageEntry>,
  plans: List<PlanEntry>,
  timetables: List<TimetableEntry>?,
}

data StageEntry is Json {
  name: Name,
  walk: Seconds?,
  amber: Seconds?,
  flashing: Seconds?,
  all_red: Seconds,
}

data PlanEntry is Json {
  name: Name,
  cycle: CycleLength?,
  offset: Seconds?,
  offset_to: Anchor?,
  greens: List<GreenEntry>,
}

data GreenEntry is Json {
  stage: Name,
  seconds: Seconds,
  min: Seconds?,
  max: Seconds?,
  may_skip: Bool = false,
}

data TimetableEntry is Json {
  name: Name,
  days: List<Weekday> = [],
  dates: List<time.Date> = [],
  plans: Map<Text, Name>,  // The keys are times of day.
}

pub fn parse(source: [u8]) -> Sheet {
  claim if succeeds {
    every junction in result.junctions { are_unambiguous(junction.timetables) }
  }

  entry = json.decode_strict<SheetEntry>(source) catch e { fail InvalidSheet { reason: "{e}" } }
  check_names("junction", entry.junctions.map(junction => junction.name))

  var junctions = List<Junction>()
  for junction in entry.junctions {
    junctions.push(
      within("junction {junction.name}", () => to_junction(junction, entry.timetables))
    )
  }

  leeway = Leeway { tolerance: entry.tolerance, changeover: entry.changeover }
  parsed = Sheet {
    corridor: entry.corridor,
    speed_kmh: entry.speed_kmh,
    leeway,
    max_silence: entry.max_silence,
    junctions,
  }

  check_positions(parsed)
  parsed
}

fn check_positions(parsed: Sheet) {
  junctions = parsed.junctions
  for i in 1..junctions.size {
    if junctions[i].position_m <= junctions[i - 1].position_m {
      fail InvalidSheet {
        reason: "junction {junctions[i].name} must be further along than the one before",
      }
    }

    if parsed.driving_time(junctions[i].position_m - junctions[0].position_m) >= local_time.day {
      fail InvalidSheet { reason: "junction {junctions[i].name} is a day's drive away" }
    }
  }
}

fn to_junction(entry: JunctionEntry, shared_timetables: [TimetableEntry]) -> Junction {
  claim if succeeds { are_unambiguous(result.timetables) }

  check_names("stage", entry.stages.map(stage => stage.name))
  stages = entry.stages.map(stage => within("stage {stage.name}", () => to_stage(stage)))

  check_names("plan", entry.plans.map(plan => plan.name))
  plans = entry.plans.map(plan => within("plan {plan.name}", () => to_plan(stages, plan)))

  timetables = to_timetables(plans, entry.timetables else shared_timetables)
  Junction {
    name: entry.name,
    position_m: entry.position_m,
    outbound: within("outbound", () => through_stage(stages, entry.outbound)),
    inbound: within("inbound", () => through_stage(stages, entry.inbound)),
    stages,
    plans,
    timetables,
  }
}

fn through_stage(stages: [Stage], name: Name?) -> Size {
  find_stage(stages, name else return main_stage)
}

fn find_stage(stages: [Stage], name: Str) -> Size {
  stages.find_where(stage => stage.name == name)
    else fail InvalidSheet { reason: "the junction has no such stage" }
}

fn to_stage(entry: StageEntry) -> Stage {
  amber = match (entry.amber, entry.flashing, entry.walk) {
    (some(seconds), none, _) | (none, some(seconds), some(_)) => seconds
    else => fail InvalidSheet { reason: `needs either "amber", or both "walk" and "flashing"` }
  }

  Stage {
    name: entry.name,
    is_for_pedestrians: entry.flashing is not none,
    walk: entry.walk else 0,
    amber,
    all_red: entry.all_red,
  }
}

fn to_plan(stages: [Stage], entry: PlanEntry) -> Plan {
  if entry.name == blinker_name {
    fail InvalidSheet { reason: "that name is kept for blinker hours" }
  }

  check_names("stage", entry.greens.map(green => green.stage))
  var greens =
    entry.greens.map(green => within("stage {green.stage}", () => to_allowance(stages, green)))
  if greens[0].stage != main_stage or greens[0].may_skip {
    fail InvalidSheet {
      reason: "must begin with stage {stages[main_stage].name}, and never skip it",
    }
  }

  coordination = to_coordination(entry)
  if coordination is some(fixed) {
    total = greens.sum(green => green.seconds + stages[green.stage].clearance())
    if total != fixed.cycle {
      fail InvalidSheet {
        reason: "the stages add up to {total} s, but the cycle is {fixed.cycle} s",
      }
    }

    // To keep the cycle's length, the main stage takes what the others leave, and gives what they
    // take, unless the sheet limits it.
    spare = greens[1..].sum(green => {
      if green.may_skip {
        green.seconds + stages[green.stage].clearance()
      } else {
        green.seconds - green.min
      }
    })

    borrowed = greens[1..].sum(green => green.max - green.seconds)

    // If all of the others are skipped, nothing ends the main green.
    can_stay_green = greens[1..].all(green => green.may_skip)
    edit main = greens[0]
    main.max = entry.greens[0].max
      else if can_stay_green { local_time.day } else { main.seconds + spare }
    main.min = entry.greens[0].min else max(main.seconds - borrowed, stages[main_stage].walk)
  }

  Plan { name: entry.name, greens, coordination }
}

fn to_allowance(stages: [Stage], entry: GreenEntry) -> Allowance {
  stage = find_stage(stages, entry.stage)
  shortest = entry.min else entry.seconds
  longest = entry.max else entry.seconds
  if not shortest <= entry.seconds <= longest {
    fail InvalidSheet { reason: `"seconds" must be from "min" to "max"` }
  }

  if shortest < stages[stage].walk {
    fail InvalidSheet { reason: "allows {shortest} s, but pedestrians need {stages[stage].walk} s" }
  }

  Allowance { stage, seconds: entry.seconds, min: shortest, max: longest, may_skip: entry.may_skip }
}

fn to_coordination(entry: PlanEntry) -> Coordination? {
  match (entry.cycle, entry.offset, entry.offset_to) {
    (none, none, none) => none
    (some(cycle), some(offset), anchor) if offset < cycle => {
      Coordination { cycle, offset, anchor: anchor else :start }
    }
    else => fail InvalidSheet {
      reason: `to be coordinated, needs a "cycle" and a smaller "offset"`,
    }
  }
}

fn to_timetables(plans: [Plan], entries: [TimetableEntry]) -> List<Timetable> {
  claim if succeeds { are_unambiguous(result) }

  check_names("timetable", entries.map(entry => entry.name))
  for at, day in Weekday.all {
    invariant every earlier: Weekday {
      Int(earlier) >= at or entries.count(entry => entry.days.has(earlier)) == 1
    }

    if entries.count(entry => entry.days.has(day)) != 1 {
      fail InvalidSheet { reason: "{day.name} must be in exactly one timetable" }
    }
  }

  dates = entries.flat_map(entry => entry.dates)
  for at, date in dates {
    invariant every earlier in dates[..at] { entries.count(entry => entry.dates.has(earlier)) <= 1 }

    if entries.count(entry => entry.dates.has(date)) > 1 {
      fail InvalidSheet { reason: "{date} is in more than one timetable" }
    }
  }

  prove every entry in entries {
    every date in entry.dates { dates.has(date) }
  }

  prove every date: time.Date { entries.count(entry => entry.dates.has(date)) <= 1 }

  timetables = entries.map(entry => to_timetable(plans, entry))
  prove every i, entry in entries {
    timetables[i].days == entry.days and timetables[i].dates == entry.dates
  }

  timetables
}

// No day is left without a timetable, or has two to choose from.
spec fn are_unambiguous(timetables: [Timetable]) -> Bool {
  days_have_one = every day: Weekday { timetables.count(timetable => timetable.days.has(day)) == 1 }
  days_have_one and every date: time.Date {
    timetables.count(timetable => timetable.dates.has(date)) <= 1
  }
}

fn to_timetable(plans: [Plan], entry: TimetableEntry) -> Timetable {
  claim if succeeds { result.days == entry.days and result.dates == entry.dates }

  slots = within("timetable {entry.name}", () => to_slots(plans, entry))
  Timetable { name: entry.name, days: entry.days, dates: entry.dates, slots }
}

fn to_slots(plans: [Plan], entry: TimetableEntry) -> List<Slot> {
  claim if succeeds { sheet.divide_the_day(result) }

  var slots = List<Slot>()
  for time_of_day, name in entry.plans {
    invariant every i, slot in slots {
      slot.start < local_time.day and every j in 0..i { slots[j].start != slot.start }
    }

    start = local_time.parse_time_of_day(time_of_day)
      else fail InvalidSheet { reason: "\"{time_of_day}\" isn't a time such as 07:30" }
    due = to_due(plans, name)
    if slots.any(slot => slot.start == start) {
      fail InvalidSheet { reason: "{time_of_day} is listed twice" }
    }

    slots.push(Slot { start, due })
  }

  slots.sort_by(slot => slot.start)
  if slots.first()?.start != 0 { fail InvalidSheet { reason: "needs a plan for 00:00" } }
  slots
}

fn to_due(plans: [Plan], name: Str) -> Due {
  if name == blinker_name { return :blinker }
  plan = plans.find_where(known => known.name == name)
    else fail InvalidSheet { reason: "the junction has no plan {name}" }
  :plan(plan)
}

// Checks that there's at least one of a kind of thing, and that no two share a name.
fn check_names(kind: Str, names: [Name]) {
  if names.is_empty() { fail InvalidSheet { reason: "needs at least one {kind}" } }
  for at, name in names {
    if names[..at].has(name) {
      fail InvalidSheet { reason: "{kind} {name} is listed twice" }
    }
  }
}

// Adds the place to the reason for any failure.
fn within<T>(place: Str, convert: fn() -> T fails InvalidSheet) -> T {
  convert() catch e { fail InvalidSheet { reason: "{place}: {e.reason}" } }
}

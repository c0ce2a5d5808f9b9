// Puts findings into words.
import ./audit { JunctionAudit }
import ./cycles { Gap, GapReason }
import ./drift { Trend }
import ./findings { Finding }
import ./limits { Breach }
import ./local_time { day }
import ./route { Direction }
import ./safety { Interval }
import ./schedule { PlanChange }
import ./sheet { Due, Junction, Sheet }
import ./spans { Span }
import ./unchecked { Hold }
import ./window { Effect }

pub fn title(finding: Finding) -> Str {
  match finding.cause {
    :wrong_plan(_) => "WRONG PLAN"
    :late_change(_) => "LATE PLAN CHANGE"
    :early_change(_) => "EARLY PLAN CHANGE"
    :clock_drift(_) | :clock_wander(..) => "CLOCK DRIFT"
    :clock_offset(_) => "CLOCK OFFSET"
    :manual_control => "LOOKS MANUAL"
    :unapproved_timing => "UNAPPROVED TIMING"
    :outside_limits => "OUTSIDE LIMITS"
    :not_on_blinker => "NOT ON BLINKER"
  }
}

pub fn explanation(junction: Junction, found: JunctionAudit, finding: Finding) -> Text {
  due = names(junction, Set.of(finding.members.map(i => found.cycles[i].due)).keys())
  match finding.cause {
    :wrong_plan(running) => "Ran {junction.plans[running].name} in place of {due}."
    :late_change(change) =>
      "{plan_change(junction, change.due)} came {duration(change.made - change.due.at)} late."
    :early_change(change) =>
      "{plan_change(junction, change.due)} came {duration(change.due.at - change.made)} early."
    :clock_drift(trend) => {
      "Went from {lateness(trend.first.lateness)} to {lateness(trend.last.lateness)}, {rate(trend)}."
    }
    :clock_wander(earliest, latest) => "Varied between {lateness(earliest)} and {lateness(latest)}."
    :clock_offset(seconds) => "Ran {due} a steady {lateness(seconds)}."
    :manual_control | :unapproved_timing | :outside_limits => match finding.worst {
      some(worst) => "At worst, {breach(junction, worst)}."
      none => "The greens were within the limits of {due}, but out of step with its cycle."
    }
    :not_on_blinker => "Was cycling when the blinker was due."
  }
}

pub fn signal_off(junction: Junction, stretch: Span) -> Text {
  due = names(junction, schedule.due_during(junction, stretch))
  "Off for {duration(stretch.seconds())} in place of {due}."
}

fn names(junction: Junction, plans: [Due]) -> Text {
  plans.map(due => junction.name_of(due)).join(" and ")
}

fn plan_change(junction: Junction, change: PlanChange) -> Text {
  plans = "from {junction.name_of(change.before)} to {junction.name_of(change.after)}"
  "The change {plans}, due at {local_time.format_time_of_day(change.at)},"
}

fn rate(trend: Trend) -> Text {
  direction = if trend.change() > 0 { "losing" } else { "gaining" }
  per_day = trend.loss_in(day).abs()
  if per_day == 0 {
    "{direction} less than 1 s a day"
  } else if per_day < 100 {
    "{direction} about {per_day} s a day"
  } else {
    "{direction} about {(per_day + 12) / 24} s an hour"
  }
}

fn breach(junction: Junction, worst: Breach) -> Text {
  stages = junction.stages
  match worst {
    :out_of_turn(stage) => "stage {stages[stage].name} ran out of turn"
    :skipped(stage) => "stage {stages[stage].name} was skipped"
    :too_short(stage, seconds, min) =>
      "stage {stages[stage].name} had {seconds} s of green (at least {min} s approved)"
    :too_long(stage, seconds, max) =>
      "stage {stages[stage].name} had {seconds} s of green (at most {max} s approved)"
    :held_clearance(stage, seconds, minimum) =>
      "the clearance after stage {stages[stage].name} lasted {seconds} s (minimum {minimum} s)"
  }
}

pub fn effect(sheet: Sheet, measured: Effect) -> Text {
  Effect { on_street, without_departures, .. } = measured
  sizes = if measured.cycles >= window.fewest_to_average {
    average = per_cycle(on_street, measured.cycles)
    "{average} s a cycle in place of {per_cycle(without_departures, measured.cycles)} s"
  } else {
    "{on_street} s in all in place of {without_departures} s"
  }

  percent = (100.0 * F64(without_departures - on_street) / F64(without_departures)).round()
  change = if percent == 0 {
    "no change"
  } else if percent > 0 {
    "{percent}% less"
  } else {
    "{-percent}% more"
  }

  "Window towards {destination(sheet, measured.direction)}: {sizes} ({change})."
}

pub fn destination(sheet: Sheet, direction: Direction) -> Str {
  sheet.junctions[if direction is :outbound { sheet.junctions.size - 1 } else { 0 }].name
}

pub fn per_cycle(seconds: Int, cycle_count: F64) -> Text {
  text = (F64(seconds) / cycle_count).to_fixed(1)
  if text == "-0.0" { "0.0" } else { text }
}

pub fn short_interval(junction: Junction, short: Interval) -> Text {
  stage = junction.stages[short.stage]
  part = stage.part_name(short.part)
  seconds = short.seconds
    else return "stage {stage.name} {part} or what followed was cut short while the logger couldn't see"
  length = if seconds == 0 { "was left out" } else { "lasted {seconds} s" }
  "stage {stage.name} {part} {length} (minimum {stage.minimum(short.part)} s)"
}

pub fn gap_totals(gaps: [Gap]) -> Text {
  totals = GapReason.all.filter_map(reason => {
    seconds = cycles.seconds_of(gaps, reason)
    if seconds > 0 { "{duration(seconds)} {reason.text}" } else { none }
  })

  "{totals.join(", ")}."
}

pub fn possible_hold(junction: Junction, hold: Hold) -> Text {
  stage = junction.stages[hold.stage]
  "Stage {stage.name} {stage.part_name(hold.part)} may have been held from {times(hold.span)}."
}

pub fn lateness(seconds: Int) -> Text {
  if seconds < 0 { "{-seconds} s early" } else { "{seconds} s late" }
}

pub fn times(span: Span) -> Text {
  is_one_day = local_time.date(span.start) == local_time.date(span.end)
  end = if is_one_day {
    local_time.format_time_of_day(span.end)
  } else {
    local_time.format(span.end)
  }

  "{local_time.format(span.start)} to {end}"
}

pub fn duration(seconds: Int) -> Text {
  parts = [(seconds / 3600, "h"), (seconds / 60 % 60, "min"), (seconds % 60, "s")]
  words = parts.filter(((count, _)) => count > 0).map(((count, unit)) => "{count} {unit}")
  if words.is_empty() { "0 s" } else { words.join(" ") }
}

expect [0, 59, 60, 90_061].map(duration) == ["0 s", "59 s", "1 min", "25 h 1 min 1 s"]
expect times(Span { start: day - 1, end: day }) == "1970-01-01 23:59:59 to 1970-01-02 00:00:00"

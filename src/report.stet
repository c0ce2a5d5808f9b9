// Words an audit for an engineer to read.
import unicode
import ./audit { Audit, Departure, JunctionAudit }
import ./cycles
import ./local_time
import ./safety { Interval }
import ./sheet { Junction, Sheet }
import ./spans { Span, SpanSet }
import ./unchecked { Run }
import ./window { Window }
import ./wording { duration }

const times_per_line = 4

pub fn render(sheet: Sheet, audit: Audit) -> Text {
  // Each junction's short intervals are printed under its name.
  claim every i, junction in sheet.junctions {
    audit.junctions[i].short_intervals.is_empty()
      or result.contains(section(junction, short_interval_lines(junction, audit.junctions[i])))
  }

  var text = "{sheet.corridor}\n\n{summary(sheet, audit)}"
  if sheet.junctions.size > 1 { text += "\n{window_table(sheet, audit.windows)}" }
  for index, junction in sheet.junctions {
    text += junction_section(sheet, junction, audit.junctions[index])
  }

  text
}

fn summary(sheet: Sheet, audit: Audit) -> Text {
  has_off_time = audit.junctions.any(found => found.gaps.any(gap => gap.is_off()))
  var header: List<Text> = ["Junction", "Logged", "In gaps", "Cycles", "Departing", "Too short"]
  if has_off_time { header.append(["Blinker", "Signal off"]) }

  var rows: List<List<Text>> = [header]
  for index, junction in sheet.junctions {
    found = audit.junctions[index]
    in_gaps = found.gaps.sum(gap => gap.span.seconds())
    logged = in_gaps + found.cycles.sum(judged => judged.cycle.span.seconds())
    var row: List<Text> = [
      junction.name,
      if logged == 0 { "no log" } else { duration(logged) },
      duration(in_gaps),
      "{found.cycles.size}",
      "{found.cycles.count(judged => judged.departs())}",
      "{found.short_intervals.count(short => short.is_confirmed)}",
    ]
    if has_off_time {
      row.push(duration(cycles.seconds_of(found.gaps, :blinker)))
      row.push(duration(cycles.seconds_of(found.gaps, :signal_off)))
    }

    rows.push(row)
  }

  unicode.format_table(rows, [:left, :right, :right, :right, :right, :right, :right, :right])
}

fn window_table(sheet: Sheet, windows: [Window]) -> Text {
  if windows.is_empty() {
    return "The driving window wasn't measured. That takes a few cycles in which every junction\n"
      + "is logged, and has a coordinated plan due.\n"
  }

  var rows: List<List<Text>> = [
    ["Towards", "Plan", "Approved", "Without departures", "On street", "Lost"],
  ]
  for measured in windows {
    totals = [measured.approved, measured.without_departures, measured.on_street, measured.lost()]
    rows.push(
      [copy wording.destination(sheet, measured.direction), measured.plans]
        + totals.map(seconds => wording.per_cycle(seconds, measured.cycles))
    )
  }

  "Window for driving through every green at {sheet.speed_kmh} km/h, in average seconds a cycle\n"
    + unicode.format_table(rows, [:left, :left, :right, :right, :right, :right])
}

fn junction_section(sheet: Sheet, junction: Junction, found: JunctionAudit) -> Text {
  claim found.short_intervals.is_empty()
    or result.starts_with(section(junction, short_interval_lines(junction, found)))

  short = short_interval_lines(junction, found)
  departures = departure_lines(sheet, junction, found)
  others = departures + found.unchecked.flat_map(run => unchecked_lines(junction, run))
  if short.is_empty() and others.is_empty() { return "" }
  section(junction, short) + indented(others)
}

fn section(junction: Junction, lines: [Text]) -> Text {
  // The claims above are in terms of this function, so they rely on it to drop no line.
  claim result.starts_with("\n" + junction.name + "\n")
  claim every line in lines { result.contains(line) }

  "\n{junction.name}\n" + indented(lines)
}

fn indented(lines: [Text]) -> Text { lines.map(line => "  {line}\n").join("") }

// A badly set controller is short in every cycle, so like intervals share a heading.
fn short_interval_lines(junction: Junction, found: JunctionAudit) -> List<Text> {
  // Each one's time is under a heading that describes it.
  claim every short in found.short_intervals {
    lists(
      result,
      short.is_confirmed,
      wording.short_interval(junction, short),
      local_time.format(short.at),
    )
  }

  manual = manual_times(found)
  groups = found.short_intervals.group_by(short => heading_of(junction, short, manual))

  prove every short in found.short_intervals { heading_of(junction, short, manual) returns _ }

  var lines = List<Text>()
  for heading, intervals in groups {
    invariant every short in found.short_intervals {
      _rest.has(heading_of(junction, short, manual))
        or lists(
          lines,
          short.is_confirmed,
          wording.short_interval(junction, short),
          local_time.format(short.at),
        )
    }

    group = group_lines(heading, intervals)
    prove every short in found.short_intervals {
      if heading_of(junction, short, manual) == heading { intervals.has(short) }
    }

    prove every short in found.short_intervals {
      if heading_of(junction, short, manual) == heading {
        lists(
          group,
          short.is_confirmed,
          wording.short_interval(junction, short),
          local_time.format(short.at),
        )
      }
    }

    lines.append(group)
  }

  lines
}

fn manual_times(found: JunctionAudit) -> SpanSet {
  manual = found.departures.filter(departure => departure.finding.cause is :manual_control)
  SpanSet.of(manual.map(departure => departure.finding.span))
}

fn heading_of(junction: Junction, short: Interval, manual: SpanSet) -> Text {
  claim is_heading(result, short.is_confirmed, wording.short_interval(junction, short))

  title = if short.is_confirmed { "TOO SHORT" } else { "MAY BE TOO SHORT" }
  "{title}: {wording.short_interval(junction, short)}"
    + if manual.contains(short.at) { ", under what looks like manual control" } else { "" }
}

fn group_lines(heading: Str, intervals: [Interval]) -> List<Text> {
  claim result.size > 0 and result[0] == heading
  claim every i in 1..result.size { result[i].starts_with("  ") }
  claim every short in intervals {
    any i in 1..result.size { result[i].contains(local_time.format(short.at)) }
  }

  var lines: List<Text> = [heading]
  for row in intervals.chunks(times_per_line) { lines.push(times_line(row)) }
  lines
}

fn times_line(row: [Interval]) -> Text {
  claim result.starts_with("  ")
  claim every short in row { result.contains(local_time.format(short.at)) }

  "  " + row.map(short => local_time.format(short.at)).join(", ")
}

// A heading has this description, and one of the indented lines right under it has this time.
spec fn lists(lines: [Text], is_confirmed: Bool, description: [u8], time: [u8]) -> Bool {
  any top, heading in lines {
    is_heading(heading, is_confirmed, description) and any row in top + 1..lines.size {
      lines[row].contains(time) and every i in top + 1..=row { lines[i].starts_with("  ") }
    }
  }
}

spec fn is_heading(line: [u8], is_confirmed: Bool, description: [u8]) -> Bool {
  if is_confirmed {
    line.starts_with("TOO SHORT: " + description)
  } else {
    line.starts_with("MAY BE TOO SHORT: " + description)
  }
}

// The findings and the off time that isn't approved, in order of their start.
fn departure_lines(sheet: Sheet, junction: Junction, found: JunctionAudit) -> List<Text> {
  var entries = found.departures.map(
    departure => (departure.finding.span.start, finding_lines(sheet, junction, found, departure))
  )
  for stretch in found.signal_off().spans {
    entries.push((stretch.start, signal_off_lines(junction, stretch)))
  }

  entries.sort_by_int(((start, _)) => start)
  entries.flat_map(((_, lines)) => lines)
}

fn signal_off_lines(junction: Junction, stretch: Span) -> List<Text> {
  ["SIGNAL OFF: {wording.times(stretch)}", "  {wording.signal_off(junction, stretch)}"]
}

fn finding_lines(
  sheet: Sheet,
  junction: Junction,
  found: JunctionAudit,
  departure: Departure,
) -> List<Text> {
  finding = departure.finding
  count = finding.members.size.with_noun("cycle", "cycles")
  var lines: List<Text> = [
    "{wording.title(finding)}: {wording.times(finding.span)}, {count}",
    "  {wording.explanation(junction, found, finding)}",
  ]

  if finding.timetable is some(timetable) {
    lines.push("  That day's plans match the {junction.timetables[timetable].name} timetable.")
  }

  lines + departure.effects.map(effect => "  {wording.effect(sheet, effect)}")
}

fn unchecked_lines(junction: Junction, run: Run) -> List<Text> {
  lines: List<Text> = ["NOT CHECKED: {wording.times(run.span)}", "  {wording.gap_totals(run.gaps)}"]
  lines + run.holds.map(hold => "  {wording.possible_hold(junction, hold)}")
}

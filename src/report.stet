// Words an audit for an engineer to read.
import unicode
import ./audit { Audit, JunctionAudit }
import ./local_time
import ./sheet { Junction, Sheet }
import ./window { Window }
import ./wording { duration }

const times_per_line = 4

pub fn render(sheet: Sheet, audit: Audit) -> Text {
  var text = "{sheet.corridor}\n\n{summary(sheet, audit)}"
  if sheet.junctions.size > 1 { text += "\n{window_table(sheet, audit.windows)}" }
  for index, junction in sheet.junctions {
    text += junction_section(sheet, junction, audit.junctions[index])
  }

  text
}

fn summary(sheet: Sheet, audit: Audit) -> Text {
  var rows: List<List<Text>> = [
    ["Junction", "Logged", "In gaps", "Cycles", "Departing", "Too short"],
  ]
  for index, junction in sheet.junctions {
    found = audit.junctions[index]
    in_gaps = found.gaps.sum(gap => gap.span.seconds())
    logged = in_gaps + found.cycles.sum(judged => judged.cycle.span.seconds())
    rows.push([
      junction.name,
      if logged == 0 { "no log" } else { duration(logged) },
      duration(in_gaps),
      "{found.cycles.size}",
      "{found.cycles.count(judged => judged.departs())}",
      "{found.short_intervals.size}",
    ])
  }

  unicode.format_table(rows, [:left, :right, :right, :right, :right, :right])
}

fn window_table(sheet: Sheet, windows: [Window]) -> Text {
  if windows.is_empty() {
    return "The driving window wasn't measured. That takes a few cycles in which every junction\n"
      + "is logged, and has a coordinated plan due.\n"
  }

  var rows: List<List<Text>> = [
    ["Towards", "Plan", "Approved", "Without departures", "On street", "Lost"],
  ]
  for measured in windows {
    totals = [
      measured.planned,
      measured.repaired,
      measured.actual,
      measured.repaired - measured.actual,
    ]
    rows.push(
      [copy wording.destination(sheet, measured.direction), measured.plans]
        + totals.map(seconds => wording.per_cycle(seconds, measured.cycles))
    )
  }

  "Window for driving through every green at {sheet.speed_kmh} km/h, in average seconds a cycle\n"
    + unicode.format_table(rows, [:left, :left, :right, :right, :right, :right])
}

fn junction_section(sheet: Sheet, junction: Junction, found: JunctionAudit) -> Text {
  lines = short_interval_lines(junction, found)
    + List.filled_by(found.findings.size, i => finding_lines(sheet, junction, found, i)).join([])
  if lines.is_empty() { return "" }
  "\n{junction.name}\n" + lines.map(line => "  {line}\n").join("")
}

// A badly set controller is short in every cycle, so like intervals share a heading.
fn short_interval_lines(junction: Junction, found: JunctionAudit) -> List<Text> {
  manual =
    found.findings.filter(finding => finding.cause is :manual_control).map(finding => finding.span)
  groups = found.short_intervals.group_by(short => {
    is_manual = manual.any(span => span.has(short.at))
    wording.short_interval(junction, short)
      + if is_manual { ", under what looks like manual control" } else { "" }
  })

  var lines = List<Text>()
  for heading, intervals in groups {
    lines.push("TOO SHORT: {heading}")
    for row in intervals.chunks(times_per_line) {
      lines.push("  " + row.map(short => local_time.format(short.at)).join(", "))
    }
  }

  lines
}

fn finding_lines(
  sheet: Sheet,
  junction: Junction,
  found: JunctionAudit,
  index: Size,
) -> List<Text> {
  finding = found.findings[index]
  count = finding.members.size.with_noun("cycle", "cycles")
  var lines: List<Text> = [
    "{wording.title(finding)}: {wording.times(finding.span)}, {count}",
    "  {wording.explanation(junction, found, finding)}",
  ]

  if finding.timetable is some(timetable) {
    lines.push("  That day's plans match the {junction.timetables[timetable].name} timetable.")
  }

  lines + found.effects[index].map(effect => "  {wording.effect(sheet, effect)}")
}

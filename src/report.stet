// Words an audit for an engineer to read.
import unicode
import ./audit { Audit, JunctionAudit }
import ./local_time
import ./safety { Interval }
import ./sheet { Junction, Sheet }

const times_per_line = 4

pub fn render(sheet: Sheet, audit: Audit) -> Text {
  var text = "{sheet.corridor}\n\n{summary(sheet, audit)}"
  for index, junction in sheet.junctions {
    text += junction_section(junction, audit.junctions[index])
  }

  text
}

fn summary(sheet: Sheet, audit: Audit) -> Text {
  var rows: List<List<Text>> = [
    ["Junction", "Logged", "In gaps", "Cycles", "Departing", "Too short"],
  ]
  for index, junction in sheet.junctions {
    found = audit.junctions[index]
    in_gaps = found.gaps.sum(gap => gap.span.seconds())
    logged = in_gaps + found.cycles.sum(judged => judged.cycle.span.seconds())
    rows.push([
      junction.name,
      if logged == 0 { "no log" } else { duration(logged) },
      duration(in_gaps),
      "{found.cycles.size}",
      "{found.cycles.count(judged => judged.departs())}",
      "{found.short_intervals.size}",
    ])
  }

  unicode.format_table(rows, [:left, :right, :right, :right, :right, :right])
}

fn junction_section(junction: Junction, found: JunctionAudit) -> Text {
  lines = short_interval_lines(junction, found)
  if lines.is_empty() { return "" }
  "\n{junction.name}\n" + lines.map(line => "  {line}\n").join("")
}

// A badly set controller is short in every cycle, so like intervals share a heading.
fn short_interval_lines(junction: Junction, found: JunctionAudit) -> List<Text> {
  var lines = List<Text>()
  for heading, intervals in found.short_intervals.group_by(
    short => describe_short(junction, short)
  ) {
    lines.push("TOO SHORT: {heading}")
    for row in intervals.chunks(times_per_line) {
      lines.push("  " + row.map(short => local_time.format(short.at)).join(", "))
    }
  }

  lines
}

fn describe_short(junction: Junction, short: Interval) -> Text {
  stage = junction.stages[short.stage]
  part = if stage.is_for_pedestrians { short.part.for_pedestrians } else { short.part.for_traffic }
  length = if short.seconds == 0 { "was left out" } else { "lasted {short.seconds} s" }
  "stage {stage.name} {part} {length} (minimum {stage.minimum(short.part)} s)"
}

fn duration(seconds: Int) -> Text {
  parts = [(seconds / 3600, "h"), (seconds / 60 % 60, "min"), (seconds % 60, "s")]
  words = parts.filter(((count, _)) => count > 0).map(((count, unit)) => "{count} {unit}")
  if words.is_empty() { "0 s" } else { words.join(" ") }
}

expect [0, 59, 60, 90_061].map(duration) == ["0 s", "59 s", "1 min", "25 h 1 min 1 s"]

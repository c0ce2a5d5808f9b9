// Lists every cycle and gap as CSV, so that an engineer can see what a report was based on.
import csv
import ./audit { Audit }
import ./cycles { Cycle }
import ./local_time
import ./sheet { Junction, Sheet }

pub fn render(sheet: Sheet, audit: Audit) -> Text {
  var writer = csv.Writer.for_people(',', line_ending: :lf)
  writer.write_row(["junction", "start", "seconds", "kind", "verdict", "greens"])
  for index, junction in sheet.junctions {
    for segment in audit.junctions[index].segments {
      span = segment.span()
      details: List<Text> = match segment {
        :cycle(cycle) => ["cycle", "", describe_greens(junction, cycle)]
        :gap(gap) => ["gap", gap.reason.text, ""]
      }

      writer.write_row([junction.name, local_time.format(span.start), "{span.seconds()}"] + details)
    }
  }

  writer.take_text()
}

fn describe_greens(junction: Junction, cycle: Cycle) -> Text {
  cycle.greens.map(green => "{junction.stages[green.stage].name}:{green.span.seconds()}").join(" ")
}

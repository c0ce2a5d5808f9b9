// Lists every cycle and gap as CSV, so that an engineer can see what a report was based on.
import csv
import ./audit { Audit }
import ./cycles { Cycle }
import ./local_time
import ./sheet { Junction, Sheet }
import ./spans { Span }
import ./verdicts { Judged, Verdict }
import ./wording

const header: List<Text> = [
  "junction", "start", "seconds", "kind", "verdict", "due", "running", "greens",
]

// `details` has the cells from "kind" on.
data Row { span: Span, details: List<Text> }

pub fn render(sheet: Sheet, audit: Audit) -> Text {
  var writer = csv.Writer.for_people(',', line_ending: :lf)
  writer.write_row(header)
  for index, junction in sheet.junctions {
    found = audit.junctions[index]
    var rows = found.cycles.map(judged => cycle_row(junction, judged))
      + found.gaps.map(gap => Row { span: gap.span, details: ["gap", gap.reason.text, "", "", ""] })
    rows.sort_by_int(row => row.span.start)
    for row in rows {
      writer.write_row(
        [junction.name, local_time.format(row.span.start), "{row.span.seconds()}"] + row.details
      )
    }
  }

  writer.take_text()
}

fn cycle_row(junction: Junction, judged: Judged) -> Row {
  Row {
    span: judged.cycle.span,
    details: [
      "cycle",
      describe_verdict(judged.verdict),
      junction.name_of(judged.due),
      if judged.running is some(plan) { junction.plans[plan].name } else { "" },
      describe_greens(junction, judged.cycle),
    ],
  }
}

fn describe_verdict(verdict: Verdict) -> Text {
  match verdict {
    :as_approved => "as approved"
    :changing_plan => "changing plan"
    :restarting => "restarting"
    :off_beat(lateness) => wording.lateness(lateness)
    :wrong_plan(_) => "wrong plan"
    :unexplained => "fits no plan"
    :not_on_blinker => "not on blinker"
  }
}

fn describe_greens(junction: Junction, cycle: Cycle) -> Text {
  cycle.greens.map(green => "{junction.stages[green.stage].name}:{green.span.seconds()}").join(" ")
}

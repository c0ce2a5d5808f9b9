import ./controller { Controller, Event }
import ./cycle_table
import ./fixtures { blinking, corridor, hour, junction, main_road, midday, night, peak, side_road }
import ./history { Change }
import ./local_time
import ./report
import ./wording

fn cells_of(row: Str) -> List<Str> {
  row.split_text("  ").map(cell => cell.trim()).filter(cell => not cell.is_empty())
}

fn JunctionAudit.findings(self) -> List<Finding> { @departures.map(departure => departure.finding) }

test "any mix of faults is reported in full" (start: u16, first: List<Event>, second: List<Event>) {
  var sheet = corridor()
  if each(false, true) { sheet.junctions[0] = blinking(sheet.junctions[0]) }

  var controllers = sheet.junctions.map(approved => Controller(approved, 6 * hour + Int(start)))
  for event in first.first_items(12) { controllers[0].play(event) }
  for event in second.first_items(12) { controllers[1].play(event) }

  result = run(sheet, controllers.map(controller => controller.history()))
  text = report.render(sheet, result)
  for found in result.junctions {
    expect found.short_intervals.all(short => text.contains(local_time.format(short.at)))
    for finding in found.findings() {
      expect text.contains("{wording.title(finding)}: {wording.times(finding.span)}")
      expect finding.members.all(i => found.cycles[i].departs())
    }
  }

  // Each junction's section has its own departures, whose counts add up to those in the summary.
  for i, found in result.junctions {
    section = text.cut_text("\n{sheet.junctions[i].name}\n").1?.cut_text("\n\n").0 else ""
    headings = section.lines().filter(line => line.ends_with(" cycle") or line.ends_with(" cycles"))
    expect headings.map(line => copy line) == found.findings().map(finding => {
      count = finding.members.size.with_noun("cycle", "cycles")
      "  {wording.title(finding)}: {wording.times(finding.span)}, {count}"
    })

    counts = [
      found.cycles.size,
      found.findings().sum(finding => finding.members.size),
      found.short_intervals.count(short => short.is_confirmed),
    ]
    expect cells_of(text.lines()[3 + i])[3..6].filter_map(cell => cell.to_int()) == counts
  }

  segments = result.junctions.sum(found => found.cycles.size + found.gaps.size)
  expect cycle_table.render(sheet, result).count("\n") == 1 + segments
}

// Starts within an hour of when a working day's blinker hours end, or begin.
fn near_blinker_hours(is_evening: Bool, start: i8, events: [Event]) -> Controller {
  var controller =
    Controller(blinking(junction()), (if is_evening { 22 } else { 7 }) * hour + 20 * Int(start))
  for event in events.first_items(12) { controller.play(event) }
  controller
}

fn audit_alone(approved: Junction, history: History) -> JunctionAudit {
  run(Sheet { ..corridor(), junctions: [approved] }, [history]).junctions[0]
}

test "each unbroken run of cycles that aren't on the blinker is one departure, with no others" (
  is_evening: Bool,
  start: i8,
  events: List<Event>,
) {
  controller = near_blinker_hours(is_evening, start, events)
  found = audit_alone(controller.junction, controller.history())
  var runs = List<List<Size>>()
  for i, judged in found.cycles {
    is_at_night = not 7 * hour <= local_time.since_midnight(judged.cycle.span.start) < 22 * hour
    if not is_at_night or judged.verdict is :changing_plan { continue }
    if runs.last()?.last() == i - 1
        and found.cycles[i - 1].cycle.span.end == judged.cycle.span.start {
      runs[runs.size - 1].push(i)
    } else {
      runs.push([i])
    }
  }

  expect found.findings()
      .filter(finding => finding.cause is :not_on_blinker)
      .map(finding => finding.members)
    == runs
}

test "blinker hours change neither the short intervals nor what wasn't checked" (
  is_evening: Bool,
  start: i8,
  events: List<Event>,
) {
  history = near_blinker_hours(is_evening, start, events).history()
  blinks = audit_alone(blinking(junction()), history)
  never_blinks = audit_alone(junction(), history)
  expect blinks.short_intervals == never_blinks.short_intervals
  expect blinks.unchecked == never_blinks.unchecked
}

// Seconds off, and then seconds of running.
data Cut { off: Outage, on: Outage }
type Outage = Int where 1 <= it <= 900

test "power cuts at a sound junction are reported as nothing but off time" (
  cuts: List<Cut>,
  seed: u8,
) {
  (plan, start) = each((night, hour), (peak, 7 * hour), (midday, 12 * hour))
  var controller = Controller(junction(), start, seed)
  for cut in cuts.first_items(6) {
    controller.show(:off, cut.off)
    controller.run(plan, until: controller.now - fixtures.monday + cut.on)
  }

  found = audit_alone(junction(), controller.history())
  expect found.findings().is_empty() and found.short_intervals.is_empty()
  expect found.signal_off().spans.size == min(cuts.size, 6)
}

test "off time changes no cycle's verdict but to pass one just after it as restarting" (
  is_evening: Bool,
  start: i8,
  events: List<Event>,
) {
  controller = near_blinker_hours(is_evening, start, events)
  rows = controller.history().changes
  var never_off = History.new()
  for row in rows {
    expect never_off.add(if row.signal is :off { Change { ..row, signal: :unknown } } else { row })
  }

  with_cuts = audit_alone(controller.junction, controller.history()).cycles
  without = audit_alone(controller.junction, never_off).cycles
  expect with_cuts.size == without.size
  for i, judged in with_cuts {
    if judged.verdict is not :restarting {
      expect judged == without[i]
      continue
    }

    expect without[i].departs() and judged == Judged { ..without[i], verdict: :restarting }
    expect any row in 1..rows.size {
      rows[row - 1].signal is :off and 0 <= judged.cycle.span.start - rows[row].at < 300
    }
  }
}

test "a log may run from the first date to the last" {
  var history = History.new()
  for text in ["0000-01-01 00:00:00", "9999-12-31 23:54:59"] {
    start = try local_time.parse(text)
    expect history.add(Change { at: start, signal: :lit(main_road, :green) })
    expect history.add(Change { at: start + 200, signal: :lit(side_road, :green) })
    expect history.add(Change { at: start + 300, signal: :lit(main_road, :green) })
  }

  text = report.render(corridor(), run(corridor(), [history, history]))
  expect text.contains("0000-01-01 00:00:00 to 00:05:00") and text.contains("23:54:59 to 23:59:59")
}

test "a signal may be off from the first date to the last" {
  var history = History.new()
  for text in ["0000-01-01 00:00:00", "9999-12-31 23:59:59"] {
    expect history.add(Change { at: try local_time.parse(text), signal: :off })
  }

  text = report.render(corridor(), run(corridor(), [history, History.new()]))
  expect text.ends_with("Off for 87658199 h 59 min 59 s in place of night and peak and midday.\n")
}

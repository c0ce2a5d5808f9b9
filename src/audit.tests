import ./controller { Controller }
import ./cycle_table
import ./fixtures { corridor, crossing, hour, main_road, side_road }
import ./history { Change }
import ./local_time
import ./report
import ./wording

type PlanNumber = Int where 0 <= it <= 2
type Minutes = Int where 0 <= it <= 40

type Event =
  | run(plan: PlanNumber, Minutes)
  | by_hand(Minutes)
  | off(Minutes)
  | silence(Minutes)
  | set_clock(lateness: i8, drift: i8)
  | cut_in(green: u8)

fn Controller.play(edit self, event: Event) {
  elapsed = @now - fixtures.monday
  match event {
    :run(plan, minutes) => @run(plan, until: elapsed + 60 * minutes)
    :by_hand(minutes) => @run_by_hand(until: elapsed + 60 * minutes)
    :off(minutes) => @show(:off, 60 * minutes)
    :silence(minutes) => @show(:lit(main_road, :green), 60 * minutes)
    :set_clock(lateness, drift) => {
      @clock_error = 1000 * Int(lateness)
      @drift = drift
    }
    :cut_in(green) => @show(:lit(if green % 2 == 0 { side_road } else { crossing }, :green), green)
  }
}

test "any mix of faults is reported in full" (start: u16, first: List<Event>, second: List<Event>) {
  sheet = corridor()
  var controllers = sheet.junctions.map(approved => Controller(approved, 6 * hour + Int(start)))
  for event in first.first_items(12) { controllers[0].play(event) }
  for event in second.first_items(12) { controllers[1].play(event) }

  result = run(sheet, controllers.map(controller => controller.history()))
  text = report.render(sheet, result)
  for found in result.junctions {
    expect found.short_intervals.all(short => text.contains(local_time.format(short.at)))
    for finding in found.findings {
      expect text.contains("{wording.title(finding)}: {wording.times(finding.span)}")
      expect finding.members.all(i => found.cycles[i].departs())
    }
  }

  segments = result.junctions.sum(found => found.cycles.size + found.gaps.size)
  expect cycle_table.render(sheet, result).count("\n") == 1 + segments
}

test "a log may run from the first date to the last" {
  var history = History.new()
  for text in ["0000-01-01 00:00:00", "9999-12-31 23:54:59"] {
    start = try local_time.parse(text)
    expect history.add(Change { at: start, signal: :lit(main_road, :green) })
    expect history.add(Change { at: start + 200, signal: :lit(side_road, :green) })
    expect history.add(Change { at: start + 300, signal: :lit(main_road, :green) })
  }

  text = report.render(corridor(), run(corridor(), [history, history]))
  expect text.contains("0000-01-01 00:00:00 to 00:05:00") and text.contains("23:54:59 to 23:59:59")
}

import ./controller { Controller }
import ./fixtures { corridor, crossing, hour, junction, main_road, midday, night, peak, side_road }
import ./history { History }

// The report on a corridor where only the first junction has a log.
fn report_on(controller: Controller) -> Text {
  render(corridor(), audit.run(corridor(), [controller.history(), History.new()]))
}

fn without_traffic(start: Int) -> Controller {
  var controller = Controller(junction(), start)
  controller.has_traffic = false
  controller
}

test "short intervals are reported during manual control" {
  var controller = without_traffic(8 * hour)
  controller.show(:lit(main_road, :green), 300)
  controller.serve(side_road, 30)
  controller.serve(crossing, 4)
  controller.run(peak, until: 9 * hour)

  expect report_on(controller).contains("""
    Hebbal
      TOO SHORT: stage A amber was left out (minimum 3 s), under what looks like manual control
        2027-01-04 08:05:00
      TOO SHORT: stage A all-red was left out (minimum 2 s), under what looks like manual control
        2027-01-04 08:05:00
      TOO SHORT: stage P walk lasted 4 s (minimum 7 s), under what looks like manual control
        2027-01-04 08:05:35
      LOOKS MANUAL: 2027-01-04 08:00:00 to 08:09:00, 2 cycles
        At worst, stage A had 300 s of green (at most 90 s approved).
    """)
}

test "a short interval is reported in a gap, and in a cycle that's otherwise approved" {
  var controller = without_traffic(hour)
  controller.serve(crossing, 6)
  controller.serve(main_road, 20)
  controller.serve(crossing, 6)

  expect report_on(controller).contains("""
      TOO SHORT: stage P walk lasted 6 s (minimum 7 s)
        2027-01-04 01:00:00, 2027-01-04 01:00:41
    """)
}

test "a junction with no log isn't passed as sound" {
  expect report_on(without_traffic(0)).contains("Nagawara  no log")
}

test "a drift is reported with its size and its rate" {
  var controller = without_traffic(11 * hour)
  controller.drift = 5
  controller.run(midday, until: 13 * hour)
  expect report_on(controller)
    .contains("Went from 4 s late to 34 s late, losing about 18 s an hour.")
}

test "a clock that wanders off and back is reported with how far it went" {
  var controller = without_traffic(7 * hour + 60)
  for (drift, until) in [(5, 9 * hour), (-5, each(10 * hour + 1800, 11 * hour - 240))] {
    controller.drift = drift
    controller.run(peak, until)
  }

  text = report_on(controller)
  expect text.contains("CLOCK DRIFT") and text.contains("Varied between 3 s late and 36 s late.")
}

test "a late change is reported with its delay, and a wrong day with its timetable" {
  var controller = without_traffic(6 * hour)
  controller.run(night, until: 7 * hour + 1200)
  expect report_on(controller)
    .contains("Ran night in place of peak.\n    That day's plans match the holiday timetable.")

  controller.run(peak, until: 8 * hour)
  expect report_on(controller)
    .contains("The change from night to peak, due at 07:00:00, came 20 min 45 s late.")
}

test "an early change is reported with its lead" {
  var controller = without_traffic(9 * hour + 60)
  controller.run(peak, until: 10 * hour)
  controller.run(midday, until: 12 * hour)
  text = report_on(controller)
  expect text.contains("EARLY PLAN CHANGE: 2027-01-04 10:01:00 to ")
  expect text.contains("The change from peak to midday, due at 11:00:00, came 59 min early.")
}

test "the window is reported for the corridor, and for each departure" {
  // Both start in step, but the logs only share 59 and 7/8 cycles.
  var first = without_traffic(8 * hour + 60)
  var second = Controller(corridor().junctions[1], 8 * hour + 105)
  second.has_traffic = false
  second.clock_error = 15_000
  first.run(peak, until: 10 * hour)
  second.run(peak, until: 10 * hour)

  text = render(corridor(), audit.run(corridor(), [first.history(), second.history()]))
  expect text.contains("""
    Towards   Plan  Approved  Without departures  On street   Lost
    Nagawara  peak      59.9                59.9       45.1   14.8
    """)
  expect text.contains("""
        Ran peak a steady 15 s late.
        Window towards Nagawara: 45.0 s a cycle in place of 60.0 s (25% less).
    """)
  expect report_on(first).contains("The driving window wasn't measured.")
}

import ./fixtures { corridor, hour, junction, main_road, midday, monday, peak, side_road }

fn on_monday(start: Int, end: Int) -> Span { Span { start: monday + start, end: monday + end } }

test "each direction has its own stages and delays" {
  var sheet = corridor()
  sheet.junctions[0].inbound = side_road
  expect Route.of(sheet, :outbound).stops
    == [Stop { stage: main_road, delay: 0 }, Stop { stage: main_road, delay: 30 }]
  expect Route.of(sheet, :inbound).stops
    == [Stop { stage: side_road, delay: 30 }, Stop { stage: main_road, delay: 0 }]
}

test "planned greens are placed by the offset of either edge of the main green" {
  hebbal = junction(offset: 10)
  expect planned_greens(hebbal, hebbal.plans[midday], main_road, on_monday(20, 120))
    == [on_monday(20, 50), on_monday(100, 120)]
  expect planned_greens(hebbal, hebbal.plans[peak], main_road, on_monday(0, 240))
    == [on_monday(0, 10), on_monday(70, 130), on_monday(190, 240)]
  expect planned_greens(hebbal, hebbal.plans[peak], side_road, on_monday(0, 120))
    == [on_monday(15, 45)]
}

test "free plans, and drives that meet a change of plan, have no window" {
  expect Route.of(corridor(), :outbound).coordinated_stretches(corridor(), on_monday(0, 12 * hour))
    == [
      Stretch { departures: on_monday(7 * hour, 11 * hour - 30), plans: [peak, peak], cycle: 120 },
      Stretch { departures: on_monday(11 * hour, 12 * hour), plans: [midday, midday], cycle: 90 },
    ]
}

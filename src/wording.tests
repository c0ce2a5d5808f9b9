import ./drift { Reading }

// The rate of a clock whose error changed by this many seconds in this many hours.
fn rate_of(change: Int, hours: Int) -> Text {
  first = Reading { at: 0, lateness: 0 }
  rate(Trend { first, last: Reading { at: 3600 * hours, lateness: change } })
}

expect rate_of(8, 20 * 24) == "losing less than 1 s a day"

type Change = Int where 1 <= it <= 500
type Hours = Int where 1 <= it <= 9000

test "the rate that's printed is within a factor of two of the clock's" (
  change: Change,
  hours: Hours,
) {
  (sign, direction) = each((1, "losing"), (-1, "gaining"))
  text = rate_of(sign * change, hours)
  per_day = 24.0 * F64(change) / F64(hours)
  if text == "{direction} less than 1 s a day" {
    expect per_day < 1
    return
  }

  (number, unit) = (try text.strip_prefix("{direction} about ")).cut(' ')
  expect unit == "s a day" or unit == "s an hour"
  printed = (try number.to_float()) * if unit == "s a day" { 1.0 } else { 24.0 }
  expect printed / 2 <= per_day <= printed * 2
}

// Follows a controller's clock error from cycle to cycle.
import ./limits
import ./local_time { Time }

pub data Reading { at: Time, lateness: Int }

// How the error moved between the start of some readings and their end.
pub data Trend { first: Reading, last: Reading }

// Each end of a trend is the median of this many readings, so that jitter doesn't tilt it.
const sample_size = 5

pub fn Trend.of(readings: [Reading]) -> Trend {
  require not readings.is_empty()

  Trend {
    first: median(readings.first_items(sample_size)),
    last: median(readings.last_items(sample_size)),
  }
}

fn median(readings: [Reading]) -> Reading {
  middle = readings.size / 2
  Reading {
    at: readings[middle].at,
    lateness: readings.map(reading => reading.lateness).sorted()[middle],
  }
}

pub fn Trend.change(self) -> Int { @last.lateness - @first.lateness }

pub fn Trend.is_drifting(self, tolerance: Int) -> Bool {
  @change().abs() > tolerance and @last.at > @first.at
}

// Whether a reading that was taken between the ends is more than `slack` beyond both of them.
pub fn Trend.is_left_by(self, reading: Reading, slack: Int) -> Bool {
  low = min(@first.lateness, @last.lateness) - slack
  high = max(@first.lateness, @last.lateness) + slack
  @first.at <= reading.at <= @last.at and not low <= reading.lateness <= high
}

// The seconds that a drifting clock loses in this time. It's negative if the clock gains.
pub fn Trend.loss_in(self, seconds: Int) -> Int {
  @change().mul_div(seconds, @last.at - @first.at, :half_even) else panic("a drift takes time")
}

// A clock that's out by whole cycles looks right.
pub fn is_masked(error: Int, cycle: Int, tolerance: Int) -> Bool {
  visible = limits.nearest_to_zero(error, cycle)
  visible != error and visible.abs() <= tolerance + limits.beat_slack(tolerance)
}

// Returns `next` if the same clock error explains it, and none if the error jumped.
//
// A cycle only shows its lateness to within a whole number of cycles, so the reading that's
// returned has as many added as bring it closest to the error that was expected.
pub fn continuation(readings: [Reading], next: Reading, cycle: Int, tolerance: Int) -> Reading? {
  last = try readings.last()
  trend = Trend.of(readings)

  // The clock went on drifting during any gap, free plan or manual control since the last reading.
  loss = if trend.is_drifting(tolerance) { trend.loss_in(next.at - last.at) } else { 0 }
  if loss.abs() > cycle / 2 { return none }  // So much went unseen that any reading would match.

  expected = last.lateness + loss
  lateness = expected + limits.nearest_to_zero(next.lateness - expected, cycle)

  // The rate is only an estimate, so the longer the wait, the looser the match.
  if (lateness - expected).abs() > limits.beat_slack(tolerance) + loss.abs() / 2 { return none }
  Reading { at: next.at, lateness }
}

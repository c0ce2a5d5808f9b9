// One reading every 100 seconds.
fn readings_of(latenesses: [Int]) -> List<Reading> {
  List.filled_by(latenesses.size, i => Reading { at: 100 * i, lateness: latenesses[i] })
}

fn continued(latenesses: [Int], at: Int, lateness: Int) -> Int? {
  continuation(readings_of(latenesses), Reading { at, lateness }, 120, 2)?.lateness
}

test "jitter at the ends isn't drift" {
  expect not Trend.of(readings_of([18, 20, 20, 21, 20, 20, 19, 20, 20, 22])).is_drifting(2)
  expect not Trend.of(readings_of([20])).is_drifting(0)
}

test "a clock that loses or gains has a rate" {
  sign = each(1, -1)
  trend = Trend.of(readings_of(List.filled_by(10, i => sign * (3 + i))))
  expect trend.is_drifting(2) and trend.loss_in(3600) == sign * 36
}

test "an error goes on past half a cycle, but doesn't jump" {
  expect continued([59, 60], 200, -59) == 61
  expect continued([20, 20], 200, 24) == 24
  expect continued([20, 20], each(200, 50_000), 25) is none
}

test "a drift is picked up again after a break" {
  drifting = List.filled_by(10, i => 3 + i)
  expect continued(drifting, 900 + 4000, 50) == 50
  expect continued(drifting, 900 + 4000, 12) is none
}

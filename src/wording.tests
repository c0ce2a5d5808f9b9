import ./drift { Reading }

// The rate of a clock whose error changed by this many seconds in this many hours.
fn rate_of(change: Int, hours: Int) -> Text {
  first = Reading { at: 0, lateness: 0 }
  rate(Trend { first, last: Reading { at: 3600 * hours, lateness: change } })
}

expect rate_of(8, 20 * 24) == "losing less than 1 s a day"

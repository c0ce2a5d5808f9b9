// Times on the corridor's wall clock. India has no daylight saving, so every day is the same
// length.
import time

// Seconds since the start of 1970, on the wall clock.
pub type Time = Int

pub const day = 86_400

pub type Weekday = mon | tue | wed | thu | fri | sat | sun

pub fn Weekday.of(at: Time) -> Weekday {
  claim result == weekday_at(at)

  Weekday.all[(at.floor_div(day) + 3).floor_mod(7)]  // 1970 began on a Thursday.
}

// 5 January 1970 was a Monday.
pub spec fn weekday_at(at: Int) -> Weekday {
  match (at - 4 * day).floor_mod(7 * day) / day {
    0 => :mon
    1 => :tue
    2 => :wed
    3 => :thu
    4 => :fri
    5 => :sat
    else => :sun
  }
}

// Reads a time such as "2027-01-04 07:30:00", which may have a T in place of the space.
pub fn parse(text: [u8]) -> Time? {
  if text.size != 19 or text[10] is not ' ' | 'T' { return none }
  date = try time.Date.parse(text[..10])
  date.day_number() * day + try parse_time_of_day(text[11..])
}

// Reads "07:30" or "07:30:00" as seconds since midnight.
pub fn parse_time_of_day(text: [u8]) -> Int? {
  claim if result is some(seconds) { 0 <= seconds < day }

  if text.size > 8 { return none }  // Dropping a fraction could hide a short interval.
  (try time.TimeOfDay.parse(text)).ms_since_midnight() / 1000
}

pub fn date(at: Time) -> time.Date { time.Date.from_day_number(at.floor_div(day)) }

pub fn since_midnight(at: Time) -> Int { at.floor_mod(day) }

pub fn format_time_of_day(at: Time) -> Text {
  seconds = since_midnight(at)
  [seconds / 3600, seconds / 60 % 60, seconds % 60].map(part => part.zero_pad(2)).join(":")
}

pub fn format(at: Time) -> Text { "{date(at)} {format_time_of_day(at)}" }

expect parse("1970-01-02T00:01:05") == day + 65
expect parse(each("2027-02-30 07:00:00", "2027-01-04 07:00:00.5", "2027-01-04 07:00", "")) is none
expect format(-1) == "1969-12-31 23:59:59"

test "the day of the week is the calendar's" (at: i32) {
  expect Int(Weekday.of(at)) + 1 == date(at).weekday()
}

test "a time reads back as it was written" (at: u32) { expect parse(format(at)) == Int(at) }

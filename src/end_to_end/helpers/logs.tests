// Writes the text of a log from the rows that a signal showed.
import /src/local_time

// One row's stage and state, and the seconds until the next row.
pub data Shown { cells: Text, seconds: Int }

pub fn show(cells: Str, seconds: Int = 0) -> List<Shown> { [Shown { cells, seconds }] }

pub fn turn(stage: Str, green: Int, amber: Int = 3, red: Int = 2) -> List<Shown> {
  show("{stage},green", green) + show("{stage},amber", amber) + show("{stage},red", red)
}

pub fn crossing(walk: Int = 8, red: Int = 2) -> List<Shown> {
  show("P,walk", walk) + show("P,flashing", 8) + show("P,red", red)
}

pub fn repeated(count: Size, rows: List<Shown>) -> List<Shown> { List.filled(count, rows).join([]) }

// A cycle that Hosur Road's usual plans allow.
pub fn cycle() -> List<Shown> { turn("A", 30) + turn("B", 20) }

pub fn cycles(count: Size) -> List<Shown> { repeated(count, cycle()) }

// A cycle for each of these lengths of the main green.
pub fn main_greens(lengths: [Int]) -> List<Shown> {
  lengths.flat_map(seconds => turn("A", seconds) + turn("B", 20))
}

// A cycle of Old Airport Road's `night` in which nobody crosses.
pub fn quiet_night() -> List<Shown> { turn("A", 30) + turn("B", 15) }

// A cycle of its `day` in which nobody crosses.
pub fn quiet_day() -> List<Shown> { turn("A", 60) + turn("B", 20) }

// A cycle of its `day` in which somebody crosses. `night` allows it too.
pub fn busy_day() -> List<Shown> { turn("A", 42) + turn("B", 20) + crossing() }

// A cycle of its `peak` in which somebody crosses.
pub fn busy_peak(main_green: Int, side_green: Int) -> List<Shown> {
  turn("A", main_green) + turn("B", side_green) + crossing(walk: 10)
}

const a_monday = "2027-01-04"

pub fn time_of(time_of_day: Str, date: Str = a_monday) -> Int {
  local_time.parse("{date} {time_of_day}") else panic("not a time")
}

// The log ends as its last row begins, so it takes one more "A,green" to complete a last cycle.
pub fn log_text(junction: Str, start: Str, rows: [Shown], date: Str = a_monday) -> Text {
  var text = "time,junction,stage,state\n", at = time_of(start, date)
  for row in rows {
    text += "{local_time.format(at)},{junction},{row.cells}\n"
    at += row.seconds
  }

  text
}

// One cycle that's just as Ring Road's sheet has it, and the main green of the next.
pub fn sound_hebbal_log() -> Text {
  rows = turn("A", 35) + crossing(walk: 10) + show("A,green", 35) + show("A,amber")
  log_text("Hebbal", "07:00:00", rows)
}

// For `coordinated_sheet`, a power cut after which `evening` runs in place of `day`.
pub fn back_on_the_wrong_plan() -> Text {
  rows = cycles(3) + show(",off", 300) + main_greens(List.filled(8, 50)) + show("A,green")
  log_text("Dairy Circle", "10:00:00", rows)
}

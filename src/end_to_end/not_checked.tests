// Which runs of gaps the report lists as NOT CHECKED, and what that does to the exit code.
import server/scenarios { CommandResult }
import /src/spans { Span }
import /src/wording
import ./helpers/command { audit_of }
import ./helpers/logs { Shown, crossing, cycle, log_text, repeated, show, time_of, turn }
import ./helpers/sheets { hosur_road }

test "a green that's held for a convoy wasn't checked, and may have been held" with scenarios {
  rows = cycle() + turn("A", 1200) + turn("B", 20) + cycle() + show("A,green")
  log = log_text("Dairy Circle", "10:00:00", rows)
  expect audit_of([log], hosur_road()) == CommandResult {
    exit_code: 4,
    stdout: """
      Hosur Road

      Junction           Logged      In gaps  Cycles  Departing  Too short
      Dairy Circle  22 min 30 s  20 min 30 s       2          0          0

      Dairy Circle
        NOT CHECKED: 2027-01-04 10:01:00 to 10:21:30
          20 min not logged, 30 s partial cycle.
          Stage A green may have been held from 2027-01-04 10:01:00 to 10:21:00.

      """,
  }
}

test "an hour off is one fault, and no part of a run with the gaps beside it" with scenarios {
  rows = cycle()
    + cycle()
    + repeated(6, show(",off", 600))
    + show(",unknown", 120)
    + turn("A", 30, amber: 2, red: 3)
    + turn("B", 20)
    + show("A,green")
  log = log_text("Dairy Circle", "09:59:00", rows)
  expect audit_of([log], hosur_road()) == CommandResult {
    exit_code: 1,
    stdout: """
      Hosur Road

      Junction         Logged    In gaps  Cycles  Departing  Too short  Blinker  Signal off
      Dairy Circle  1 h 5 min  1 h 3 min       2          0          1      0 s         1 h

      Dairy Circle
        TOO SHORT: stage A amber lasted 2 s (minimum 3 s)
          2027-01-04 11:03:30
        SIGNAL OFF: 2027-01-04 10:01:00 to 11:01:00
          Off for 1 h in place of free.

      """,
  }
}

test "a log with no whole cycle wasn't checked, however short it is" with scenarios {
  rows = turn("B", 20) + crossing() + turn("B", 20) + show("P,walk")
  sheet = hosur_road(["Dairy Circle", "Adugodi"])
  log = log_text("Dairy Circle", "10:00:00", rows)
  expect audit_of([log], sheet) == CommandResult {
    exit_code: 4,
    stdout: """
      Hosur Road

      Junction         Logged    In gaps  Cycles  Departing  Too short
      Dairy Circle  1 min 8 s  1 min 8 s       0          0          0
      Adugodi          no log        0 s       0          0          0

      The driving window wasn't measured. That takes a few cycles in which every junction
      is logged, and has a coordinated plan due.

      Dairy Circle
        NOT CHECKED: 2027-01-04 10:00:00 to 10:01:08
          1 min 8 s partial cycle.

      """,
  }
}

test "gaps of just max_silence, and a clearance that's 59 s over, pass" with scenarios {
  rows = cycle()
    + show("A,green", 10)
    + show(",unknown", 890)
    + cycle()
    + turn("A", 30, red: 61)
    + turn("B", 20)
    + show("A,green")
  log = log_text("Dairy Circle", "10:00:00", rows)
  expect audit_of([log], hosur_road()) == CommandResult {
    stdout: """
      Hosur Road

      Junction           Logged  In gaps  Cycles  Departing  Too short
      Dairy Circle  18 min 59 s   15 min       3          0          0

      """,
  }
}

const max_silence = 900

table Light  | cells: Str   | part: Str   | may_be_held_until: Str {
  a_green    | "A,green"    | "A green"   | "A,amber"
  a_amber    | "A,amber"    | ""          | ""
  a_red      | "A,red"      | "A all-red" | "A,green B,green P,walk"
  b_green    | "B,green"    | "B green"   | "B,amber"
  p_walk     | "P,walk"     | "P walk"    | "P,flashing"
  p_flashing | "P,flashing" | ""          | ""
  p_red      | "P,red"      | "P all-red" | "A,green B,green P,walk"
  off        | ",off"       | ""          | ""
  unknown    | ",unknown"   | ""          | ""
}

table Length      | seconds: Int {
  no_time         | 0
  moment          | 1
  half_allowed    | 450
  longest_allowed | 900
  silence         | 901
}

type Step = sound_cycle | row(Light, Length)

// An exact repeat of a row counts once, so it's left out.
fn rows_of(steps: [Step]) -> List<Shown> {
  var rows = List<Shown>()
  for step in steps {
    next = match step {
      :sound_cycle => cycle()
      :row(light, length) => show(light.cells, length.seconds)
    }

    if rows.last() == Shown { cells: next[0].cells, seconds: 0 } { _ = rows.pop() }
    rows.append(next)
  }

  rows
}

// Why the time from row `i` to the next wasn't checked, or none if it's in a cycle or off time.
fn why_unchecked(rows: [Shown], i: Int) -> Str? {
  is_seen = List.filled_by(rows.size - 1, row => {
    not rows[row].cells.starts_with(",")
      and rows[row].cells != rows[row + 1].cells
      and rows[row].seconds <= max_silence
  })

  if rows[i].cells == ",off" { return none }
  if not is_seen[i] { return "not logged" }
  start = rows[..=i].find_last_where(row => row.cells == "A,green") else return "partial cycle"
  length = rows[i + 1..].find_where(row => row.cells == "A,green") else return "partial cycle"
  if is_seen[start..=i + length].has(false) { "partial cycle" } else { none }
}

fn times_of(rows: [Shown], first: Int, last: Int) -> Text {
  start = time_of("23:00:00") + rows[..first].sum(row => row.seconds)
  wording.times(Span { start, end: start + rows[first..=last].sum(row => row.seconds) })
}

// What the report has to say wasn't checked, for a log that begins at 23:00.
fn expected_runs(rows: [Shown]) -> Text {
  lasting = List.filled_by(rows.size - 1, i => i).filter(i => rows[i].seconds > 0)
  stretches = lasting.chunks_by(i => why_unchecked(rows, i) is none)
  has_cycles = lasting.any(i => why_unchecked(rows, i) is none and rows[i].cells != ",off")
  var text = ""
  for run in stretches {
    if why_unchecked(rows, run[0]) is none { continue }
    if has_cycles and run.sum(i => rows[i].seconds) <= max_silence { continue }

    var totals = List<Text>()
    for reason in ["not logged", "partial cycle"] {
      seconds = run.sum(i => if why_unchecked(rows, i) == reason { rows[i].seconds } else { 0 })
      if seconds > 0 { totals.push("{wording.duration(seconds)} {reason}") }
    }

    text += "  NOT CHECKED: {times_of(rows, run[0], run[run.size - 1])}\n    {totals.join(", ")}.\n"
    for i in run {
      if rows[i].seconds <= max_silence { continue }
      light = Light.all.first_where(known => known.cells == rows[i].cells) else panic("not drawn")
      if light.may_be_held_until.words().has(rows[i + 1].cells) {
        text += "    Stage {light.part} may have been held from {times_of(rows, i, i)}.\n"
      }
    }
  }

  text
}

test "a section ends with just the runs that weren't checked, and exit 0 means there are none" (
  steps: List<Step>,
  last: Light,
) with scenarios {
  rows = rows_of(steps.first_items(20) + [:row(last, :no_time)])
  log = log_text("Dairy Circle", "23:00:00", rows)
  result = audit_of([log], hosur_road())
  runs = expected_runs(rows)
  expect result.stdout[result.stdout.find_bytes("  NOT CHECKED") else result.stdout.size..] == runs

  has_faults = rows.any(row => row.cells == ",off" and row.seconds > 0)
    or not result.stdout.lines()[3].words().list().last_items(2).all(count => count == "0")
  expect result.exit_code == if has_faults { 1 } else if runs.is_empty() { 0 } else { 4 }
}

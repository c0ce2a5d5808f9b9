// These tests run the real main on a simulated machine.
import server/scenarios { CommandResult, run_command, start_command, write_file }
import ./end_to_end/helpers/command { audit_of, refused, with_files }
import ./end_to_end/helpers/logs { crossing, log_text, show, sound_hebbal_log, turn }
import ./end_to_end/helpers/sheets { every_day, junction_text, ring_road, sheet_text }
import ./fixtures

test "a junction that follows its sheet has nothing to report" with scenarios {
  expect audit_of([sound_hebbal_log()], ring_road()) == CommandResult {
    stdout: """
      Ring Road

      Junction      Logged  In gaps  Cycles  Departing  Too short
      Hebbal    1 min 35 s     35 s       1          0          0

      """,
  }
}

test "a main green that runs on because nobody was waiting to cross is no fault" with scenarios {
  rows = turn("A", 155) + crossing(walk: 10) + show("A,green", 35) + show("A,amber")
  expect audit_of([log_text("Hebbal", "06:58:00", rows)], ring_road(may_skip: true)).exit_code == 0
}

test "a short interval is printed, and the exit code is 1" with scenarios {
  hurried = show("P,walk", 13) + show("P,flashing", 5) + show("P,red", 2)
  rows = turn("A", 35) + hurried + show("A,green", 35) + show("A,amber")
  result = audit_of([log_text("Hebbal", "07:00:00", rows)], ring_road())
  expect result.exit_code == 1
  expect result.stdout.contains(
    "Hebbal\n  TOO SHORT: stage P flashing lasted 5 s (minimum 8 s)\n    2027-01-04 07:00:53\n"
  )
}

test "a short interval is printed even if the logger didn't see it end" with scenarios {
  hurried = show("P,walk", 15) + show(",unknown", 3) + show("P,red", 2)
  rows = turn("A", 35) + hurried + show("A,green", 35) + show("A,amber")
  result = audit_of([log_text("Hebbal", "07:00:00", rows)], ring_road())
  expect result.exit_code == 1
  expect result.stdout.ends_with("""
    Hebbal
      TOO SHORT: stage P walk or what followed was cut short while the logger couldn't see
        2027-01-04 07:00:55
      NOT CHECKED: 2027-01-04 07:00:00 to 07:01:35
        3 s not logged, 1 min 32 s partial cycle.

    """)
}

// The minimums of walk, amber or flashing, and all-red, for stages A, B and P of two junctions.
const minimums = [[[0, 3, 2], [5, 4, 1], [7, 8, 2]], [[0, 4, 1], [0, 3, 3], [6, 5, 3]]]
const junction_names = ["Hebbal", "Nagawara"]
const stage_names = ["A", "B", "P"]

fn sheet_with_minimums() -> Text {
  plan = `{"name": "free", "greens": [{"stage": "A", "seconds": 8, "max": 20}]}`
  junctions = List.filled_by(minimums.size, index => {
    [a, b, p] = minimums[index]
    stages = """
      \{"name": "A", "amber": {a[1]}, "all_red": {a[2]}},
      \{"name": "B", "walk": {b[0]}, "amber": {b[1]}, "all_red": {b[2]}},
      \{"name": "P", "walk": {p[0]}, "flashing": {p[1]}, "all_red": {p[2]}}
      """
    junction_text(junction_names[index], 300 * index, [stages], [plan])
  })

  sheet_text("Ring Road", junctions, [every_day(`"00:00": "free"`)])
}

// One turn of a stage, which follows the last or skips one. An amber or a red of 0 is left out.
data Turn { skips: Bool, hold: Hold, green: Green, amber: Clearance, red: Clearance }

table Hold       | seconds: Int {
  not_held       | 0
  by_hand        | 200
  near_a_silence | 895
}

type Green = Int where 1 <= it <= 9
type Clearance = Int where 0 <= it <= 9

// Returns a junction's log, and what the report has to say of each interval that was cut short.
fn street(index: Size, turns: [Turn]) -> (Text, List<Text>) {
  name = junction_names[index]
  var log = "time,junction,stage,state\n", short = List<Text>(), stage = 2
  var at = fixtures.monday - 200, last_row = at
  for turn in turns {
    stage = (stage + if turn.skips { 2 } else { 1 }) % 3
    states = if stage == 2 { ["walk", "flashing", "red"] } else { ["green", "amber", "red"] }
    for part, seconds in [turn.green + turn.hold.seconds, turn.amber, turn.red] {
      time = local_time.format(at)
      if seconds > 0 {
        log += "{time},{name},{stage_names[stage]},{states[part]}\n"
        last_row = at
      }

      minimum = minimums[index][stage][part]
      if seconds < minimum {
        word = if part == 2 { "all-red" } else { states[part] }
        length = if seconds == 0 { "was left out" } else { "lasted {seconds} s" }
        title = if at - last_row > 900 { "MAY BE TOO SHORT" } else { "TOO SHORT" }
        short.push(
          "{name}: {title}: stage {stage_names[stage]} {word} {length} (minimum {minimum} s): {time}"
        )
      }

      at += seconds
    }
  }

  (log + "{local_time.format(at)},{name},,off\n", short)
}

// Reads each short interval back from a report, with its junction and its heading.
fn listed_in(text: Str) -> List<Text> {
  var listed = List<Text>(), junction = "", heading: Text? = none
  for line in text.lines() {
    if line.strip_prefix("    ") is some(times) {
      description = heading else continue
      for time in times.split_text(", ") { listed.push("{junction}: {description}: {time}") }
    } else if line.contains("TOO SHORT: ") {
      heading = line.trim_prefix("  ").trim_suffix(", under what looks like manual control")
    } else {
      heading = none
      if not line.starts_with(" ") { junction = line }
    }
  }

  listed
}

test "the report lists just the short intervals, each with its junction, stage, part and length" (
  first: List<Turn>,
  second: List<Turn>,
) with scenarios {
  streets = [street(0, first), street(1, second)]
  result = audit_of([streets[1].0, streets[0].0], sheet_with_minimums())
  expect listed_in(result.stdout).sorted() == (streets[0].1 + streets[1].1).sorted()
  for i, (_, short) in streets {
    row = result.stdout.lines()[3 + i]
    confirmed = short.count(line => not line.contains("MAY BE"))
    expect row.starts_with(junction_names[i]) and row.ends_with(" {confirmed}")
  }

  headings =
    result.stdout.lines().filter(line => line.starts_with("  ") and not line.starts_with("   "))
  has_faults = headings.any(
    heading => not heading.starts_with("  NOT CHECKED: ") and not heading.starts_with("  MAY BE ")
  )
  expect result.exit_code == if has_faults { 1 } else if headings.is_empty() { 0 } else { 4 }
}

test "bad input is refused with the reason" with scenarios {
  with_files(ring_road(), sound_hebbal_log(), () => {
    write_file("typo", sound_hebbal_log().replace("P,walk", "Q,walk"))
    write_file("empty", "time,junction,stage,state\n")
    expect run_command("sheet typo") == refused(`typo: line 5: Hebbal has no stage "Q"`)
    expect run_command("sheet empty") == refused("the logs have no rows")
    expect run_command("sheet log log")
      == refused("two logs of Hebbal overlap at 2027-01-04 07:00:00")
    expect run_command("sheet missing") == refused("missing: no such file or folder")
    expect run_command("log log").stderr.starts_with("signal-audit: log: ")
    expect run_command("sheet").exit_code == 2
  })
}

test "a reader that goes away ends the tool with 141" with scenarios {
  with_files(ring_road(), sound_hebbal_log(), () => {
    process = start_command("sheet log")
    process.close_output()
    expect process.wait_for_exit(1m) == 141
  })
}

fn damaged(text: Str, position: u16, new_byte: u8?) -> List<u8> {
  var bytes = copy text.bytes
  index = Int(position) % bytes.size
  if new_byte is some(byte) { bytes[index] = byte } else { bytes.truncate(index) }
  bytes
}

test "damaged input is refused or audited, and never panics" (position: u16, new_byte: u8?) {
  audit_unless_refused(damaged(ring_road(), position, new_byte), sound_hebbal_log().bytes)
  audit_unless_refused(ring_road().bytes, damaged(sound_hebbal_log(), position, new_byte))
}

fn audit_unless_refused(sheet_bytes: [u8], log_bytes: [u8]) {
  sheet = sheet_file.parse(sheet_bytes) catch _ { return }
  histories = log_file.parse(sheet, log_bytes.utf8() else return) catch _ { return }
  expect report.render(sheet, audit.run(sheet, histories)).starts_with(sheet.corridor)
}

// What the command does with sound input, bad input and a closed pipe. The files in end_to_end/ run
// it for each of the audit's rules.
import server/scenarios { CommandResult, run_command, start_command, write_file }
import ./end_to_end/helpers/command { audit_of, refused, with_files }
import ./end_to_end/helpers/logs { log_text, quiet_day, repeated, show, sound_hebbal_log }
import ./end_to_end/helpers/sheets { airport_road, ring_road }

test "a junction that follows its sheet has nothing to report" with scenarios {
  expect audit_of([sound_hebbal_log()], ring_road()) == CommandResult {
    stdout: """
      Ring Road

      Junction      Logged  In gaps  Cycles  Departing  Too short
      Hebbal    1 min 35 s     35 s       1          0          0

      """,
  }
}

test "bad input is refused with the reason" with scenarios {
  with_files(ring_road(), sound_hebbal_log(), () => {
    write_file("typo", sound_hebbal_log().replace("P,walk", "Q,walk"))
    write_file("empty", "time,junction,stage,state\n")
    expect run_command("sheet typo") == refused(`typo: line 5: Hebbal has no stage "Q"`)
    expect run_command("sheet empty") == refused("the logs have no rows")
    expect run_command("sheet log log")
      == refused("two logs of Hebbal overlap at 2027-01-04 07:00:00")
    expect run_command("sheet missing") == refused("missing: no such file or folder")
    expect run_command("log log").stderr.starts_with("signal-audit: log: ")
    expect run_command("sheet").exit_code == 2
  })
}

test "a plan whose stages don't add up to its cycle is refused with their sum" with scenarios {
  sheet = airport_road().replace(`"seconds": 42`, `"seconds": 43`)
  log = log_text("Domlur", "12:00:00", repeated(4, quiet_day()) + show("A,green"))
  reason = "the stages add up to 91 s, but the cycle is 90 s"
  expect audit_of([log], sheet) == refused("sheet: junction Domlur: plan day: {reason}")
}

test "a reader that goes away ends the tool with 141" with scenarios {
  with_files(ring_road(), sound_hebbal_log(), () => {
    process = start_command("sheet log")
    process.close_output()
    expect process.wait_for_exit(1m) == 141
  })
}

fn damaged(text: Str, position: u16, new_byte: u8?) -> List<u8> {
  var bytes = copy text.bytes
  index = Int(position) % bytes.size
  if new_byte is some(byte) { bytes[index] = byte } else { bytes.truncate(index) }
  bytes
}

test "damaged input is refused or audited, and never panics" (position: u16, new_byte: u8?) {
  audit_unless_refused(damaged(ring_road(), position, new_byte), sound_hebbal_log().bytes)
  audit_unless_refused(ring_road().bytes, damaged(sound_hebbal_log(), position, new_byte))
}

fn audit_unless_refused(sheet_bytes: [u8], log_bytes: [u8]) {
  sheet = sheet_file.parse(sheet_bytes) catch _ { return }
  histories = log_file.parse(sheet, log_bytes.utf8() else return) catch _ { return }
  expect report.render(sheet, audit.run(sheet, histories)).starts_with(sheet.corridor)
}

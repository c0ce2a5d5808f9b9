// These tests run the real main on a simulated machine.
import server/scenarios { CommandResult, read_file, run_command, start_command, write_file }

const sheet_text = """
  \{"corridor": "Ring Road", "speed_kmh": 36, "junctions": [\{
    "name": "Hebbal", "position_m": 0,
    "stages": [
      \{"name": "A", "amber": 3, "all_red": 2},
      \{"name": "P", "walk": 7, "flashing": 8, "all_red": 2}
    ],
    "plans": [\{"name": "peak", "cycle": 60, "offset": 0, "greens": [
      \{"stage": "A", "seconds": 35},
      \{"stage": "P", "seconds": 10, "min": 7, "max": 15}
    ]}],
    "timetables": [\{
      "name": "daily",
      "days": ["mon", "tue", "wed", "thu", "fri", "sat", "sun"],
      "plans": \{"00:00": "peak"}
    }]
  }]}
  """

const log_text = """
  time,junction,stage,state
  2027-01-04 07:00:00,Hebbal,A,green
  2027-01-04 07:00:35,Hebbal,A,amber
  2027-01-04 07:00:38,Hebbal,A,red
  2027-01-04 07:00:40,Hebbal,P,walk
  2027-01-04 07:00:50,Hebbal,P,flashing
  2027-01-04 07:00:58,Hebbal,P,red
  2027-01-04 07:01:00,Hebbal,A,green
  2027-01-04 07:01:35,Hebbal,A,amber
  """

fn with_tool(scene: fn()) {
  scenarios.run(main, autostart: false, files: [("sheet", sheet_text), ("log", log_text)], scene)
}

fn refused(message: Str) -> CommandResult {
  CommandResult { exit_code: 2, stderr: "signal-audit: {message}\n" }
}

test "a junction that follows its sheet has nothing to report" with scenarios {
  with_tool(() => {
    expect run_command("sheet log") == CommandResult {
      stdout: """
        Ring Road

        Junction      Logged  In gaps  Cycles  Departing  Too short
        Hebbal    1 min 35 s     35 s       1          0          0

        """,
    }
  })
}

test "--cycles lists every cycle and gap, but never over an input" with scenarios {
  with_tool(() => {
    expect run_command("sheet log --cycles out") == run_command("sheet log")
    expect read_file("out") == """
      junction,start,seconds,kind,verdict,due,running,greens
      Hebbal,2027-01-04 07:00:00,60,cycle,as approved,peak,,A:35 P:10
      Hebbal,2027-01-04 07:01:00,35,gap,partial cycle,,,

      """
    expect run_command("sheet log --cycles ./log") == refused("--cycles would overwrite log")
    expect run_command("sheet log --cycles missing/out").exit_code == 3
  })
}

test "a short interval is printed, and the exit code is 1" with scenarios {
  with_tool(() => {
    write_file("log", log_text.replace("07:00:50", "07:00:53"))
    result = run_command("sheet log")
    expect result.exit_code == 1
    expect result.stdout.contains(
      "Hebbal\n  TOO SHORT: stage P flashing lasted 5 s (minimum 8 s)\n    2027-01-04 07:00:53\n"
    )
  })
}

test "bad input is refused with the reason" with scenarios {
  with_tool(() => {
    write_file("typo", log_text.replace("P,walk", "Q,walk"))
    write_file("empty", "time,junction,stage,state\n")
    expect run_command("sheet typo") == refused(`typo: line 5: Hebbal has no stage "Q"`)
    expect run_command("sheet empty") == refused("the logs have no rows")
    expect run_command("sheet log log")
      == refused("two logs of Hebbal overlap at 2027-01-04 07:00:00")
    expect run_command("sheet missing") == refused("missing: no such file or folder")
    expect run_command("log log").stderr.starts_with("signal-audit: log: ")
    expect run_command("sheet").exit_code == 2
  })
}

test "a reader that goes away ends the tool with 141" with scenarios {
  with_tool(() => {
    process = start_command("sheet log")
    process.close_output()
    expect process.wait_for_exit(1m) == 141
  })
}

fn damaged(text: Str, position: u16, new_byte: u8?) -> List<u8> {
  var bytes = copy text.bytes
  index = Int(position) % bytes.size
  if new_byte is some(byte) { bytes[index] = byte } else { bytes.truncate(index) }
  bytes
}

test "damaged input is refused or audited, and never panics" (position: u16, new_byte: u8?) {
  audit_of(damaged(sheet_text, position, new_byte), log_text.bytes)
  audit_of(sheet_text.bytes, damaged(log_text, position, new_byte))
}

fn audit_of(sheet_bytes: [u8], log_bytes: [u8]) {
  sheet = sheet_file.parse(sheet_bytes) catch _ { return }
  histories = log_file.parse(sheet, log_bytes.utf8() else return) catch _ { return }
  expect report.render(sheet, audit.run(sheet, histories)).starts_with(sheet.corridor)
}

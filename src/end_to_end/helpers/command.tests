// Runs the real command on a simulated machine.
import server/scenarios { CommandResult, run_command, write_file }
import /src/main

// In the scene, the machine has these two as the files `sheet` and `log`.
pub fn with_files(sheet: Str, log: Str, scene: fn()) {
  scenarios.run(main.main, autostart: false, files: [("sheet", sheet), ("log", log)], scene)
}

// The logs are named on the command line in this order.
pub fn audit_of(logs: [Text], sheet: Str) -> CommandResult {
  var result = CommandResult {}
  scenarios.run(main.main, autostart: false, files: [("sheet", sheet)], () => {
    for i, log in logs { write_file("log{i}", log) }
    result = run_command("sheet " + List.filled_by(logs.size, i => "log{i}").join(" "))
  })

  result
}

pub fn refused(message: Str) -> CommandResult {
  CommandResult { exit_code: 2, stderr: "signal-audit: {message}\n" }
}

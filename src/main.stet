// The command: reads the files, has them audited, and prints the report.
import cli
import io
import system
import ./audit
import ./cycle_table
import ./history { History }
import ./local_time
import ./log_file
import ./report
import ./sheet { Sheet }
import ./sheet_file

// Compares a corridor's approved timing sheets with logs of what its signals really did.
// Exits with 0 if they agree, 1 if they don't, 2 for bad input, 3 if output was lost, and 4 if no
// fault was found but part of a log wasn't checked.
data Options {
  sheet: cli.File,    // the approved timings, as JSON
  logs: Logs,         // the signal changes, as CSV
  cycles: cli.File?,  // also write every cycle and gap to this CSV file
}

type Logs = List<cli.File> where it.size > 0

Options is cli.Cli { sheet as "SHEET", logs as "LOG", cycles as "--cycles FILE" }

// Each case holds the message for the user.
type Failure = bad_input(Text) | output_lost(Text)

fn read_text(file: cli.File) -> Text {
  io.read_text(file.path()) catch e { fail Failure.bad_input("{e.unquoted()}") }
}

fn read_sheet(file: cli.File) -> Sheet {
  text = read_text(file)
  sheet_file.parse(text) catch e { fail Failure.bad_input("{file.text()}: {e.reason}") }
}

fn read_logs(sheet: Sheet, files: [cli.File]) -> List<History> {
  parsed = files.map(file => {
    text = read_text(file)
    log_file.parse(sheet, text) catch e {
      fail Failure.bad_input("{file.text()}: line {e.line}: {e.reason}")
    }
  })

  histories = log_file.join(sheet, parsed) catch e {
    fail Failure.bad_input("two logs of {e.junction} overlap at {local_time.format(e.at)}")
  }

  if histories.all(history => history.changes.is_empty()) {
    fail Failure.bad_input("the logs have no rows")
  }

  histories
}

fn check_is_not_an_input(output: cli.File, options: Options) {
  for input in [options.sheet] + options.logs {
    is_same = io.is_same_file(output.path(), input.path()) catch e {
      fail Failure.bad_input("{e.unquoted()}")
    }

    if is_same {
      fail Failure.bad_input("--cycles would overwrite {input.text()}")
    }
  }
}

// If the output's name is forgotten, the first log is taken for it, and so isn't an input.
fn check_is_not_a_log(output: cli.File) {
  is_log = holds_a_log(output.path()) catch e { fail Failure.bad_input("{e.unquoted()}") }
  if is_log {
    fail Failure.bad_input("--cycles would overwrite {output.text()}")
  }
}

// Only an ordinary file is read, since a pipe or a terminal would wait for input. A log with a
// damaged row is still a log.
fn holds_a_log(path: Path) -> Bool {
  io.stat(path)?.kind == :file and log_file.has_header(io.read(path).utf8_lossy())
}

// Returns the exit code.
fn run(options: Options) -> u8 {
  if options.cycles is some(output) {
    check_is_not_an_input(output, options)
    check_is_not_a_log(output)
  }

  sheet = read_sheet(options.sheet)
  found = audit.run(sheet, read_logs(sheet, options.logs))
  io.with_stdout(add => add(report.render(sheet, found))) catch e {
    fail Failure.output_lost("the report is incomplete: {e.text()}")
  }

  if options.cycles is some(output) {
    io.save_or_print(output.path(), add => add(cycle_table.render(sheet, found))) catch e {
      fail Failure.output_lost("{e.unquoted()}")
    }
  }

  found.exit_code()
}

fn report_error(exit_code: u8, message: Str) -> u8 {
  io.report(exit_code, "signal-audit: {system.unquoted_line(message)}")
}

// This is pub for the tests in end_to_end/.
pub fn main() -> u8 {
  options = cli.read<Options>("signal-audit") catch e { return cli.report(e) }
  run(options) catch failure {
    match failure {
      :bad_input(message) => report_error(2, message)
      :output_lost(message) => report_error(3, message)
    }
  }
}

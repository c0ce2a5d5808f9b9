// Reads logs from CSV. Each row says what one junction's signal changed to, and when.
import csv
import ./history { Change, History, Signal }
import ./local_time
import ./sheet { Junction, Part, Sheet }

pub data InvalidLog { line: Int, reason: Text }

// Two files have rows for this junction that cover the same time.
pub data Overlap { junction: Text, at: local_time.Time }

const columns = ["time", "junction", "stage", "state"]

// Returns a history for each of the sheet's junctions.
pub fn parse(sheet: Sheet, text: Str) -> List<History> {
  read_rows(sheet, text) catch csv.ParseError(e) {
    fail InvalidLog { line: e.line, reason: "{e.kind.message()}" }
  }
}

fn read_rows(sheet: Sheet, text: Str) -> List<History> {
  var rows = csv.named_reader(text, ',')
  if not columns.all(column => rows.names.any(name => name == column)) {
    fail InvalidLog { line: 1, reason: "the header needs the columns {columns.join(", ")}" }
  }

  var histories = sheet.junctions.map(_ => History.new())
  while rows.next() {
    name = cell(rows, "junction")
    index = sheet.junctions.find_where(junction => junction.name == name)
      else fail invalid(rows, "the sheet has no junction \"{name}\"")
    at = local_time.parse(cell(rows, "time"))
      else fail invalid(rows, "the time must be local and look like 2027-01-04 07:30:00")
    if not histories[index].add(Change { at, signal: read_signal(sheet.junctions[index], rows) }) {
      fail invalid(rows, "the time is earlier than in the last row for {name}")
    }
  }

  histories
}

fn read_signal(junction: Junction, rows: csv.Reader) -> Signal {
  part: Part = match cell(rows, "state") {
    "green" | "walk" => :green
    "amber" | "flashing" => :amber
    "red" => :red
    "off" => return :off
    "unknown" => return :unknown
    else =>
      fail invalid(rows, "the state must be green, amber, walk, flashing, red, off or unknown")
  }

  name = cell(rows, "stage")
  stage = junction.stages.find_where(each_stage => each_stage.name == name)
    else fail invalid(rows, "{junction.name} has no stage \"{name}\"")
  :lit(stage, part)
}

fn cell(rows: csv.Reader, column: Str) -> Str {
  from rows

  (rows.get(column) else panic("the header was checked")).trim()
}

fn invalid(rows: csv.Reader, reason: Str) -> InvalidLog { InvalidLog { line: rows.line, reason } }

// Joins what `parse` returned for several files, which may be in any order.
pub fn join(sheet: Sheet, files: [List<History>]) -> List<History> {
  var histories = List<History>()
  for index, junction in sheet.junctions {
    var pieces = files.map(file => file[index].changes[..]).filter(piece => not piece.is_empty())
    pieces.sort_by(piece => (piece[0].at, piece[piece.size - 1].at))

    var joined = History.new()
    for piece in pieces {
      for change in piece {
        if not joined.add(change) { fail Overlap { junction: junction.name, at: change.at } }
      }
    }

    histories.push(joined)
  }

  histories
}

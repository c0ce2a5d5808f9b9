// Reads logs from CSV. Each row says what one junction's signal changed to, and when.
import csv
import ./history { Change, History, Signal }
import ./local_time
import ./log_format { cell_in, cells, entry_in, holds_rows, is_read_from, signal_in }
import ./sheet { Junction, Part, Sheet }

pub data InvalidLog { line: Int, reason: Text }

// Two files have rows for this junction that cover the same time.
pub data Overlap { junction: Text, at: local_time.Time }

const columns = ["time", "junction", "stage", "state"]

// Returns a history for each of the sheet's junctions.
pub fn parse(sheet: Sheet, text: Str) -> List<History> {
  claim if succeeds { is_read_from(result, sheet, text) }

  read_rows(sheet, text) catch csv.ParseError(e) {
    fail InvalidLog { line: e.line, reason: "{e.kind.message()}" }
  }
}

fn read_rows(sheet: Sheet, text: Str) -> List<History> {
  claim if succeeds { is_read_from(result, sheet, text) }

  var rows = csv.named_reader(text, ',')
  if not has_columns(rows) {
    fail InvalidLog { line: 1, reason: "the header needs the columns {columns.join(", ")}" }
  }

  var histories = sheet.junctions.map(_ => History.new())
  spec whole = csv.table_of(csv.without_bom(text, true), ',')
  prove whole[1..] == csv.table_of(rows.remaining(), ',')
  spec var done = 1
  while rows.next() {
    invariant rows.separator_byte() == ',' and not rows.is_exact()
    invariant 1 <= done <= whole.size and whole[done..] == csv.table_of(rows.remaining(), ',')
    invariant cells(rows.names) == whole[0]
    invariant holds_rows(histories, sheet, whole[0], whole[1..done])

    prove done < whole.size and cells(rows.row) == whole[done]
    (index, change) = read_row(sheet, rows)
    if not histories[index].add(change) {
      fail invalid(
        rows,
        "the time is earlier than in the last row for {sheet.junctions[index].name}",
      )
    }

    spec done += 1
  }

  histories
}

// Whether `parse` would accept this text's header, whatever it would make of the rows.
pub fn has_header(text: Str) -> Bool {
  rows = csv.named_reader(text, ',') catch csv.ParseError(_) { return false }
  has_columns(rows)
}

fn has_columns(rows: csv.Reader) -> Bool {
  columns.all(column => rows.names.any(name => name == column))
}

// Returns the position of the row's junction, and what its signal did.
fn read_row(sheet: Sheet, rows: csv.Reader) -> (Int, Change) {
  claim if succeeds {
    entry_in(sheet, cells(rows.names), cells(rows.row)) == result
  }

  name = cell(rows, "junction")
  index = sheet.junctions.find_where(junction => junction.name == name)
    else fail invalid(rows, "the sheet has no junction \"{name}\"")
  at = local_time.parse(cell(rows, "time"))
    else fail invalid(rows, "the time must be local and look like 2027-01-04 07:30:00")
  (index, Change { at, signal: read_signal(sheet.junctions[index], rows) })
}

fn read_signal(junction: Junction, rows: csv.Reader) -> Signal {
  spec stage_cell = cell_in(cells(rows.names), cells(rows.row), "stage")
  spec state_cell = cell_in(cells(rows.names), cells(rows.row), "state")
  claim if succeeds { signal_in(junction, stage_cell, state_cell) == result }

  part: Part = match cell(rows, "state") {
    "green" | "walk" => :green
    "amber" | "flashing" => :amber
    "red" => :red
    "off" => return :off
    "unknown" => return :unknown
    else =>
      fail invalid(rows, "the state must be green, amber, walk, flashing, red, off or unknown")
  }

  name = cell(rows, "stage")
  stage = junction.stages.find_where(each_stage => each_stage.name == name)
    else fail invalid(rows, "{junction.name} has no stage \"{name}\"")
  :lit(stage, part)
}

fn cell(rows: csv.Reader, column: Str) -> Str {
  from rows
  claim result == cell_in(cells(rows.names), cells(rows.row), column)

  (rows.get(column) else panic("the header was checked")).trim()
}

fn invalid(rows: csv.Reader, reason: Str) -> InvalidLog { InvalidLog { line: rows.line, reason } }

// Joins what `parse` returned for several files, which may be in any order.
pub fn join(sheet: Sheet, files: [List<History>]) -> List<History> {
  require files.all(file => file.size == sheet.junctions.size)

  claim if succeeds {
    result.size == sheet.junctions.size
      and every i, joined in result { is_made_of(joined, files.map(file => file[i])) }
  }

  claim if every i in 0..sheet.junctions.size { are_apart(files.map(file => file[i])) } { succeeds }

  var histories = List<History>()
  for index, junction in sheet.junctions {
    histories.push(join_pieces(junction.name, files.map(file => file[index])))
  }

  histories
}

fn join_pieces(junction: Str, pieces: [History]) -> History {
  claim if succeeds { is_made_of(result, pieces) }
  claim if are_apart(pieces) { succeeds }

  in_order = pieces.filter(piece => not piece.changes.is_empty()).sorted_by(times)

  // Sorting puts pieces that are apart in the one order that they can have.
  prove if are_apart(pieces) { are_apart(in_order) }

  var joined = History.new()
  for i, piece in in_order {
    invariant is_made_of(joined, in_order[..i])
    invariant joined.changes.last() == if i == 0 { none } else { in_order[i - 1].changes.last() }

    // Nothing says which of two files comes first if they begin and end together.
    is_tie = i > 0 and times(in_order[i - 1]) == times(piece) and in_order[i - 1] != piece
    if is_tie or not joined.append(piece) { fail Overlap { junction, at: piece.changes[0].at } }
  }

  // Leaving out the empty pieces and sorting the rest lost nothing and added nothing.
  prove every piece in pieces { piece.changes.is_empty() or in_order.has(piece) }
  prove every piece in in_order { pieces.has(piece) }
  prove history.is_run_at(joined.changes, [], 0)
  prove in_order.sum(piece => piece.changes.size) <= pieces.sum(piece => piece.changes.size)
  joined
}

fn times(piece: History) -> (Int, Int) {
  (piece.changes[0].at, piece.changes[piece.changes.size - 1].at)
}

// Each piece's rows are there, in order and with no others among them, and no row is made up.
spec fn is_made_of(joined: History, pieces: [History]) -> Bool {
  each_piece_is_whole = every piece in pieces {
    any at in 0..=joined.changes.size { history.is_run_at(joined.changes, piece.changes, at) }
  }

  each_row_has_a_source = every change in joined.changes {
    any piece in pieces { piece.changes.has(change) }
  }

  each_piece_is_whole
    and each_row_has_a_source
    and joined.changes.size <= pieces.sum(piece => piece.changes.size)
}

// Of any two pieces that have rows, just one can come first.
spec fn are_apart(pieces: [History]) -> Bool {
  every i, a in pieces {
    every b in pieces[..i] {
      a.changes.size == 0
        or b.changes.size == 0
        or history.leads_to(a.changes, b.changes) != history.leads_to(b.changes, a.changes)
    }
  }
}

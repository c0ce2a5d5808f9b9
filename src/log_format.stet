// What a log's text means, as README.md defines it. log_file.stet is proved to read it this way.
import csv
import ./history { Change, History, Signal }
import ./local_time
import ./sheet { Junction, Sheet }

// The bytes of each cell.
pub type Row = List<List<u8>>

// Every row under the header was understood, and each junction's history is its rows, in order.
pub spec fn is_read_from(histories: [History], sheet: Sheet, text: [u8]) -> Bool {
  rows = csv.table_of(csv.without_bom(text, true), ',')
  rows.size > 0 and holds_rows(histories, sheet, rows[0], rows[1..])
}

pub spec fn holds_rows(histories: [History], sheet: Sheet, header: Row, rows: [Row]) -> Bool {
  histories.size == sheet.junctions.size
    and every row in rows { entry_in(sheet, header, row) is not none }
    and every i, logged in histories { logged.changes == changes_in(sheet, i, header, rows) }
}

// A row that repeats the junction's last one counts once.
spec fn changes_in(sheet: Sheet, junction: Int, header: Row, rows: [Row]) -> [Change] {
  row = rows.last() else return []
  earlier = changes_in(sheet, junction, header, rows[..rows.size - 1])
  entry = entry_in(sheet, header, row) else return earlier
  if entry.0 == junction and earlier.last() != entry.1 { earlier + [entry.1] } else { earlier }
}

// The position of the row's junction and its change, or none if the row can't be understood.
pub spec fn entry_in(sheet: Sheet, header: Row, row: Row) -> (Int, Change)? {
  index =
    try sheet.junctions.find_where(junction => junction.name == cell_in(header, row, "junction"))
  time = cell_in(header, row, "time")
  if time.size != 19 { return none }
  at = try local_time.parse(time)
  signal = try signal_in(
    sheet.junctions[index],
    cell_in(header, row, "stage"),
    cell_in(header, row, "state"),
  )
  (index, Change { at, signal })
}

pub spec fn signal_in(junction: Junction, name: [u8], state: [u8]) -> Signal? {
  if state == "off" { return :off }
  if state == "unknown" { return :unknown }
  stage = try junction.stages.find_where(known => known.name == name)
  if state == "green" or state == "walk" { return :lit(stage, :green) }
  if state == "amber" or state == "flashing" { return :lit(stage, :amber) }
  if state == "red" { :lit(stage, :red) } else { none }
}

pub spec fn cell_in(header: Row, row: Row, column: [u8]) -> [u8] {
  at = header.find_where(name => name == column) else return []
  if at < row.size { row[at].trim() } else { [] }
}

pub spec fn cells(texts: [Text]) -> Row { texts.map(text => text.bytes) }

// Reads one CSV file. Its columns say whether it has parentage, measurements or both.
import csv
import ../numbers/measurement { read_amount }
import ../rules/measures { Reading }
import ./cells { filled_cells }
import ./header { Column, check_columns, column_titled, separator_of }
import ./parents { ParentRow, parent_row }
import ./problem { Problem }

pub data MeasuredRow { name: Text, bench: Text, reading: Reading }

pub data Sheet {
  parentage: List<ParentRow> = [],
  measurements: List<MeasuredRow> = [],
  ignored_columns: List<Text> = [],
}

// The rows may be in any order.
pub fn Sheet.has_same_rows(self, other: Sheet) -> Bool {
  tally(@parentage) == tally(other.parentage) and tally(@measurements) == tally(other.measurements)
}

fn tally<Row: Key + Copy>(rows: [Row]) -> Map<Row, Int> {
  var counts = Map<Row, Int>()
  for row in rows { counts.get_or_insert(row, 0) += 1 }
  counts
}

pub fn read_sheet(text: Str) -> Sheet {
  separator = separator_of(text)
  repaired = csv.repair(text, separator)
  var reader = csv.reader(repaired, separator)
  read_rows(edit reader) catch e {
    match e {
      Problem(problem) => fail Problem { message: "Line {reader.line}: {problem.message}" }
      csv.ParseError(error) => fail Problem { message: "Line {error.line} isn't valid CSV." }
    }
  }
}

fn read_rows(edit reader: csv.Reader) -> Sheet {
  if not reader.next() { fail Problem { message: "The file is empty." } }
  columns = reader.row.map(title => column_titled(title))
  check_columns(columns, reader.row)
  ignored_columns =
    reader.row.filter(title => not title.is_blank() and column_titled(title) is none)
  var sheet = Sheet { ignored_columns }
  while reader.next() {
    cells = filled_cells(columns, reader.row)
    if cells.size == 0 { continue }
    name = cells.get(:plant) else fail Problem { message: "The row has no name." }
    if columns.has(some(Column.mother)) { sheet.parentage.push(parent_row(name, cells)) }
    if measured_row(name, cells) is some(row) { sheet.measurements.push(row) }
  }

  sheet
}

fn measured_row(name: Str, cells: Map<Column, Text>) -> MeasuredRow? {
  reading = Reading {
    sweetness: read_amount(cells.get(:amount(:sweetness)) else "", :sweetness),
    firmness: read_amount(cells.get(:amount(:firmness)) else "", :firmness),
    yield: read_amount(cells.get(:amount(:yield)) else "", :yield),
  }

  if cells.get(:bench) is some(bench) { return MeasuredRow { name, bench, reading } }
  if reading != Reading {} {
    fail Problem { message: "{name} has measurements, but no bench." }
  }

  none
}

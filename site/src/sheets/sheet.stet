// Reads one CSV file. Its columns say whether it has parentage, measurements or both.
import csv
import unicode
import ../numbers/measurement { read_amount }
import ../rules/measures { Quality, Reading }
import ./gaps { is_gap }
import ./marks { unmarked }
import ./names { loose_key, name_key }
import ./problem { Problem }

// A word such as OP says that the parent is `unknown`, where a `gap` says nothing.
pub type Parent = named(Text) | unknown | gap

pub fn Parent.name(self) -> Text? {
  if self is :named(name) { name } else { none }
}

pub data ParentRow { name: Text, mother: Parent, father: Parent }
pub data MeasuredRow { name: Text, bench: Text, reading: Reading }

pub data Sheet {
  parentage: List<ParentRow> = [],
  measurements: List<MeasuredRow> = [],
  ignored_columns: List<Text> = [],
}

// The rows may be in any order.
pub fn Sheet.has_same_rows(self, other: Sheet) -> Bool {
  tally(@parentage) == tally(other.parentage) and tally(@measurements) == tally(other.measurements)
}

fn tally<Row: Key + Copy>(rows: [Row]) -> Map<Row, Int> {
  var counts = Map<Row, Int>()
  for row in rows { counts.get_or_insert(row, 0) += 1 }
  counts
}

table Column      | label: Str {
  plant           | "name"
  mother          | "mother"
  father          | "father"
  bench           | "bench"
  amount(Quality) | "measurement"
}

fn column_titled(title: Str) -> Column? {
  key = loose_key(title)
  match key.cut('(').0.trim() {
    "name" | "id" | "plant" | "seedling" | "系統名" | "個体番号" => :plant
    "mother" | "female" | "seed parent" | "母" | "種子親" => :mother
    "father" | "male" | "pollen parent" | "父" | "花粉親" => :father
    "bench" | "ベンチ" => :bench
    "sweetness" | "brix" | "糖度" => :amount(:sweetness)
    "firmness" | "硬度" => :amount(:firmness)
    "yield" | "収量" => :amount(:yield)
    else => none
  }
}

pub fn read_sheet(text: Str) -> Sheet {
  separator = separator_of(text)
  repaired = csv.repair(text, separator)
  var reader = csv.reader(repaired, separator)
  read_rows(edit reader) catch e {
    match e {
      Problem(problem) => fail Problem { message: "Line {reader.line}: {problem.message}" }
      csv.ParseError(error) => fail Problem { message: "Line {error.line} isn't valid CSV." }
    }
  }
}

// A guess from the whole text can be misled by quoted cells, so it gives way to a separator that
// makes more sense of the header.
fn separator_of(text: Str) -> csv.Separator {
  var best = csv.guess_separator(text)
  for other in [csv.Separator(','), ';', '\t', '|'] {
    if count_known_titles(text, other) > count_known_titles(text, best) { best = other }
  }

  best
}

fn count_known_titles(text: Str, separator: csv.Separator) -> Size {
  repaired = csv.repair(text, separator)
  var reader = csv.reader(repaired, separator)
  has_row = reader.next() catch csv.ParseError(_) { false }
  if has_row { reader.row.count(title => column_titled(title) is not none) } else { 0 }
}

fn read_rows(edit reader: csv.Reader) -> Sheet {
  if not reader.next() { fail Problem { message: "The file is empty." } }
  columns = reader.row.map(title => column_titled(title))
  check_columns(columns, reader.row)
  ignored_columns =
    reader.row.filter(title => not title.is_blank() and column_titled(title) is none)
  var sheet = Sheet { ignored_columns }
  while reader.next() {
    cells = filled_cells(columns, reader.row)
    if cells.size == 0 { continue }
    name = cells.get(:plant) else fail Problem { message: "The row has no name." }
    if columns.has(some(Column.mother)) { sheet.parentage.push(parent_row(name, cells)) }
    if measured_row(name, cells) is some(row) { sheet.measurements.push(row) }
  }

  sheet
}

fn check_columns(columns: [Column?], titles: [Text]) {
  for i, column in columns {
    if column is some(:amount(quality)) { check_unit(titles[i], quality) }
    if column is not none and columns[..i].find(column) is some(earlier) {
      fail Problem {
        message: "“{titles[earlier]}” and “{titles[i]}” are the same column. Remove one.",
      }
    }
  }

  known = columns.filter_map(column => column)
  if not known.has(:plant) { fail Problem { message: "There's no “name” column." } }
  if known.has(:mother) != known.has(:father) {
    fail Problem { message: "Parentage needs both a “mother” and a “father” column." }
  }

  needs_bench = known.any(column => column is :amount(_)) or not known.has(:mother)
  if needs_bench and not known.has(:bench) {
    fail Problem { message: "There's no “bench” column." }
  }
}

// A yield of 0.4 kg would otherwise be read as grams, and rounded to nothing.
fn check_unit(title: Str, quality: Quality) {
  key = loose_key(title)
  unit = (key.cut('(').1 else return).trim()
  is_right = match quality {
    :sweetness => true
    :firmness => unit.starts_with("n")
    :yield => unit.starts_with("g")
  }

  if not is_right {
    fail Problem { message: "“{title}” has to be converted to {quality.unit}." }
  }
}

// A row's cells by their columns, without those that mark a gap.
fn filled_cells(columns: [Column?], row: [Text]) -> Map<Column, Text> {
  var cells = Map<Column, Text>()
  for i, cell in row {
    if is_gap(cell) { continue }
    if i >= columns.size {
      fail Problem { message: "The row has more cells than the header." }
    }

    column = columns[i] else continue
    text = unicode.trim(cell)
    cells[column] = if column is :amount(_) { text } else { read_name(text, column) }
  }

  cells
}

fn read_name(cell: Str, column: Column) -> Text {
  name = unmarked(cell)
  if is_stand_in(name) {
    fail Problem { message: "The {column.label} is “{cell}”. Write it out in full." }
  }

  // No name is a gap's mark, so '- didn't come from a download.
  if is_gap(name) { cell } else { name }
}

const ditto_marks = ["\u{3003}", "\"", "↑", "同", "同上", "ditto"]

// A ditto mark, or a spreadsheet's error such as #REF!, stands where a name should be.
fn is_stand_in(cell: Str) -> Bool {
  key = name_key(cell)
  ditto_marks.has(key) or (key.starts_with("#") and (key.ends_with("!") or key.ends_with("?")))
}

// Pedigree programs write an unknown parent as 0, and breeders as a word for open pollination.
const unknown_parent_words = [
  "0", "op", "o.p.", "open", "open pollinated", "none", "なし", "自然交雑",
]

const selfing_words = ["self", "selfed", "自殖"]

fn parent_row(name: Str, cells: Map<Column, Text>) -> ParentRow {
  (mother, father) = (parent(cells, :mother), parent(cells, :father))
  if mother is :named(word) and means_selfed(word) {
    fail Problem {
      message: "A mother can't be “{word}”. Give her name, and write “{word}” as the father.",
    }
  }

  if father is :named(word) and means_selfed(word) {
    return ParentRow { name, mother, father: if mother == :gap { :unknown } else { mother } }
  }

  ParentRow { name, mother, father }
}

fn parent(cells: Map<Column, Text>, column: Column) -> Parent {
  name = cells.get(column) else return :gap
  if unknown_parent_words.has(name_key(name)) { :unknown } else { :named(name) }
}

fn means_selfed(cell: Str) -> Bool { selfing_words.has(name_key(cell)) }

fn measured_row(name: Str, cells: Map<Column, Text>) -> MeasuredRow? {
  reading = Reading {
    sweetness: read_amount(cells.get(:amount(:sweetness)) else "", :sweetness),
    firmness: read_amount(cells.get(:amount(:firmness)) else "", :firmness),
    yield: read_amount(cells.get(:amount(:yield)) else "", :yield),
  }

  if cells.get(:bench) is some(bench) { return MeasuredRow { name, bench, reading } }
  if reading != Reading {} {
    fail Problem { message: "{name} has measurements, but no bench." }
  }

  none
}

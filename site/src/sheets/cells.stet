// Sorts a row's cells into their columns, and refuses a mark that stands in for a name.
import unicode
import ./gaps { is_gap }
import ./header { Column }
import ./marks { unmarked }
import ./names { name_key }
import ./problem { Problem }

// A row's cells by their columns, without those that mark a gap.
pub fn filled_cells(columns: [Column?], row: [Text]) -> Map<Column, Text> {
  var cells = Map<Column, Text>()
  for i, cell in row {
    if is_gap(cell) { continue }
    if i >= columns.size {
      fail Problem { message: "The row has more cells than the header." }
    }

    column = columns[i] else continue
    text = unicode.trim(cell)
    cells[column] = if column is :amount(_) { text } else { read_name(text, column) }
  }

  cells
}

fn read_name(cell: Str, column: Column) -> Text {
  name = unmarked(cell)
  if is_stand_in(name) {
    fail Problem { message: "The {column.label} is “{cell}”. Write it out in full." }
  }

  // No name is a gap's mark, so '- didn't come from a download.
  if is_gap(name) { cell } else { name }
}

const ditto_marks = ["\u{3003}", "\"", "↑", "同", "同上", "ditto"]

// A ditto mark, or a spreadsheet's error such as #REF!, stands where a name should be.
fn is_stand_in(cell: Str) -> Bool {
  key = name_key(cell)
  ditto_marks.has(key) or (key.starts_with("#") and (key.ends_with("!") or key.ends_with("?")))
}

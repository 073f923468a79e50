// A download marks a name such as 26-1 or =A1 with an apostrophe, so that a spreadsheet doesn't
// take it for a date or a formula.
import csv
import unicode

pub const name_column = csv.ColumnFormat.words

// The cell that a download has for this name.
pub fn marked(name: Str) -> Text {
  var writer = csv.Writer.for_people(',', [name_column])
  writer.write_row([name, ""])  // With two cells, the row isn't a blank line even if the name is.
  rows = csv.rows(writer.take_text(), ',') catch _ { panic("the writer's CSV is valid") }
  rows[0][0]
}

// The name that a download would write as this cell, or the cell itself if there's no such name.
// `unescape_formula` alone would also take the opening quote from a variety such as 'Fukuoka S6'.
pub fn unmarked(cell: Str) -> Text {
  name: Text = unicode.trim(csv.unescape_formula(cell))
  if name != cell and marked(name) == cell { name } else { cell }
}

// What a sheet's first line says: its columns, their units, and what separates them.
import csv
import ../rules/measures { Quality }
import ./names { loose_key }
import ./problem { Problem }

pub table Column  | label: Str {
  plant           | "name"
  mother          | "mother"
  father          | "father"
  bench           | "bench"
  amount(Quality) | "measurement"
}

pub fn column_titled(title: Str) -> Column? {
  key = loose_key(title)
  match key.cut('(').0.trim() {
    "name" | "id" | "plant" | "seedling" | "系統名" | "個体番号" => :plant
    "mother" | "female" | "seed parent" | "母" | "種子親" => :mother
    "father" | "male" | "pollen parent" | "父" | "花粉親" => :father
    "bench" | "ベンチ" => :bench
    "sweetness" | "brix" | "糖度" => :amount(:sweetness)
    "firmness" | "硬度" => :amount(:firmness)
    "yield" | "収量" => :amount(:yield)
    else => none
  }
}

pub fn check_columns(columns: [Column?], titles: [Text]) {
  for i, column in columns {
    if column is some(:amount(quality)) { check_unit(titles[i], quality) }
    if column is not none and columns[..i].find(column) is some(earlier) {
      fail Problem {
        message: "“{titles[earlier]}” and “{titles[i]}” are the same column. Remove one.",
      }
    }
  }

  known = columns.filter_map(column => column)
  if not known.has(:plant) { fail Problem { message: "There's no “name” column." } }
  if known.has(:mother) != known.has(:father) {
    fail Problem { message: "Parentage needs both a “mother” and a “father” column." }
  }

  needs_bench = known.any(column => column is :amount(_)) or not known.has(:mother)
  if needs_bench and not known.has(:bench) {
    fail Problem { message: "There's no “bench” column." }
  }
}

// A yield of 0.4 kg would otherwise be read as grams, and rounded to nothing.
fn check_unit(title: Str, quality: Quality) {
  key = loose_key(title)
  unit = (key.cut('(').1 else return).trim()
  is_right = match quality {
    :sweetness => true
    :firmness => unit.starts_with("n")
    :yield => unit.starts_with("g")
  }

  if not is_right {
    fail Problem { message: "“{title}” has to be converted to {quality.unit}." }
  }
}

// A guess from the whole text can be misled by quoted cells, so it gives way to a separator that
// makes more sense of the header.
pub fn separator_of(text: Str) -> csv.Separator {
  var best = csv.guess_separator(text)
  for other in [csv.Separator(','), ';', '\t', '|'] {
    if count_known_titles(text, other) > count_known_titles(text, best) { best = other }
  }

  best
}

fn count_known_titles(text: Str, separator: csv.Separator) -> Size {
  repaired = csv.repair(text, separator)
  var reader = csv.reader(repaired, separator)
  has_row = reader.next() catch csv.ParseError(_) { false }
  if has_row { reader.row.count(title => column_titled(title) is not none) } else { 0 }
}

import ../rules/measures { Reading }
import ./helpers { problem_in, spellings }
import ./parents { ParentRow }
import ./sheet { MeasuredRow, read_sheet }

const dittos = ["\u{3003}", "\"", "↑", "\u{ffea}", "同", "同上", "ditto", "Ditto"]
const name_titles: [Str] = ["name", "mother", "father", "bench"]

// A sheet whose third line has this cell, quoted, under one of its titles.
fn sheet_with(cell: Str, title: Str) -> Text {
  titles = name_titles + ["notes"]
  row = titles.map(it => if it == title { "\"{cell.replace("\"", "\"\"")}\"" } else { "X" })
  "{titles.join(",")}\nS1,Aka,Beni,1\n{row.join(",")}"
}

fn expect_refused_as_a_name(word: Str) {
  for cell in spellings(word) {
    for title in name_titles {
      for padded in [cell, " {cell}\u{3000}"] {
        expect problem_in(sheet_with(padded, title))
          == "Line 3: The {title} is “{cell}”. Write it out in full."
      }
    }

    expect read_sheet(sheet_with(cell, "notes")) == read_sheet(sheet_with("", "notes"))
  }
}

fn expect_read_as_a_name(word: Str) {
  for name in spellings(word) {
    sheets = name_titles.map(title => read_sheet(sheet_with(name, title)))
    expect sheets[0].parentage[1].name == name and sheets[3].measurements[1].bench == name
    expect sheets[1].parentage[1]
      == ParentRow { name: "X", mother: :named(name), father: :named("X") }
    expect sheets[2].parentage[1]
      == ParentRow { name: "X", mother: :named("X"), father: :named(name) }
  }
}

test "a ditto mark alone is never a plant or a bench, but may be part of one's name" {
  mark = each(dittos)
  expect_refused_as_a_name(mark)
  for name in ["{mark}2", "A{mark}", "{mark}{mark}"] { expect_read_as_a_name(name) }
}

type ErrorPiece = Int where 0 <= it < error_pieces.size

const error_pieces = ["REF", "name", "DIV/0", "N/A", "スピル", "12", "#", "!", "?", " ", "_"]

test "whatever is between # and ! or ?, it's never a plant or a bench" (pieces: List<ErrorPiece>) {
  middle = pieces.map(piece => error_pieces[piece]).join("")
  for end in ["!", "?"] {
    expect_refused_as_a_name("#{middle}{end}")
    for name in ["A#{middle}{end}", "#{middle}{end}1"] { expect_read_as_a_name(name) }
  }
}

test "a download's apostrophe comes off each name, even in a sheet that it was pasted into" {
  rows = "bench,father,mother,name\n'3-4,'007, '=A1 ,'26-1"
  sheet = read_sheet(rows.replace(",", each(",", ";", "\t")))
  expect sheet.parentage
    == [ParentRow { name: "26-1", mother: :named("=A1"), father: :named("007") }]
  expect sheet.measurements == [MeasuredRow { name: "26-1", bench: "3-4", reading: Reading {} }]
}

test "an apostrophe that no download would have added belongs to the name" {
  name = each(
    "'Akihime'",
    "'Fukuoka S6'",
    "'26-1'",
    "'E-12'",
    "'007'",
    "'Line 14",
    "'12",
    "'0",
    "'-",
    "' 26-1",
    "'",
  )
  sheet = read_sheet("name,mother,father,bench\n{name},{name},{name},{name}")
  expect sheet.parentage == [ParentRow { name, mother: :named(name), father: :named(name) }]
  expect sheet.measurements[0].bench == name
}

test "an amount with an apostrophe isn't a number" {
  expect problem_in("name,bench,yield\nS1,A,'007") == "Line 2: Yield “'007” isn't a number."
}

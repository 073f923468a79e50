fn problem_in(text: Str) -> Text {
  _ = read_sheet(text) catch e { return e.message }
  "none"
}

test "one sheet can have parentage and measurements, in any order of columns" {
  sheet = read_sheet(
    "Yield (g),Name,Father,Mother,Bench,Notes\r\n640,S1,Beni,Aka,A,nice\r\n,Line,0,Aka\r\n,,,\r\n"
  )
  expect sheet.parentage == [
    ParentRow { name: "S1", mother: :named("Aka"), father: :named("Beni") },
    ParentRow { name: "Line", mother: :named("Aka"), father: :unknown },
  ]
  expect sheet.measurements
    == [MeasuredRow { name: "S1", bench: "A", reading: Reading { yield: 640 } }]
  expect sheet.ignored_columns == ["Notes"]
}

test "Japanese titles, full-width digits and tabs are read" {
  sheet = read_sheet("系統名\tベンチ\t糖度（Brix）\t硬度\nS1\t1\t１１．２\t2.046\n")
  expect sheet.measurements[0].reading == Reading { sweetness: 112, firmness: 205 }
}

test "whatever its quoted cells hold, a sheet is split as its header is" {
  (separator, other) = (each(",", ";", "\t", "|"), each(",", ";", "\t", "|"))
  for lines in 0..6 {
    notes = "\"{"{other}\nx".repeat(lines)}{other}\""
    rows = [["name", "notes", "more", "bench"], ["\"S1\"", notes, notes, "\"A\""]]
    expect read_sheet(rows.map(row => row.join(separator)).join("\r\n")).measurements
      == [MeasuredRow { name: "S1", bench: "A", reading: Reading {} }]
  }
}

test "a comma in a title doesn't split a sheet that has semicolons" {
  expect read_sheet("name (id);bench;yield (g, total)\nS1;A;5").measurements
    == [MeasuredRow { name: "S1", bench: "A", reading: Reading { yield: 5 } }]
}

test "a parent written as 0 is unknown at either width" {
  expect read_sheet("name,mother,father\nS1,0,０").parentage
    == [ParentRow { name: "S1", mother: :unknown, father: :unknown }]
}

test "a file with a gap doesn't have the same rows as one with OP" {
  op = read_sheet("name,mother,father\nS1,OP,OP")
  expect op.has_same_rows(read_sheet("name,mother,father\nS1,0,0"))
  expect not op.has_same_rows(read_sheet("name,mother,father\nS1,,"))
}

// A word as it's written, in capitals, and in capitals at full width.
fn spellings(word: Str) -> List<Text> {
  capitals = word.upper_ascii()
  var wide = ""
  for c in capitals.chars {
    wide.push_char(match c {
      ' ' => '\u{3000}'
      '!'..='~' => Char(u32(c) + 0xfee0)
      else => c
    })
  }

  [word, capitals, wide]
}

// The word is a plant's name and bench as well, where it means nothing special.
fn parents_read(word: Str, mother: Str, father: Str) -> (Text?, Text?) {
  sheet = read_sheet("name,mother,father,bench\n{word},Old1,Old2,{word}\nS1,{mother},{father}")
  expect sheet.parentage[0]
    == ParentRow { name: word, mother: :named("Old1"), father: :named("Old2") }
  expect sheet.measurements == [MeasuredRow { name: word, bench: word, reading: Reading {} }]
  expect problem_in("name,bench,yield\nS1,A,{word}") == "Line 2: Yield “{word}” isn't a number."
  (sheet.parentage[1].mother.name(), sheet.parentage[1].father.name())
}

test "each word for selfing makes the father the mother, and is refused for a mother" {
  for word in spellings(each("self", "selfed", "自殖")) {
    expect parents_read(word, "Aka", word) == (some("Aka"), some("Aka"))
    expect parents_read(word, "'26-1", word) == (some("26-1"), some("26-1"))
    for unknown in ["", "0", "-", "OP"] { expect parents_read(word, unknown, word) == (none, none) }
    for father in ["Aka", "", word] {
      expect problem_in("name,mother,father\nS1,Aka,Beni\nS2,{word},{father}")
        .starts_with("Line 3: A mother can't be “{word}”.")
    }
  }
}

test "each word for open pollination makes either parent unknown" {
  for word in spellings(each("op", "o.p.", "open", "open pollinated", "none", "なし", "自然交雑")) {
    expect parents_read(word, "Aka", word) == (some("Aka"), none)
    expect parents_read(word, word, "Aka") == (none, some("Aka"))
  }
}

test "any other word is a parent's name, however like those it is" {
  word: Text =
    each("OP-3", "O.P", "Opal", "open-pollinated", "Self 2", "selfing", "'self'", "自殖1号")
  expect parents_read(word, word, word) == (some(word), some(word))
}

const dittos = ["\u{3003}", "\"", "↑", "\u{ffea}", "同", "同上", "ditto", "Ditto"]
const name_titles: [Str] = ["name", "mother", "father", "bench"]

// A sheet whose third line has this cell, quoted, under one of its titles.
fn sheet_with(cell: Str, title: Str) -> Text {
  titles = name_titles + ["notes"]
  row = titles.map(it => if it == title { "\"{cell.replace("\"", "\"\"")}\"" } else { "X" })
  "{titles.join(",")}\nS1,Aka,Beni,1\n{row.join(",")}"
}

fn expect_refused_as_a_name(word: Str) {
  for cell in spellings(word) {
    for title in name_titles {
      for padded in [cell, " {cell}\u{3000}"] {
        expect problem_in(sheet_with(padded, title))
          == "Line 3: The {title} is “{cell}”. Write it out in full."
      }
    }

    expect read_sheet(sheet_with(cell, "notes")) == read_sheet(sheet_with("", "notes"))
  }
}

fn expect_read_as_a_name(word: Str) {
  for name in spellings(word) {
    sheets = name_titles.map(title => read_sheet(sheet_with(name, title)))
    expect sheets[0].parentage[1].name == name and sheets[3].measurements[1].bench == name
    expect sheets[1].parentage[1]
      == ParentRow { name: "X", mother: :named(name), father: :named("X") }
    expect sheets[2].parentage[1]
      == ParentRow { name: "X", mother: :named("X"), father: :named(name) }
  }
}

test "a ditto mark alone is never a plant or a bench, but may be part of one's name" {
  mark = each(dittos)
  expect_refused_as_a_name(mark)
  for name in ["{mark}2", "A{mark}", "{mark}{mark}"] { expect_read_as_a_name(name) }
}

type ErrorPiece = Int where 0 <= it < error_pieces.size

const error_pieces = ["REF", "name", "DIV/0", "N/A", "スピル", "12", "#", "!", "?", " ", "_"]

test "whatever is between # and ! or ?, it's never a plant or a bench" (pieces: List<ErrorPiece>) {
  middle = pieces.map(piece => error_pieces[piece]).join("")
  for end in ["!", "?"] {
    expect_refused_as_a_name("#{middle}{end}")
    for name in ["A#{middle}{end}", "#{middle}{end}1"] { expect_read_as_a_name(name) }
  }
}

// Every dash in Unicode, and what people type or an input method offers in place of one.
fn blank_fillers() -> List<Char> {
  dashes = unicode.category_ranges("Pd") else panic("Unicode has dashes")
  var fillers = "−ーｰ─━.．…?？".chars.list()
  for range in dashes.chunks(2) {
    for code in range[0]..=range[1] { fillers.push(Char.of(u32(code)) else continue) }
  }

  fillers
}

test "dashes, dots or question marks alone are a gap, but are kept as part of a name" {
  for filler in blank_fillers() {
    for count in 1..=3 {
      gap = "{filler}".repeat(count)
      sheet = read_sheet("name,mother,father,bench,yield\nS1,{gap},Line{gap}4,A,{gap}")
      expect sheet.parentage
        == [ParentRow { name: "S1", mother: :gap, father: :named("Line{gap}4") }]
      expect sheet.measurements[0].reading == Reading {}
    }
  }
}

test "a download's apostrophe comes off each name, even in a sheet that it was pasted into" {
  rows = "bench,father,mother,name\n'3-4,'007, '=A1 ,'26-1"
  sheet = read_sheet(rows.replace(",", each(",", ";", "\t")))
  expect sheet.parentage
    == [ParentRow { name: "26-1", mother: :named("=A1"), father: :named("007") }]
  expect sheet.measurements == [MeasuredRow { name: "26-1", bench: "3-4", reading: Reading {} }]
}

test "an apostrophe that no download would have added belongs to the name" {
  name = each(
    "'Akihime'",
    "'Fukuoka S6'",
    "'26-1'",
    "'E-12'",
    "'007'",
    "'Line 14",
    "'12",
    "'0",
    "'-",
    "' 26-1",
    "'",
  )
  sheet = read_sheet("name,mother,father,bench\n{name},{name},{name},{name}")
  expect sheet.parentage == [ParentRow { name, mother: :named(name), father: :named(name) }]
  expect sheet.measurements[0].bench == name
}

test "an amount with an apostrophe isn't a number" {
  expect problem_in("name,bench,yield\nS1,A,'007") == "Line 2: Yield “'007” isn't a number."
}

test "a yield in kilograms isn't rounded to a real zero, even if its column gives no unit" {
  expect problem_in("name,bench,yield\nS1,A,0.42")
    == "Line 2: Yield 0.42 would be read as 0 g. Check its unit."
}

test "a problem says where it is" {
  expect problem_in("") == "Line 1: The file is empty."
  expect problem_in("bench,yield") == "Line 1: There's no “name” column."
  expect problem_in("name,yield") == "Line 1: There's no “bench” column."
  expect problem_in("name,mother").contains("needs both")
  expect problem_in("name,bench,Brix,sweetness").contains("“Brix” and “sweetness” are the same")
  expect problem_in("name,bench,yield\nS1,A,5\n\nS2,A,lots")
    == "Line 4: Yield “lots” isn't a number."
  expect problem_in("name,bench,yield\nS1,A,1,200")
    == "Line 2: The row has more cells than the header."
  expect problem_in("name,bench,yield\nS1,,5") == "Line 2: S1 has measurements, but no bench."
  expect problem_in("name,bench\n,A") == "Line 2: The row has no name."
  expect problem_in("name,bench\n\"S1,A") == "Line 2 isn't valid CSV."
}

test "a column in another unit is refused" {
  expect problem_in("name,bench,Yield (kg)") == "Line 1: “Yield (kg)” has to be converted to g."
  expect problem_in("name,bench,firmness (gf)").contains("converted to N")
  expect problem_in("name,bench,firmness (N),yield (g/plant),brix (%)") == "none"
}

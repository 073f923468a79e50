import ../rules/measures { Reading }
import ./helpers { problem_in }
import ./sheet { MeasuredRow, read_sheet }

test "Japanese titles, full-width digits and tabs are read" {
  sheet = read_sheet("系統名\tベンチ\t糖度（Brix）\t硬度\nS1\t1\t１１．２\t2.046\n")
  expect sheet.measurements[0].reading == Reading { sweetness: 112, firmness: 205 }
}

test "whatever its quoted cells hold, a sheet is split as its header is" {
  (separator, other) = (each(",", ";", "\t", "|"), each(",", ";", "\t", "|"))
  for lines in 0..6 {
    notes = "\"{"{other}\nx".repeat(lines)}{other}\""
    rows = [["name", "notes", "more", "bench"], ["\"S1\"", notes, notes, "\"A\""]]
    expect read_sheet(rows.map(row => row.join(separator)).join("\r\n")).measurements
      == [MeasuredRow { name: "S1", bench: "A", reading: Reading {} }]
  }
}

test "a comma in a title doesn't split a sheet that has semicolons" {
  expect read_sheet("name (id);bench;yield (g, total)\nS1;A;5").measurements
    == [MeasuredRow { name: "S1", bench: "A", reading: Reading { yield: 5 } }]
}

test "a column in another unit is refused" {
  expect problem_in("name,bench,Yield (kg)") == "Line 1: “Yield (kg)” has to be converted to g."
  expect problem_in("name,bench,firmness (gf)").contains("converted to N")
  expect problem_in("name,bench,firmness (N),yield (g/plant),brix (%)") == "none"
}

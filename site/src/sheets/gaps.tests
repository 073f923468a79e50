import ../rules/measures { Reading }
import ./parents { ParentRow }
import ./sheet { read_sheet }

// Every dash in Unicode, and what people type or an input method offers in place of one.
fn blank_fillers() -> List<Char> {
  dashes = unicode.category_ranges("Pd") else panic("Unicode has dashes")
  var fillers = "−ーｰ─━.．…?？".chars.list()
  for range in dashes.chunks(2) {
    for code in range[0]..=range[1] { fillers.push(Char.of(u32(code)) else continue) }
  }

  fillers
}

test "dashes, dots or question marks alone are a gap, but are kept as part of a name" {
  for filler in blank_fillers() {
    for count in 1..=3 {
      gap = "{filler}".repeat(count)
      sheet = read_sheet("name,mother,father,bench,yield\nS1,{gap},Line{gap}4,A,{gap}")
      expect sheet.parentage
        == [ParentRow { name: "S1", mother: :gap, father: :named("Line{gap}4") }]
      expect sheet.measurements[0].reading == Reading {}
    }
  }
}

import ./sheet { read_sheet }

fn sheets(parentage: Str, measurements: Str) -> List<Sheet> {
  [
    read_sheet("name,mother,father\n{parentage}"),
    read_sheet("name,bench,sweetness,firmness,yield\n{measurements}"),
  ]
}

fn problem_with(parentage: Str, measurements: Str) -> Text {
  _ = assemble(sheets(parentage, measurements), "Std") catch e { return e.message }
  "none"
}

test "rows come in any order and any case, and repeats are averaged" {
  both = sheets(
    "S1,line,Aka\nLine,Aka,Beni\nAka,,\nBeni,,\nS1,,",
    "s1,A,10,2,500\nStd,A,9,2,500\nＳ１,a,12,,\nSTD,B,5,2,500",
  )
  expect guess_standard(both) == "Std"
  expect possible_standards_in(both) == ["Std", "s1"]
  Intake { trial, notes } = assemble(both, "Std")
  expect trial.seedlings.size == 1 and notes == []
  expect trial.pedigree.cross_name(trial.seedlings[0].parents) == "Line × Aka"
  expect trial.lead(0, :sweetness) == 20
}

test "the standard isn't guessed when nothing singles it out" {
  expect guess_standard(sheets("", "S1,A\nStd,A")) is none
}

test "whatever is assumed, left out or missing gets a note" {
  both = sheets(
    "Aka,,\nS1,Aka,Bení\nS2,Aka,\nS3,Aka,Aka",
    "Std,A,9,2,500\nStd,B,9,2,\nS1,A,10,,1\nS2,B,10,2,1\nAka,A,1,1,1\nCheck,A\nCheck,B",
  )
  expect assemble(both, "Std").notes == [
    "Named only as a parent, so taken as a founding variety: Bení.",
    "Left out, as a parent or a second check variety: Aka, Check.",
    "Left out, for want of a bench: S3.",
    "A parent is unknown: S2.",
    "Firmness wasn't measured: S1.",
    "Yield can't be adjusted, since the standard has no reading: bench B.",
  ]
}

test "a misspelled parent is named, though five true founders come before it" {
  both = sheets("S1,Aka,Beni\nS2,Cho,Dai\nS3,Ebi,Aka\nS4,Akaa,Cho", "S1,A\nS2,A\nS3,A\nS4,A")
  expect assemble(both, "Std").notes[0]
    == "Named only as a parent, so taken as a founding variety: Aka, Beni, Cho, Dai, Ebi, Akaa."
}

test "each guess at what a plant is gets named, however many there are" (families: u8) {
  var parentage = "S,,", measurements = "S,A", guessed = List<Text>()
  for i in 0..families {
    parentage += "\nS{i},Founder{i}x,Parent{i}x\nParent{i}x,,"
    measurements += "\nS{i},A\nParent{i}x,A\nCheck{i}x,A\nCheck{i}x,B"
    guessed += ["Founder{i}x", "Parent{i}x", "Check{i}x"]
  }

  notes = assemble(sheets(parentage, measurements), "Std").notes.join(" ")
  expect guessed.filter(name => not notes.contains(name)) == []
}

test "sheets that contradict themselves are refused" {
  expect problem_with("S1,A,B\nS1,A,C", "S1,A") == "S1 is listed twice, with different parents."
  expect problem_with("S1,L,B\nL,M,\nM,,L", "S1,A") == "L is listed as its own ancestor."
  expect problem_with("S1,S1,B", "S1,A") == "S1 is listed as its own ancestor."
  expect problem_with("S1,A,B", "S2,A").starts_with("S2 isn't in the parentage.")
  expect problem_with("S1,A,B", "S1,A\nS1,B") == "S1 is on several benches, but isn't the standard."
  expect problem_with("S1,A,B", "Std,A") == "There are no seedlings in the measurements."
}

const listed_twice = "S1 is listed twice, with different parents."

// The cross that these rows give S1, or why they're refused.
fn cross_from(rows: [(Str, Str)]) -> Text {
  parentage = rows.map(row => "S1,{row.0},{row.1}").join("\n")
  trial = (assemble(sheets(parentage, "S1,A"), "Std") catch e { return e.message }).trial
  trial.pedigree.cross_name(trial.seedlings[0].parents)
}

fn is_variety(cell: Str) -> Bool { cell is "Aka" | "Beni" | "Cho" }

// A selfing is the mother again, or is read like OP if she isn't named.
fn spelled_out(row: (Str, Str)) -> [Str; 2] {
  [row.0, if row.1 != "self" { row.1 } else if is_variety(row.0) { row.0 } else { "OP" }]
}

fn expected_cross(written: [(Str, Str)]) -> Text {
  rows = written.map(row => spelled_out(row))
  for place in 0..2 {
    cells = rows.map(row => row[place])
    if cells.any(is_variety) and cells.has("OP") { return listed_twice }
  }

  crosses = rows.filter(row => row.any(is_variety)).map(row => {
    row.map(cell => if is_variety(cell) { cell } else { "unknown" }).join(" × ")
  })

  if Set.of(crosses).size > 1 { listed_twice } else { crosses.first() else "unknown × unknown" }
}

test "any three rows for one plant, in any order, give it only parents that none of them denies" {
  var rows = List<(Str, Str)>()
  for mother in ["Aka", "Cho", "OP", ""] {
    for father in ["Aka", "Beni", "OP", "不明", "self"] { rows.push((mother, father)) }
  }

  var misread = List<List<(Str, Str)>>()
  for a in rows {
    for b in rows {
      for c in rows {
        if cross_from([a, b, c]) != expected_cross([a, b, c]) { misread.push([a, b, c]) }
      }
    }
  }

  expect misread == []
}

test "each word that's read like OP denies a named parent, and no gap does" {
  for word in [
    "0", "０", "op", "ＯＰ", "O.P.", "Open", "open pollinated", "none", "なし", "自然交雑",
  ] {
    for row in [(word, ""), ("", word)] {
      expect cross_from([("Aka", "Beni"), row]) == listed_twice
    }
  }

  for gap in ["", "-", "?", "NA", "#N/A", "unknown", "不明", "欠測"] {
    expect cross_from([("Aka", "Beni"), (gap, gap)]) == "Aka × Beni"
  }
}

test "an ancestor's rows have to agree too" {
  expect problem_with("S2,S1,Cho\nS1,Aka,Beni\nS1,OP,OP", "S2,A") == listed_twice
}

test "an endless pedigree is refused" {
  chain = List.filled_by(500, i => "S{i},S{i + 1},").join("\n")
  expect problem_with(chain, "S0,A") == "The parentage of S0 goes back too many generations."
}

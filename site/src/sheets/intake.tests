import ./sheet { read_sheet }

fn sheets(parentage: Str, measurements: Str) -> List<Sheet> {
  [
    read_sheet("name,mother,father\n{parentage}"),
    read_sheet("name,bench,sweetness,firmness,yield\n{measurements}"),
  ]
}

fn problem_with(parentage: Str, measurements: Str) -> Text {
  _ = assemble(sheets(parentage, measurements), "Std") catch e { return e.message }
  "none"
}

test "rows come in any order and any case, and repeats are averaged" {
  both = sheets(
    "S1,line,Aka\nLine,Aka,Beni\nAka,,\nBeni,,\nS1,,",
    "s1,A,10,2,500\nStd,A,9,2,500\nＳ１,a,12,,\nSTD,B,5,2,500",
  )
  expect guess_standard(both) == "Std"
  expect standard_choices(both) == ["Std", "s1"]
  Intake { trial, notes } = assemble(both, "Std")
  expect trial.seedlings.size == 1 and notes == []
  expect trial.pedigree.cross_name(trial.seedlings[0].parents) == "Line × Aka"
  expect trial.lead(0, :sweetness) == 20
}

test "the standard isn't guessed when nothing singles it out" {
  expect guess_standard(sheets("", "S1,A\nStd,A")) is none
}

test "whatever is assumed, left out or missing gets a note" {
  both = sheets(
    "Aka,,\nS1,Aka,Bení\nS2,Aka,\nS3,Aka,Aka",
    "Std,A,9,2,500\nStd,B,9,2,\nS1,A,10,,1\nS2,B,10,2,1\nAka,A,1,1,1\nCheck,A\nCheck,B",
  )
  expect assemble(both, "Std").notes == [
    "Named only as a parent, so taken as a founding variety: Bení.",
    "Left out, as a parent or a second check variety: Aka, Check.",
    "Left out, for want of a bench: S3.",
    "A parent is unknown: S2.",
    "Firmness wasn't measured: S1.",
    "Yield can't be adjusted, since the standard has no reading: bench B.",
  ]
}

test "a misspelled parent is named, though five true founders come before it" {
  both = sheets("S1,Aka,Beni\nS2,Cho,Dai\nS3,Ebi,Aka\nS4,Akaa,Cho", "S1,A\nS2,A\nS3,A\nS4,A")
  expect assemble(both, "Std").notes[0]
    == "Named only as a parent, so taken as a founding variety: Aka, Beni, Cho, Dai, Ebi, Akaa."
}

test "each guess at what a plant is gets named, however many there are" (families: u8) {
  var parentage = "S,,", measurements = "S,A", guessed = List<Text>()
  for i in 0..families {
    parentage += "\nS{i},Founder{i}x,Parent{i}x\nParent{i}x,,"
    measurements += "\nS{i},A\nParent{i}x,A\nCheck{i}x,A\nCheck{i}x,B"
    guessed += ["Founder{i}x", "Parent{i}x", "Check{i}x"]
  }

  notes = assemble(sheets(parentage, measurements), "Std").notes.join(" ")
  expect guessed.filter(name => not notes.contains(name)) == []
}

test "sheets that contradict themselves are refused" {
  expect problem_with("S1,A,B\nS1,A,C", "S1,A") == "S1 is listed twice, with different parents."
  expect problem_with("S1,L,B\nL,M,\nM,,L", "S1,A") == "L is listed as its own ancestor."
  expect problem_with("S1,S1,B", "S1,A") == "S1 is listed as its own ancestor."
  expect problem_with("S1,A,B", "S2,A").starts_with("S2 isn't in the parentage.")
  expect problem_with("S1,A,B", "S1,A\nS1,B") == "S1 is on several benches, but isn't the standard."
  expect problem_with("S1,A,B", "Std,A") == "There are no seedlings in the measurements."
}

test "an endless pedigree is refused" {
  chain = List.filled_by(500, i => "S{i},S{i + 1},").join("\n")
  expect problem_with(chain, "S0,A") == "The parentage of S0 goes back too many generations."
}

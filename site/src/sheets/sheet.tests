import ./helpers { problem_in }

test "one sheet can have parentage and measurements, in any order of columns" {
  sheet = read_sheet(
    "Yield (g),Name,Father,Mother,Bench,Notes\r\n640,S1,Beni,Aka,A,nice\r\n,Line,0,Aka\r\n,,,\r\n"
  )
  expect sheet.parentage == [
    ParentRow { name: "S1", mother: :named("Aka"), father: :named("Beni") },
    ParentRow { name: "Line", mother: :named("Aka"), father: :unknown },
  ]
  expect sheet.measurements
    == [MeasuredRow { name: "S1", bench: "A", reading: Reading { yield: 640 } }]
  expect sheet.ignored_columns == ["Notes"]
}

test "a file with a gap doesn't have the same rows as one with OP" {
  op = read_sheet("name,mother,father\nS1,OP,OP")
  expect op.has_same_rows(read_sheet("name,mother,father\nS1,0,0"))
  expect not op.has_same_rows(read_sheet("name,mother,father\nS1,,"))
}

test "a yield in kilograms isn't rounded to a real zero, even if its column gives no unit" {
  expect problem_in("name,bench,yield\nS1,A,0.42")
    == "Line 2: Yield 0.42 would be read as 0 g. Check its unit."
}

test "a problem says where it is" {
  expect problem_in("") == "Line 1: The file is empty."
  expect problem_in("bench,yield") == "Line 1: There's no “name” column."
  expect problem_in("name,yield") == "Line 1: There's no “bench” column."
  expect problem_in("name,mother").contains("needs both")
  expect problem_in("name,bench,Brix,sweetness").contains("“Brix” and “sweetness” are the same")
  expect problem_in("name,bench,yield\nS1,A,5\n\nS2,A,lots")
    == "Line 4: Yield “lots” isn't a number."
  expect problem_in("name,bench,yield\nS1,A,1,200")
    == "Line 2: The row has more cells than the header."
  expect problem_in("name,bench,yield\nS1,,5") == "Line 2: S1 has measurements, but no bench."
  expect problem_in("name,bench\n,A") == "Line 2: The row has no name."
  expect problem_in("name,bench\n\"S1,A") == "Line 2 isn't valid CSV."
}

const family = Pedigree {
  ancestors: [
    Ancestor { name: "Aka" },
    Ancestor { name: "Beni" },
    Ancestor { name: "Open", parents: Parents { mother: 0 } },
    Ancestor { name: "Line", parents: Parents { mother: 1, father: 2 } },
  ],
}

test "a plant with one recorded parent isn't a founder" {
  expect family.founders() == [0, 1]
  expect family.cross_name(family.ancestors[2].parents) == "Aka × unknown"
}

test "a founder's line runs through mothers and fathers" {
  expect family.line_of(0) == [true, false, true, true]
  expect family.line_of(1) == [false, true, false, true]
}

import ./small_trial { small_trial }

fn mix_of_plants(plants: [Size]) -> Mix {
  trial = small_trial()
  Ancestry(trial.pedigree).mix_of(trial.parents_of(plants))
}

test "a parent gives half, and a grandparent a quarter" {
  expect mix_of_plants([2]).shares == [0.5, 0.25, 0.25]
  expect mix_of_plants([2]).breadth() == 2.67
}

test "more of the same family narrows the stock" {
  expect mix_of_plants([2, 0]).shares == [0.5, 0.375, 0.125]
  expect mix_of_plants([2, 0]).breadth() == 2.46
  expect mix_of_plants([2, 0, 1]).breadth() == 2.32
  expect mix_of_plants([2, 0, 1]).unknown() == 0.0
}

test "an unrecorded parent's half belongs to no founder" {
  expect mix_of_plants([3]).unknown() == 0.5
  expect mix_of_plants([3]).breadth() == 2.00
  expect mix_of_plants([]).breadth() is none
}

test "a lineage counts only the founder's own descendants" {
  var selection = Selection(small_trial(), 2)
  _ = selection.adopt([:kept, :waiting, :culled, :retaste(1)], [])
  expect lineage_of(selection, 1) == Lineage { kept: 1, undecided: 2, culled: 1 }
  expect lineage_of(selection, 2) == Lineage { undecided: 1, culled: 1 }
}

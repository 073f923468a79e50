import ./measures { Reading }
import ./small_trial { small_trial }

fn trial_of(names: [Text; 4]) -> Trial {
  var trial = small_trial()
  for plant, name in names { trial.seedlings[plant].name = name }
  trial
}

test "work carries over from a saved name that still has a download's apostrophe" {
  var earlier = Selection(trial_of(["'26-1", "'Akihime'", "'007", "007"]), 3)
  expect earlier.adopt([:kept, :kept, :culled, :kept], []) == :adopted
  earlier.add_retaste(0, Reading { yield: 800 })
  trial = trial_of(["007", "26-1", "Akihime", "'007"])
  expect earlier_verdicts(trial, earlier) == [:kept, :kept, :waiting, :culled]
  expect with_earlier_retastes(trial, earlier.trial).seedlings.map(seedling => seedling.retastes)
    == [[], [Reading { yield: 800 }], [], []]
}

test "a verdict goes to just the exact name, if both spellings are in the new trial" {
  var earlier = Selection(trial_of(["'26-1", "S2", "S3", "S4"]), 3)
  expect earlier.adopt([:kept, :waiting, :waiting, :waiting], []) == :adopted
  expect earlier_verdicts(trial_of(["26-1", "'26-1", "S3", "S4"]), earlier)
    == [:waiting, :kept, :waiting, :waiting]
}

test "work carries over to a name that's retyped in another case or width" {
  saved_name: Text = each("E-12", "ｅ－１２", "'E-12")
  retyped: Text = each("E-12", "e-12", "Ｅ-12", "ｅ－１２")
  var earlier = Selection(trial_of([saved_name, "S2", "S3", "ｲﾁｺﾞ"]), 3)
  expect earlier.adopt([:kept, :culled, :waiting, :retaste(1)], []) == :adopted
  earlier.add_retaste(0, Reading { yield: 800 })
  trial = trial_of(["イチゴ", retyped, "E-13", "s2"])
  expect earlier_verdicts(trial, earlier) == [:retaste(1), :kept, :waiting, :culled]
  expect with_earlier_retastes(trial, earlier.trial).seedlings.map(seedling => seedling.retastes)
    == [[], [Reading { yield: 800 }], [], []]
}

test "a saved name with an apostrophe gives way to one without, whichever comes first" {
  var earlier = Selection(trial_of(["'E-12", "E-12", "S3", "S4"]), 3)
  expect earlier.adopt([:culled, :kept, :waiting, :waiting], []) == :adopted
  expect earlier_verdicts(trial_of(["e-12", "S2", "S3", "S4"]), earlier)[0] == :kept
}

test "loading the same sheets again asks nothing and changes nothing" (verdicts: [Verdict; 4]) {
  var earlier = Selection(small_trial(), 4)
  expect earlier.adopt(verdicts, [0, 1, 2]) == :adopted
  expect dropped_founders(small_trial(), earlier) == []
  expect culled_founders(small_trial(), earlier) == []
  expect carried_over(small_trial(), earlier, 4, []) == earlier
}

// A set of the four plants, with a bit for each.
fn plants_in(bits: Int) -> List<Size> {
  small_trial().plants().filter(plant => (bits >> plant) % 2 == 1)
}

test "one question names each founder that goes with the dropped plants, and there's no other" {
  for culls in 0..16 {
    var earlier = Selection(small_trial(), 1)
    expect earlier.adopt(earlier.verdicts_with(plants_in(culls), :culled), [0, 1, 2]) == :adopted
    for present in 1..16 {
      (staying, going) = (plants_in(present), plants_in(15 - present))
      var trial = small_trial()
      trial.seedlings = staying.map(plant => earlier.trial.seedlings[plant])
      expect dropped_founders(trial, earlier)
        == earlier.founders_lost_by(earlier.verdicts_with(going, :culled))
      expect culled_founders(trial, earlier) == []
    }
  }
}

test "sparing one founder doesn't bring back the plants of another that was given up" {
  var earlier = Selection(small_trial(), 1)
  expect earlier.adopt([:kept, :culled, :culled, :culled], [2]) == :adopted
  var trial = small_trial()
  trial.pedigree.ancestors.push(Ancestor { name: "Rare" })
  trial.seedlings[1].parents.father = 4
  expect culled_founders(trial, earlier) == [4]
  expect carried_over(trial, earlier, 1, [4])?.verdicts == [:kept, :waiting, :culled, :culled]
}

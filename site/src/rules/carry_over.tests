import ./measures { Reading }
import ./small_trial { small_trial }

fn trial_of(names: [Text; 4]) -> Trial {
  var trial = small_trial()
  for plant, name in names { trial.seedlings[plant].name = name }
  trial
}

test "work carries over from a saved name that still has a download's apostrophe" {
  var earlier = Selection(trial_of(["'26-1", "'Akihime'", "'007", "007"]), 3)
  expect earlier.adopt([:kept, :kept, :culled, :kept], []) == :adopted
  earlier.add_retaste(0, Reading { yield: 800 })
  trial = trial_of(["007", "26-1", "Akihime", "'007"])
  expect earlier_verdicts(trial, earlier) == [:kept, :kept, :waiting, :culled]
  expect with_earlier_retastes(trial, earlier.trial).seedlings.map(seedling => seedling.retastes)
    == [[], [Reading { yield: 800 }], [], []]
}

test "a verdict goes to just the exact name, if both spellings are in the new trial" {
  var earlier = Selection(trial_of(["'26-1", "S2", "S3", "S4"]), 3)
  expect earlier.adopt([:kept, :waiting, :waiting, :waiting], []) == :adopted
  expect earlier_verdicts(trial_of(["26-1", "'26-1", "S3", "S4"]), earlier)
    == [:waiting, :kept, :waiting, :waiting]
}

test "work carries over to a name that's retyped in another case or width" {
  saved_name: Text = each("E-12", "ｅ－１２", "'E-12")
  retyped: Text = each("E-12", "e-12", "Ｅ-12", "ｅ－１２")
  var earlier = Selection(trial_of([saved_name, "S2", "S3", "ｲﾁｺﾞ"]), 3)
  expect earlier.adopt([:kept, :culled, :waiting, :retaste(1)], []) == :adopted
  earlier.add_retaste(0, Reading { yield: 800 })
  trial = trial_of(["イチゴ", retyped, "E-13", "s2"])
  expect earlier_verdicts(trial, earlier) == [:retaste(1), :kept, :waiting, :culled]
  expect with_earlier_retastes(trial, earlier.trial).seedlings.map(seedling => seedling.retastes)
    == [[], [Reading { yield: 800 }], [], []]
}

test "a saved name with an apostrophe gives way to one without, whichever comes first" {
  var earlier = Selection(trial_of(["'E-12", "E-12", "S3", "S4"]), 3)
  expect earlier.adopt([:culled, :kept, :waiting, :waiting], []) == :adopted
  expect earlier_verdicts(trial_of(["e-12", "S2", "S3", "S4"]), earlier)[0] == :kept
}

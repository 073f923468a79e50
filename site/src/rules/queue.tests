import ./small_trial { small_trial }

const trial_scores: List<Score?> = [50.9, 45.5, 60.7, none]

test "the queue goes by score or by bench" {
  selection = Selection(small_trial(), 2)
  expect line_up(selection, :by_score, trial_scores) == [2, 0, 1, 3]
  expect line_up(selection, :by_bench, trial_scores) == [0, 1, 2, 3]
}

test "each retaste goes to the back, even a second one of the same seedling" {
  var selection = Selection(small_trial(), 2)
  for plant in [2, 0, 2] {
    _ = selection.adopt(selection.verdicts_with([plant], next_retaste(selection.verdicts)), [])
  }

  expect line_up(selection, :by_score, trial_scores) == [1, 3, 0, 2]
}

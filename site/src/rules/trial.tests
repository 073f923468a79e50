import ./small_trial { small_trial }

test "each seedling is compared with the standard on its own bench" {
  trial = small_trial()
  expect trial.plants().map(plant => trial.lead(plant, :sweetness)) == [10, -10, 20, none]
  expect trial.plants().map(plant => trial.lead(plant, :yield)) == [100, -100, none, none]
}

test "descent is followed through a breeding line" {
  expect small_trial().descendants_of(2) == [false, false, true, true]
}

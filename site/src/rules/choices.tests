const a_b = Pair { mother: 0, father: 1 }
const c_d = Pair { mother: 2, father: 3 }

test "a pair is pinned once, either way round, and keeps its place when it's swapped" {
  var choices = Choices()
  for pair in [a_b, c_d, a_b.swapped()] { choices.pin(pair) }
  choices.swap(a_b)
  expect choices.pins == [a_b.swapped(), c_d]
  choices.unpin(c_d)
  expect choices.pins == [a_b.swapped()]
}

test "pinning a pair restores it, and a pin can't be struck out" {
  var choices = Choices()
  for pair in [a_b, c_d, c_d.swapped()] { choices.strike(pair) }
  choices.pin(a_b.swapped())
  choices.strike(a_b)
  expect choices.pins == [a_b.swapped()] and choices.strikes == [c_d]
}

import ./small_trial { small_trial }

// The leads in sweetness are 10, -10 and 20, whose mean is 6.67 and whose deviation is 12.47. That
// gives 52.7, 36.6 and 60.7. In firmness and yield, only S1 and S2 have a lead, so they get 40
// or 60.
test "a seedling is scored on just the qualities that it has a lead in" {
  expect score_all(small_trial(), Weights {}) == [50.9, 45.5, 60.7, none]
}

test "weights tilt the score, and a weight of zero leaves a quality out" {
  weights = Weights { sweetness: 0, firmness: 3, yield: 1 }
  expect score_all(small_trial(), weights) == [45.0, 55.0, none, none]
}

test "when there's no spread, every measured seedling is average" {
  expect standardize([7, none, 7]) == [50.0, none, 50.0]
  expect standardize([none]) == [none]
}

type Lead = Int where -100_000 <= it <= 100_000

test "the scores of the measured seedlings have a mean of 50 and a deviation of 10" (
  leads: List<Lead?>,
) {
  if Set.of(leads.filter_map(lead => lead)).size < 2 { return }
  scores = standardize(leads.map(lead => lead.map(amount => Int(amount))))
  distances = scores.filter_map(score => score.map(known => F64(known.units - 500)))
  count = F64(distances.size)

  // The distances are in tenths, and each was rounded by up to half of one.
  expect (distances.sum() / count).abs() <= 0.5
  expect ((distances.sum(it => it * it) / count).sqrt() - 100.0).abs() <= 0.5
}

test "the furthest that a lead can be from the rest still has a score" {
  leads = List<Int?>.filled(10_000, 100_000) + [some(-100_000), none]
  expect standardize(leads)[9_999..] == [50.1, -950.0, none]
}

test "a seedling with no score comes after even a negative one" {
  expect best_first([0, 1, 2, 3], [none, -3.0, 61.0, 61.0]) == [2, 3, 1, 0]
}

test "a rank counts only what was measured, and ties share a place" {
  expect rank(5, [9, none, 5, 5, 1]) == Rank { place: 2, out_of: 4 }
  expect rank(-5, [none, -5]) == Rank { place: 1, out_of: 1 }
}

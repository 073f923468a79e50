import ./selection { Verdict }
import ./small_trial { small_trial }

// S1 and S2 are full siblings. S3 has a kinship of 0.1875 with each of them, and S4 has 0.0625.
// S3 and S4 are half siblings.
fn suggested(rules: CrossRules, verdicts: [Verdict] = [Verdict.kept; 4]) -> List<Text> {
  var selection = Selection(small_trial(), 4)
  _ = selection.adopt(verdicts, [])
  table = KinshipTable(selection.trial.pedigree)
  crosses = suggest(selection, table, [40.0, 60.0, 50.0, none], rules)
  crosses.map(cross => "S{cross.mother + 1} S{cross.father + 1} {cross.kinship}")
}

test "the least related pairs come first, and a tie goes to the better scores" {
  expect suggested(CrossRules { limit: 1 }) == ["S2 S3 0.1875", "S1 S3 0.1875", "S1 S2 0.2500"]
}

test "a pair that's exactly at the limit isn't under it" {
  expect suggested(CrossRules { limit: 0.1875 }) == []
  expect suggested(CrossRules { limit: 0.1876 }).size == 2
}

test "only kept plants are crossed" {
  expect suggested(CrossRules { limit: 1 }, [:kept, :waiting, :kept, :culled]) == ["S1 S3 0.1875"]
}

test "a plant with an unknown parent is crossed only on request" {
  expect suggested(CrossRules {}) == []
  expect suggested(CrossRules { allows_unknown_parents: true }) == ["S2 S4 0.0625", "S1 S4 0.0625"]
}

test "no parent is used too often, and the list stops when it's long enough" {
  rules = CrossRules { limit: 1, most_per_parent: 1, allows_unknown_parents: true }
  expect suggested(rules) == ["S2 S4 0.0625", "S1 S3 0.1875"]
  expect suggested(CrossRules { ..rules, most_crosses: 1 }) == ["S2 S4 0.0625"]
}

test "siblings share the cap on a pair of families, unless a parent is unknown" {
  rules = CrossRules { limit: 1, most_per_parent: 3, most_per_families: 1 }
  expect suggested(rules) == ["S2 S3 0.1875", "S1 S2 0.2500"]

  var trial = small_trial()
  for plant in [0, 1] { trial.seedlings[plant].parents.father = none }
  expect families_of(trial, 0, 2) != families_of(trial, 1, 2)
  expect families_of(trial, 0, 2) == families_of(trial, 2, 0)
}

test "the sample has 240 seedlings, of which two benches have been judged" {
  expect under_way.trial.seedlings.size == 240 and under_way.trial.pedigree.founders().size == 8
  expect under_way.kept().size == 8
  expect under_way.verdicts.count(verdict => verdict == :culled) == 52
}

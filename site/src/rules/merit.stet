// What a cross promises: the average of its parents' figures, as the page shows those.
import ./crosses { Cross }
import ./measures { Quality }
import ./scores { Score }
import ./trial { Trial, has_lead }

// Whether `mean` is halfway between two figures, with a half rounded away from zero.
spec fn is_midway(mean: Int?, first: Int?, second: Int?) -> Bool {
  (some(a), some(b)) = (first, second) else return mean is none
  mean is some(known)
    and (2 * known == a + b or 2 * known == a + b + if a + b > 0 { 1 } else { -1 })
}

// Each figure counts in its last decimal.
fn midway(first: Int?, second: Int?) -> Int? {
  claim is_midway(result, first, second)

  total = (try first) + (try second)
  total / 2 + total % 2
}

expect [midway(1, 2), midway(-1, -2), midway(-1, 1), midway(0, none)] == [2, -2, 0, none]

pub fn lead(cross: Cross, trial: Trial, quality: Quality) -> Int? {
  require cross.mother < trial.seedlings.size and cross.father < trial.seedlings.size
  claim is_midway(result, trial.lead(cross.mother, quality), trial.lead(cross.father, quality))
  claim (result is not none)
    == (has_lead(trial, cross.mother, quality) and has_lead(trial, cross.father, quality))

  midway(trial.lead(cross.mother, quality), trial.lead(cross.father, quality))
}

pub fn score(cross: Cross, scores: [Score?]) -> Score? {
  require cross.mother < scores.size and cross.father < scores.size
  claim is_midway(result?.units, scores[cross.mother]?.units, scores[cross.father]?.units)

  Score.units(try midway(scores[cross.mother]?.units, scores[cross.father]?.units))
}

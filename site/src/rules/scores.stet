// One figure that sums up a seedling's adjusted measurements. The trial's average seedling scores
// 50, and each standard deviation is worth 10.
import json { Json }
import ./measures { Quality }
import ./trial { Trial }

pub type Score = Decimal(1)
pub type Weight = Int where 0 <= it <= 5

pub data Weights is Json { sweetness: Weight = 1, firmness: Weight = 1, yield: Weight = 1 }

pub fn Weights.get(self, quality: Quality) -> Weight {
  match quality {
    :sweetness => @sweetness
    :firmness => @firmness
    :yield => @yield
  }
}

// Each seedling's score. One that lacks a quality is scored on the others, and one that lacks them
// all has no score.
pub fn score_all(trial: Trial, weights: Weights) -> List<Score?> {
  var parts = List.filled(trial.seedlings.size, List<Part>())
  for quality in Quality.all {
    leads = trial.plants().map(plant => trial.lead(plant, quality))
    for plant, score in standardize(leads) {
      parts[plant].push(Part { score, weight: weights.get(quality) })
    }
  }

  parts.map(own => blend(own))
}

// Puts leads in any unit on the scale of the scores.
fn standardize(leads: [Int?]) -> List<Score?> {
  known = leads.filter_map(lead => lead.map(amount => F64(amount)))
  mean = known.sum() / F64(known.size)
  deviation = (known.sum(lead => (lead - mean) * (lead - mean)) / F64(known.size)).sqrt()
  leads.map(lead => {
    distance = F64(try lead) - mean
    Score.from_float(
      if deviation > 0.0 { 50.0 + 10.0 * distance / deviation } else { 50.0 },
      :half_up,
    )
  })
}

pub data Part { score: Score?, weight: Weight }

// The weighted average of the parts that have a score.
fn blend(parts: [Part]) -> Score? {
  claim (result is none) == (every part in parts { part.score is none or part.weight == 0 })

  scored = parts.filter_map(part => part.score.map(score => (score, part.weight)))
  weight = scored.sum(((_, times)) => times)
  if weight == 0 { return none }
  total = scored.sum(((score, times)) => score.units * times)
  Score.units((total + weight / 2).floor_div(weight))
}

// A missing quality changes nothing, however heavily the breeder weighs it.
pub proof fn gaps_carry_no_weight(with_gap: [Part], without: [Part], at: Size) {
  require at < with_gap.size and with_gap[at].score is none
  require without == with_gap[..at] + with_gap[at + 1..]
  claim blend(with_gap) == blend(without)
}

// The highest score comes first, and the plants that have none come last.
pub fn best_first(plants: [Size], scores: [Score?]) -> List<Size> {
  claim is_permutation(result, plants)

  plants.sorted_by(plant => (scores[plant] is none, -(scores[plant]?.units else 0)))
}

pub data Rank { place: Int, out_of: Int }

// Where a value comes among the known ones, counting from the highest. Ties share a place.
pub fn rank<T: Ordered>(value: T, among: [T?]) -> Rank {
  Rank {
    place: 1 + among.count(other => other is some(known) and known > value),
    out_of: among.count(other => other is not none),
  }
}

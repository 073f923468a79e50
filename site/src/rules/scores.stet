// One figure that sums up a seedling's adjusted measurements. The trial's average seedling scores
// 50, and each standard deviation is worth 10.
import json { Json }
import ./measures { Quality }
import ./trial { Trial, has_lead }

pub type Score = Decimal(1)
pub type Weight = Int where 0 <= it <= 5

pub data Weights is Json { sweetness: Weight = 1, firmness: Weight = 1, yield: Weight = 1 }

pub fn Weights.get(self, quality: Quality) -> Weight {
  match quality {
    :sweetness => @sweetness
    :firmness => @firmness
    :yield => @yield
  }
}

// Each seedling's score. One that lacks a quality is scored on the others, and one that lacks them
// all has no score.
pub fn score_all(trial: Trial, weights: Weights) -> List<Score?> {
  claim result.size == trial.seedlings.size
  claim every plant, score in result {
    (score is none) == every quality in Quality.all {
      weights.get(quality) == 0 or not has_lead(trial, plant, quality)
    }
  }

  // A score is the weighted average of just the qualities that the seedling has a lead in.
  spec sweetness = standardize(leads_in(trial, :sweetness))
  spec firmness = standardize(leads_in(trial, :firmness))
  spec yield = standardize(leads_in(trial, :yield))
  claim every plant, score in result {
    is_weighted_average(score, [
      Part { score: sweetness[plant], weight: weights.sweetness },
      Part { score: firmness[plant], weight: weights.firmness },
      Part { score: yield[plant], weight: weights.yield },
    ])
  }

  by_quality = Quality.all.map(quality => standardize(leads_in(trial, quality)))
  trial.plants().map(plant => {
    blend(Quality.all.map(quality => Part {
      score: by_quality[Int(quality)][plant],
      weight: weights.get(quality),
    }))
  })
}

fn leads_in(trial: Trial, quality: Quality) -> List<Int?> {
  claim result.size == trial.seedlings.size
  claim every plant, lead in result { lead == trial.lead(plant, quality) }
  claim every plant, lead in result { (lead is none) == not has_lead(trial, plant, quality) }

  trial.plants().map(plant => trial.lead(plant, quality))
}

// Puts leads in any unit on the scale of the scores.
fn standardize(leads: [Int?]) -> List<Score?> {
  claim result.size == leads.size
  claim every plant, lead in leads { (result[plant] is none) == (lead is none) }

  spread = Spread(leads.filter_map(lead => lead))
  leads.map(lead => lead.map(amount => spread.score(amount)))
}

// A seedling with no lead changes nobody else's score in that quality.
pub proof fn gaps_move_no_score(with_gap: [Int?], without: [Int?], at: Size) {
  require at < with_gap.size and with_gap[at] is none
  require without == with_gap[..at] + with_gap[at + 1..]
  claim if standardize(with_gap) returns all and standardize(without) returns others {
    all.without(at) == others
  }
}

data Spread { mean: F64, deviation: F64 }

fn Spread.new(leads: [Int]) -> Spread {
  known = leads.map(lead => F64(lead))
  mean = known.sum() / F64(known.size)
  deviation = (known.sum(lead => (lead - mean) * (lead - mean)) / F64(known.size)).sqrt()
  Spread { mean, deviation }
}

// The score of one of the leads that the spread was made from.
fn Spread.score(self, lead: Int) -> Score {
  scaled = if @deviation > 0.0 { 50.0 + 10.0 * (F64(lead) - @mean) / @deviation } else { 50.0 }
  Score.from_float(scaled, :half_up)
    else panic("each of n leads is within √n deviations of the mean")
}

pub data Part { score: Score?, weight: Weight }

spec fn weight_of(parts: [Part]) -> Int {
  parts.sum(part => if part.score is none { 0 } else { part.weight })
}

spec fn total_of(parts: [Part]) -> Int {
  parts.sum(part => if part.score is some(known) { known.units * part.weight } else { 0 })
}

// Whether a score is within 0.05 of the true weighted average, in which a gap has no weight.
spec fn is_weighted_average(score: Score?, parts: [Part]) -> Bool {
  (weight, total) = (weight_of(parts), total_of(parts))
  if score is some(mean) {
    -weight <= 2 * (mean.units * weight - total) <= weight
  } else {
    weight == 0
  }
}

// The weighted average of the parts that have a score.
fn blend(parts: [Part]) -> Score? {
  claim (result is none) == (every part in parts { part.score is none or part.weight == 0 })
  claim is_weighted_average(result, parts)

  scored = parts.filter_map(part => part.score.map(score => (score, part.weight)))
  weight = scored.sum(((_, times)) => times)
  if weight == 0 { return none }
  total = scored.sum(((score, times)) => score.units * times)
  proof gaps_add_nothing(parts)
  Score.units((total + weight / 2).floor_div(weight))
}

proof fn gaps_add_nothing(parts: [Part]) {
  spec scored = parts.filter_map(part => part.score.map(score => (score, part.weight)))
  claim scored.sum(((_, times)) => times) == weight_of(parts)
  claim scored.sum(((score, times)) => score.units * times) == total_of(parts)

  if parts.size > 0 { gaps_add_nothing(parts[..parts.size - 1]) }
}

// A missing quality changes nothing, however heavily the breeder weighs it.
pub proof fn gaps_carry_no_weight(with_gap: [Part], without: [Part], at: Size) {
  require at < with_gap.size and with_gap[at].score is none
  require without == with_gap[..at] + with_gap[at + 1..]
  claim blend(with_gap) == blend(without)
}

// The highest score comes first, and the plants that have none come last.
pub fn best_first(plants: [Size], scores: [Score?]) -> List<Size> {
  require plants.all(plant => plant < scores.size)
  claim is_permutation(result, plants)
  claim every later in 0..result.size {
    every earlier in 0..later {
      if scores[result[later]] is some(lower) {
        scores[result[earlier]] is some(higher) and higher >= lower
      }
    }
  }

  plants.sorted_by(plant => (scores[plant] is none, -(scores[plant]?.units else 0)))
}

pub data Rank { place: Int, out_of: Int }

// Where a value comes among the known ones, counting from the highest. Ties share a place.
pub fn rank<T: Ordered>(value: T, among: [T?]) -> Rank {
  Rank {
    place: 1 + among.count(other => other is some(known) and known > value),
    out_of: among.count(other => other is not none),
  }
}

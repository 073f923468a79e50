// A family is the seedlings with the same two parents, either way round. A seedling with an unknown
// parent is a family of its own.
import ./trial { Trial }

// This is the positions of the two parents, or else -1 and the seedling's own.
type Family = (Int, Int)

pub type FamilyPair = (Family, Family)

fn family_of(trial: Trial, plant: Size) -> Family {
  match trial.seedlings.get(plant)?.parents {
    some(parents) if (parents.mother, parents.father) is (some(a), some(b)) =>
      (min(a, b), max(a, b))
    else => (-1, plant)
  }
}

// The families of two plants, which are the same whichever is named first.
pub fn families_of(trial: Trial, first: Size, second: Size) -> FamilyPair {
  (a, b) = (family_of(trial, first), family_of(trial, second))
  if a <= b { (a, b) } else { (b, a) }
}

spec fn share_a_family(trial: Trial, a: Size, b: Size) -> Bool {
  if a == b { return true }
  (some(x), some(y)) =
    (trial.seedlings.get(a)?.parents, trial.seedlings.get(b)?.parents) else return false
  x.are_known()
    and ((x.mother == y.mother and x.father == y.father)
      or (x.mother == y.father and x.father == y.mother))
}

// Two crosses count toward one cap exactly when they join the same two families.
pub proof fn pairs_go_by_parents(trial: Trial, a: Size, b: Size, c: Size, d: Size) {
  claim (families_of(trial, a, b) == families_of(trial, c, d))
    == ((share_a_family(trial, a, c) and share_a_family(trial, b, d))
      or (share_a_family(trial, a, d) and share_a_family(trial, b, c)))
}

// Next season's crosses: the least related pairs of kept plants.
import json { Json }
import ./coancestry
import ./families { FamilyPair, families_of }
import ./kinship { Kinship, KinshipTable }
import ./kinship_rounding { shown_kinship, shown_kinship_is_right }
import ./pedigree { Parents }
import ./scores { Score, best_first }
import ./selection { Selection, Verdict }
import ./trial { Trial }

pub type Limit = Kinship where 0 < it <= 1
pub type Count = Int where it >= 1, "Give a whole number of at least 1."

pub data CrossRules is Json {
  limit: Limit = 0.125,
  most_crosses: Count = 12,
  most_per_parent: Count = 2,
  most_per_families: Count? = none,

  // An unrecorded parent counts as unrelated to everything, which would put its seedlings at the
  // top of the list. So they're only crossed if the breeder asks for that.
  allows_unknown_parents: Bool = false,
}

pub data Cross { first: Size, second: Size, kinship: Kinship }

// What the breeder relies on: two different kept plants, whose kinship is under the limit.
pub spec fn is_sound(cross: Cross, selection: Selection, limit: Limit) -> Bool {
  (seedlings, verdicts) = (selection.trial.seedlings, selection.verdicts)
  cross.first != cross.second
    and verdicts.get(cross.first) == some(Verdict.kept)
    and verdicts.get(cross.second) == some(Verdict.kept)
    and cross.kinship.units == shown_kinship(
      selection.trial.pedigree,
      seedlings[cross.first].parents,
      seedlings[cross.second].parents,
    )
    and cross.kinship < limit
}

// Whether the pair's exact kinship is under the limit, whatever figure was worked out for it.
spec fn is_truly_under(cross: Cross, trial: Trial, limit: Limit) -> Bool {
  (some(a), some(b)) =
    (trial.seedlings.get(cross.first), trial.seedlings.get(cross.second)) else return false
  exact = coancestry.of_seedlings(trial.pedigree, a.parents, b.parents)
  exact.top * 10_000 < limit.units * exact.bottom
}

// No rounding lets a pair in that's really at or over the limit, however deep the pedigree is.
pub proof fn sound_crosses_are_truly_under(cross: Cross, selection: Selection, limit: Limit) {
  require is_sound(cross, selection, limit)
  claim is_truly_under(cross, selection.trial, limit)

  Trial { pedigree, seedlings, .. } = selection.trial
  shown_kinship_is_right(pedigree, seedlings[cross.first].parents, seedlings[cross.second].parents)
}

// A pair is listed with its earlier plant first.
pub spec fn is_eligible(cross: Cross, selection: Selection, rules: CrossRules) -> Bool {
  cross.first < cross.second
    and is_sound(cross, selection, rules.limit)
    and (rules.allows_unknown_parents
      or (has_both_parents(selection.trial, cross.first)
        and has_both_parents(selection.trial, cross.second)))
}

spec fn has_both_parents(trial: Trial, plant: Size) -> Bool {
  trial.seedlings.get(plant)?.parents is some(Parents { mother: some(_), father: some(_) })
}

spec fn has_no_repeats(crosses: [Cross]) -> Bool {
  every j in 0..crosses.size {
    every i in 0..j {
      crosses[i].first != crosses[j].first or crosses[i].second != crosses[j].second
    }
  }
}

spec fn is_least_related_first(crosses: [Cross]) -> Bool {
  every j in 0..crosses.size {
    every i in 0..j { crosses[i].kinship <= crosses[j].kinship }
  }
}

// Whether pairs that are no more related have filled the list, or used up one of this one's
// parents or its pair of families.
spec fn is_crowded_out(cross: Cross, chosen: [Cross], trial: Trial, rules: CrossRules) -> Bool {
  ahead = chosen.filter(other => other.kinship <= cross.kinship)
  ahead.size >= rules.most_crosses
    or uses(ahead, cross.first) >= rules.most_per_parent
    or uses(ahead, cross.second) >= rules.most_per_parent
    or (rules.most_per_families is some(most)
      and pairings(ahead, trial, families_of(trial, cross.first, cross.second)) >= most)
}

spec fn uses(crosses: [Cross], plant: Size) -> Int {
  crosses.count(cross => cross.first == plant or cross.second == plant)
}

spec fn pairings(crosses: [Cross], trial: Trial, families: FamilyPair) -> Int {
  crosses.count(cross => families_of(trial, cross.first, cross.second) == families)
}

// Every pair of kept plants that the rules allow.
pub fn allowed(selection: Selection, table: KinshipTable, rules: CrossRules) -> List<Cross> {
  proved require table.pedigree == selection.trial.pedigree
  claim every cross in result { is_eligible(cross, selection, rules) }
  claim has_no_repeats(result)
  claim every cross: Cross {
    if is_eligible(cross, selection, rules) { result.has(cross) }
  }

  seedlings = selection.trial.seedlings
  var crosses = List<Cross>()
  for first, verdict in selection.verdicts {
    if verdict != :kept { continue }
    for second in first + 1..seedlings.size {
      invariant every cross in crosses {
        cross.first < first or (cross.first == first and cross.second < second)
      }

      invariant every cross: Cross {
        is_done = cross.first < first or (cross.first == first and cross.second < second)
        if is_done and is_eligible(cross, selection, rules) { crosses.has(cross) }
      }

      if selection.verdicts[second] != :kept { continue }
      (a, b) = (seedlings[first].parents, seedlings[second].parents)
      if rules.allow(table, a, b) {
        crosses.push(Cross { first, second, kinship: table.between(a, b) })
      }
    }
  }

  crosses
}

// Whether two seedlings may be crossed, given the parents of each.
pub fn CrossRules.allow(self, table: KinshipTable, a: Parents, b: Parents) -> Bool {
  (@allows_unknown_parents or (a.are_known() and b.are_known())) and table.between(a, b) < @limit
}

// Takes the least related pairs first, and the better scoring ones where there's a tie.
pub fn suggest(
  selection: Selection,
  table: KinshipTable,
  scores: [Score?],
  rules: CrossRules,
) -> List<Cross> {
  proved require table.pedigree == selection.trial.pedigree
  claim every cross in result { is_eligible(cross, selection, rules) }
  claim has_no_repeats(result)
  claim is_least_related_first(result)
  claim result.size <= rules.most_crosses
  claim every plant: Size { uses(result, plant) <= rules.most_per_parent }
  claim if rules.most_per_families is some(most) {
    every families: FamilyPair { pairings(result, selection.trial, families) <= most }
  }

  // Only a cap keeps out a pair that may be crossed.
  claim every cross: Cross {
    if is_eligible(cross, selection, rules) {
      result.has(cross) or is_crowded_out(cross, result, selection.trial, rules)
    }
  }

  // If any pair may be crossed, the list begins with one that's no more related.
  claim every cross: Cross {
    if is_eligible(cross, selection, rules) {
      result.size > 0 and result[0].kinship <= cross.kinship
    }
  }

  // Pairs are compared by their plants' places, since a plant with no score has nothing to add up.
  var places = List.filled(scores.size, 0)
  for place, plant in best_first(selection.kept(), scores) { places[plant] = place }
  var candidates = allowed(selection, table, rules)
  candidates.sort_by(cross => (cross.kinship, places[cross.first] + places[cross.second]))
  share_out(candidates, selection.trial, rules)
}

// Goes down the candidates, and passes over any that would use a parent or a pair of families too
// often.
fn share_out(candidates: [Cross], trial: Trial, rules: CrossRules) -> List<Cross> {
  proved require has_no_repeats(candidates) and is_least_related_first(candidates)
  claim has_no_repeats(result) and is_least_related_first(result)
  claim every cross in result { candidates.has(cross) }
  claim every cross in candidates {
    result.has(cross) or is_crowded_out(cross, result, trial, rules)
  }

  claim result.first() == candidates.first()
  claim result.size <= rules.most_crosses
  claim every plant: Size { uses(result, plant) <= rules.most_per_parent }
  claim if rules.most_per_families is some(most) {
    every families: FamilyPair { pairings(result, trial, families) <= most }
  }

  var chosen = List<Cross>()
  for cross in candidates {
    if chosen.size == rules.most_crosses { break }
    if max(times_used(chosen, cross.first), times_used(chosen, cross.second))
        >= rules.most_per_parent {
      continue
    }

    if rules.most_per_families is some(most) and times_paired(chosen, trial, cross) >= most {
      continue
    }

    chosen.push(cross)
  }

  chosen
}

fn times_used(crosses: [Cross], plant: Size) -> Int {
  crosses.count(cross => cross.first == plant or cross.second == plant)
}

// How many of the crosses join the same two families as this one.
fn times_paired(crosses: [Cross], trial: Trial, cross: Cross) -> Int {
  families = families_of(trial, cross.first, cross.second)
  crosses.count(other => families_of(trial, other.first, other.second) == families)
}

// Next season's crosses: the least related pairs of kept plants.
import json { Json }
import ./choices { Choices, Pair }
import ./coancestry
import ./families { FamilyPair, families_of }
import ./kinship { Kinship, KinshipTable }
import ./kinship_rounding { shown_kinship, shown_kinship_is_right }
import ./pedigree { Parents }
import ./scores { Score, best_first }
import ./selection { Selection, Verdict }
import ./trial { Trial }

pub type Limit = Kinship where 0 < it <= 1
pub type Count = Int where it >= 1, "Give a whole number of at least 1."

pub data CrossRules is Json {
  limit: Limit = 0.125,
  most_crosses: Count = 12,
  most_per_parent: Count = 2,
  most_per_families: Count? = none,

  // An unrecorded parent counts as unrelated to everything, which would put its seedlings at the
  // top of the list. So they're only crossed if the breeder asks for that.
  allows_unknown_parents: Bool = false,
}

pub data Cross { mother: Size, father: Size, kinship: Kinship }

pub fn Cross.pair(self) -> Pair { Pair { mother: @mother, father: @father } }

// What the breeder relies on: two different kept plants, whose kinship is under the limit.
pub spec fn is_sound(cross: Cross, selection: Selection, limit: Limit) -> Bool {
  (seedlings, verdicts) = (selection.trial.seedlings, selection.verdicts)
  cross.mother != cross.father
    and verdicts.get(cross.mother) == some(Verdict.kept)
    and verdicts.get(cross.father) == some(Verdict.kept)
    and cross.kinship.units == shown_kinship(
      selection.trial.pedigree,
      seedlings[cross.mother].parents,
      seedlings[cross.father].parents,
    )
    and cross.kinship < limit
}

// Whether the pair's exact kinship is under the limit, whatever figure was worked out for it.
spec fn is_truly_under(cross: Cross, trial: Trial, limit: Limit) -> Bool {
  (some(a), some(b)) =
    (trial.seedlings.get(cross.mother), trial.seedlings.get(cross.father)) else return false
  exact = coancestry.of_seedlings(trial.pedigree, a.parents, b.parents)
  exact.top * 10_000 < limit.units * exact.bottom
}

// No rounding lets a pair in that's really at or over the limit, however deep the pedigree is.
pub proof fn sound_crosses_are_truly_under(cross: Cross, selection: Selection, limit: Limit) {
  require is_sound(cross, selection, limit)
  claim is_truly_under(cross, selection.trial, limit)

  Trial { pedigree, seedlings, .. } = selection.trial
  shown_kinship_is_right(pedigree, seedlings[cross.mother].parents, seedlings[cross.father].parents)
}

pub spec fn is_allowed(cross: Cross, selection: Selection, rules: CrossRules) -> Bool {
  is_sound(cross, selection, rules.limit)
    and (rules.allows_unknown_parents
      or (has_both_parents(selection.trial, cross.mother)
        and has_both_parents(selection.trial, cross.father)))
}

// A pair is suggested with its earlier plant as the mother.
pub spec fn is_eligible(cross: Cross, selection: Selection, rules: CrossRules) -> Bool {
  cross.mother < cross.father and is_allowed(cross, selection, rules)
}

spec fn has_both_parents(trial: Trial, plant: Size) -> Bool {
  trial.seedlings.get(plant)?.parents is some(Parents { mother: some(_), father: some(_) })
}

pub spec fn has_no_repeats(crosses: [Cross]) -> Bool {
  every j in 0..crosses.size {
    every i in 0..j {
      crosses[i].mother != crosses[j].mother or crosses[i].father != crosses[j].father
    }
  }
}

pub spec fn is_least_related_first(crosses: [Cross]) -> Bool {
  every j in 0..crosses.size {
    every i in 0..j { crosses[i].kinship <= crosses[j].kinship }
  }
}

// Whether the pins, and pairs that are no more related, have filled the list, or used up one of
// this one's parents or its pair of families.
pub spec fn is_crowded_out(
  cross: Cross,
  suggested: [Cross],
  pinned: [Cross],
  trial: Trial,
  rules: CrossRules,
) -> Bool {
  ahead = suggested.filter(other => other.kinship <= cross.kinship)
  families = families_of(trial, cross.mother, cross.father)
  pinned.size + ahead.size >= rules.most_crosses
    or uses(pinned, cross.mother) + uses(ahead, cross.mother) >= rules.most_per_parent
    or uses(pinned, cross.father) + uses(ahead, cross.father) >= rules.most_per_parent
    or (rules.most_per_families is some(most)
      and pairings(pinned, trial, families) + pairings(ahead, trial, families) >= most)
}

// Whether the suggestions have no more than the pins leave of each cap.
pub spec fn keeps_to_caps(
  suggested: [Cross],
  pinned: [Cross],
  trial: Trial,
  rules: CrossRules,
) -> Bool {
  suggested.size <= max(0, rules.most_crosses - pinned.size)
    and (every plant: Size {
      uses(suggested, plant) <= max(0, rules.most_per_parent - uses(pinned, plant))
    })
    and if rules.most_per_families is some(most) {
      every families: FamilyPair {
        pairings(suggested, trial, families) <= max(0, most - pairings(pinned, trial, families))
      }
    } else {
      true
    }
}

spec fn uses(crosses: [Cross], plant: Size) -> Int {
  crosses.count(cross => cross.mother == plant or cross.father == plant)
}

spec fn pairings(crosses: [Cross], trial: Trial, families: FamilyPair) -> Int {
  crosses.count(cross => families_of(trial, cross.mother, cross.father) == families)
}

// Every pair of kept plants that the rules allow.
pub fn allowed(selection: Selection, table: KinshipTable, rules: CrossRules) -> List<Cross> {
  proved require table.pedigree == selection.trial.pedigree
  claim every cross in result { is_eligible(cross, selection, rules) }
  claim has_no_repeats(result)
  claim every cross: Cross {
    if is_eligible(cross, selection, rules) { result.has(cross) }
  }

  seedlings = selection.trial.seedlings
  var crosses = List<Cross>()
  for first, verdict in selection.verdicts {
    if verdict != :kept { continue }
    for second in first + 1..seedlings.size {
      invariant every cross in crosses {
        cross.mother < first or (cross.mother == first and cross.father < second)
      }

      invariant every cross: Cross {
        is_done = cross.mother < first or (cross.mother == first and cross.father < second)
        if is_done and is_eligible(cross, selection, rules) { crosses.has(cross) }
      }

      if selection.verdicts[second] != :kept { continue }
      (a, b) = (seedlings[first].parents, seedlings[second].parents)
      if rules.allow(table, a, b) {
        crosses.push(Cross { mother: first, father: second, kinship: table.between(a, b) })
      }
    }
  }

  crosses
}

// Whether two seedlings may be crossed, given the parents of each.
pub fn CrossRules.allow(self, table: KinshipTable, a: Parents, b: Parents) -> Bool {
  (@allows_unknown_parents or (a.are_known() and b.are_known())) and table.between(a, b) < @limit
}

// Takes the least related pairs first, and the better scoring ones where there's a tie. `pinned`
// has those of the pins that count toward the caps.
pub fn suggest(
  selection: Selection,
  table: KinshipTable,
  scores: [Score?],
  rules: CrossRules,
  pinned: [Cross] = [],
  choices: Choices = Choices(),
) -> List<Cross> {
  proved require table.pedigree == selection.trial.pedigree
  claim every cross in result {
    is_eligible(cross, selection, rules) and not choices.cover(cross.pair())
  }

  claim has_no_repeats(result)
  claim is_least_related_first(result)
  claim keeps_to_caps(result, pinned, selection.trial, rules)

  // Only a cap keeps out a pair that may be crossed, and is neither pinned nor struck out.
  claim every cross: Cross {
    if is_eligible(cross, selection, rules) and not choices.cover(cross.pair()) {
      result.has(cross) or is_crowded_out(cross, result, pinned, selection.trial, rules)
    }
  }

  // Pairs are compared by their plants' ranks, since a plant with no score has nothing to add up.
  var ranks = List.filled(scores.size, 0)
  for rank, plant in best_first(selection.kept(), scores) { ranks[plant] = rank }
  var candidates = allowed(selection, table, rules)
  candidates.retain(cross => not choices.cover(cross.pair()))
  candidates.sort_by(cross => (cross.kinship, ranks[cross.mother] + ranks[cross.father]))
  share_out(candidates, pinned, selection.trial, rules)
}

// Goes down the candidates, and passes over any that would take a count over its cap.
fn share_out(candidates: [Cross], pinned: [Cross], trial: Trial, rules: CrossRules) -> List<Cross> {
  proved require has_no_repeats(candidates) and is_least_related_first(candidates)
  claim has_no_repeats(result) and is_least_related_first(result)
  claim every cross in result { candidates.has(cross) }
  claim every cross in candidates {
    result.has(cross) or is_crowded_out(cross, result, pinned, trial, rules)
  }

  claim keeps_to_caps(result, pinned, trial, rules)

  // The claims above let any of several equally related pairs come first. This one says that it's
  // the first candidate, which is the one with the better scores.
  claim if pinned.is_empty() { result.first() == candidates.first() }

  var suggested = List<Cross>()
  for at, cross in candidates {
    invariant every other in suggested { candidates[..at].has(other) }
    invariant every other in candidates[..at] {
      suggested.has(other) or is_crowded_out(other, suggested, pinned, trial, rules)
    }

    if pinned.size + suggested.size >= rules.most_crosses { break }
    mother_uses = times_used(pinned, cross.mother) + times_used(suggested, cross.mother)
    father_uses = times_used(pinned, cross.father) + times_used(suggested, cross.father)
    if max(mother_uses, father_uses) >= rules.most_per_parent { continue }
    if rules.most_per_families is some(most)
        and times_paired(pinned, trial, cross) + times_paired(suggested, trial, cross) >= most {
      continue
    }

    suggested.push(cross)
  }

  suggested
}

pub fn times_used(crosses: [Cross], plant: Size) -> Int {
  crosses.count(cross => cross.mother == plant or cross.father == plant)
}

// How many of the crosses join the same two families as this one.
pub fn times_paired(crosses: [Cross], trial: Trial, cross: Cross) -> Int {
  families = families_of(trial, cross.mother, cross.father)
  crosses.count(other => families_of(trial, other.mother, other.father) == families)
}

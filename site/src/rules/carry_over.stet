// Sheets get loaded again as the harvest goes on. These match the seedlings of the earlier trial to
// those of the new one by name, so that the breeder's work isn't lost.
import ../sheets/marks { unmarked }
import ../sheets/names { name_key }
import ./choices { Choices, Pair }
import ./pedigree { Ancestor, Pedigree }
import ./selection { Places, Selection, Verdict, has_survivor, survives }
import ./trial { Seedling, Trial, descends }

// Where each name is among the earlier ones. Names match as they do within the sheets.
fn namesakes(names: [Text], earlier: [Text]) -> List<Size?> {
  claim result.size == names.size

  // A name is found however it's retyped, and is never taken for a different one.
  claim every i, name in names {
    if any other in earlier { name_key(other) == name_key(name) } {
      result[i] is some(found)
        and found < earlier.size
        and name_key(earlier[found]) == name_key(name)
    }
  }

  claim every i, name in names {
    if result[i] is some(found) {
      found < earlier.size
        and (name_key(name) == name_key(earlier[found])
          or name_key(name) == name_key(unmarked(earlier[found])))
    }
  }

  // Two different names never get the same namesake.
  claim every j in 0..names.size {
    every i in 0..j {
      if result[i] is not none and result[i] == result[j] {
        name_key(names[i]) == name_key(names[j])
      }
    }
  }

  keys = names.map(name => name_key(name))
  earlier_keys = earlier.map(name => name_key(name))

  // A saved trial may have a name with a download's apostrophe still on it, which the same sheet
  // now gives without.
  unmarked_keys = earlier.map(name => name_key(unmarked(name)))
  keys.map(key => {
    if earlier_keys.find(key) is some(position) { return some(position) }
    position = try unmarked_keys.find(key)
    if keys.has(earlier_keys[position]) { none } else { some(position) }
  })
}

// Where each seedling was in the earlier trial.
fn earlier_plants(trial: Trial, earlier: Trial) -> List<Size?> {
  namesakes(trial.seedlings.map(it => it.name), earlier.seedlings.map(it => it.name))
}

// Where each ancestor was in the earlier pedigree.
fn earlier_ancestors(pedigree: Pedigree, earlier: Pedigree) -> List<Size?> {
  namesakes(pedigree.ancestors.map(it => it.name), earlier.ancestors.map(it => it.name))
}

// The one of these names that an earlier name is now written as.
pub fn name_among(names: [Text], earlier: Text) -> Text? {
  claim if any name in names { name_key(name) == name_key(earlier) } { result is not none }
  claim if result is some(name) {
    names.has(name)
      and (name_key(name) == name_key(earlier) or name_key(name) == name_key(unmarked(earlier)))
  }

  names[try namesakes(names, [earlier]).find_where(found => found is not none)]
}

pub fn with_earlier_retastes(take trial: Trial, earlier: Trial) -> Trial {
  spec found = earlier_plants(old trial, earlier)
  claim result.pedigree == (old trial).pedigree and result.benches == (old trial).benches
  claim result.seedlings.size == (old trial).seedlings.size
  claim every plant, seedling in (old trial).seedlings {
    result.seedlings[plant]
      == if found[plant] is some(namesake) {
        Seedling { ..seedling, retastes: earlier.seedlings[namesake].retastes }
      } else {
        seedling
      }
  }

  for plant, namesake in earlier_plants(trial, earlier) {
    trial.seedlings[plant].retastes = earlier.seedlings[namesake else continue].retastes
  }

  trial
}

pub fn earlier_verdicts(trial: Trial, earlier: Selection) -> List<Verdict> {
  claim result.size == trial.seedlings.size
  claim every plant, namesake in earlier_plants(trial, earlier.trial) {
    if namesake is some(found) {
      result[plant] == earlier.verdicts[found]
    } else {
      result[plant] == :waiting
    }
  }

  // Retyping a name loses no verdict: the plant has that of an earlier one with the same name.
  spec judged = earlier.trial.seedlings
  claim every plant, seedling in trial.seedlings {
    if any other in judged { name_key(other.name) == name_key(seedling.name) } {
      any found, other in judged {
        name_key(other.name) == name_key(seedling.name) and result[plant] == earlier.verdicts[found]
      }
    }
  }

  earlier_plants(trial, earlier.trial).map(namesake => {
    if namesake is some(plant) { earlier.verdicts[plant] } else { Verdict.waiting }
  })
}

// The earlier trial's plants that the new one lacks.
pub fn dropped_plants(trial: Trial, earlier: Trial) -> List<Size> {
  // Each earlier plant is either carried over or listed here.
  claim every plant: Size {
    result.has(plant)
      == (plant < earlier.seedlings.size and not earlier_plants(trial, earlier).has(some(plant)))
  }

  found = earlier_plants(trial, earlier)
  earlier.plants().filter(plant => not found.has(some(plant)))
}

// The pins and strikes whose plants are both in the new trial, in their order and the same way
// round.
pub fn carried_choices(trial: Trial, earlier: Trial, choices: Choices) -> Choices {
  spec found = earlier_plants(trial, earlier)
  claim result.pins == choices.pins.filter_map(pair => pair.renumbered(found))
  claim result.strikes == choices.strikes.filter_map(pair => pair.renumbered(found))

  choices.renumbered(earlier_plants(trial, earlier))
}

// The pins that carrying over would lose.
pub fn dropped_pins(trial: Trial, earlier: Trial, choices: Choices) -> List<Pair> {
  // Each pin is either carried over or listed here.
  spec found = earlier_plants(trial, earlier)
  claim result == choices.pins.filter(pin => pin.renumbered(found) is none)

  present = earlier_plants(trial, earlier)
  choices.pins.filter(pin => not present.has(some(pin.mother)) or not present.has(some(pin.father)))
}

// The ancestors that had more recorded parents in the earlier trial. Whatever they inherited from
// those would count as unrelated to everything.
pub fn with_forgotten_parents(pedigree: Pedigree, earlier: Trial) -> List<Ancestor> {
  recorded = earlier.pedigree.ancestors.map(it => (name_key(it.name), it.parents.count_known()))
    + earlier.seedlings.map(it => (name_key(it.name), it.parents.count_known()))
  pedigree.ancestors.filter(ancestor => {
    (key, known) = (name_key(ancestor.name), ancestor.parents.count_known())
    recorded.any(it => it.0 == key and it.1 > known)
  })
}

// The earlier founders that lose a surviving descendant with the dropped plants, and are left with
// none in the new trial.
pub fn dropped_founders(trial: Trial, earlier: Selection) -> List<Size> {
  claim every founder: Size {
    result.has(founder)
      == (earlier.trial.pedigree.is_founder(founder)
        and not carried_on(trial, earlier).has(founder)
        and any plant in dropped_plants(trial, earlier.trial) {
          earlier.verdicts[plant] != :culled and descends(earlier.trial, plant, founder)
        })
  }

  dropped = dropped_plants(trial, earlier.trial)
  living = carried_on(trial, earlier)
  earlier.trial.pedigree.founders().filter(founder => {
    not living.has(founder) and include_survivor(dropped, earlier, founder)
  })
}

fn include_survivor(plants: [Size], selection: Selection, founder: Size) -> Bool {
  claim result == any plant in plants {
    selection.verdicts.get(plant) != some(Verdict.culled)
      and descends(selection.trial, plant, founder)
  }

  line = selection.trial.descendants_of(founder)
  plants.any(plant => selection.verdicts[plant] != :culled and line[plant])
}

// The earlier ancestors that have a surviving descendant once the verdicts are carried over.
fn carried_on(trial: Trial, earlier: Selection) -> List<Size> {
  claim every founder: Size {
    result.has(founder)
      == any ancestor, namesake in earlier_ancestors(trial.pedigree, earlier.trial.pedigree) {
        namesake == some(founder) and survives(trial, earlier_verdicts(trial, earlier), ancestor)
      }
  }

  verdicts = earlier_verdicts(trial, earlier)
  var living = List<Size>()
  for ancestor, namesake in earlier_ancestors(trial.pedigree, earlier.trial.pedigree) {
    if namesake is some(founder) and has_survivor(trial, verdicts, ancestor) {
      living.push(founder)
    }
  }

  living
}

// The new trial's founders whose descendants would all arrive culled, apart from those that have a
// warning already: they were lost in the earlier trial, or go with its dropped plants.
pub fn culled_founders(trial: Trial, earlier: Selection) -> List<Size> {
  claim every founder in result {
    trial.pedigree.is_founder(founder)
      and not survives(trial, earlier_verdicts(trial, earlier), founder)
  }

  claim every founder, namesake in earlier_ancestors(trial.pedigree, earlier.trial.pedigree) {
    if trial.pedigree.is_founder(founder)
        and not survives(trial, earlier_verdicts(trial, earlier), founder) {
      result.has(founder)
        != (namesake is some(was)
          and earlier.trial.pedigree.is_founder(was)
          and (not survives(earlier.trial, earlier.verdicts, was)
            or dropped_founders(trial, earlier).has(was)))
    }
  }

  verdicts = earlier_verdicts(trial, earlier)
  found = earlier_ancestors(trial.pedigree, earlier.trial.pedigree)
  dropped = dropped_founders(trial, earlier)
  given_up = earlier.trial.pedigree.founders().filter(founder => {
    dropped.has(founder) or not has_survivor(earlier.trial, earlier.verdicts, founder)
  })

  trial.pedigree.founders().filter(founder => {
    is_given_up = found[founder] is some(namesake) and given_up.has(namesake)
    not is_given_up and not has_survivor(trial, verdicts, founder)
  })
}

// The new trial with the earlier work on it. Culled descendants of the `spared` founders go back in
// the queue. It's none if the kept plants don't fit the places.
pub fn carried_over(
  trial: Trial,
  earlier: Selection,
  places: Places,
  spared: [Size],
) -> Selection? {
  spec carried = earlier_verdicts(trial, earlier)
  claim (result is none) == (carried.count(verdict => verdict == :kept) > places)
  claim if result is some(next) {
    next.trial == with_earlier_retastes(trial, earlier.trial) and next.places == places
  }

  claim if result is some(next) {
    every plant, verdict in carried {
      is_spared = verdict == :culled and any founder in spared { descends(trial, plant, founder) }
      next.verdicts[plant] == if is_spared { Verdict.waiting } else { verdict }
    }
  }

  // A founder that the breeder chose to spare isn't lost.
  claim if result is some(next) {
    every founder in spared {
      every plant in 0..carried.size {
        if descends(trial, plant, founder) { next.verdicts[plant] != :culled }
      }
    }
  }

  requeued = trial.plants_from(spared)
  judged = earlier_verdicts(trial, earlier)
  verdicts = trial.plants().map(plant => {
    if judged[plant] == :culled and requeued.has(plant) { Verdict.waiting } else { judged[plant] }
  })

  Selection.resumed(with_earlier_retastes(trial, earlier.trial), places, verdicts)
}

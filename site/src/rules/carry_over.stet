// Sheets get loaded again as the harvest goes on. These match the seedlings of the earlier trial to
// those of the new one by name, so that the breeder's work isn't lost.
import ../sheets/marks { unmarked }
import ../sheets/sheet { name_key }
import ./pedigree { Pedigree }
import ./selection { Selection, Verdict, has_survivor }
import ./trial { Trial }

// Where each name is among the earlier ones. Names match as they do within the sheets.
fn namesakes(names: [Text], earlier: [Text]) -> List<Size?> {
  keys = names.map(name => name_key(name))
  earlier_keys = earlier.map(name => name_key(name))

  // A saved trial may have a name with a download's apostrophe still on it, which the same sheet
  // now gives without.
  unmarked_keys = earlier.map(name => name_key(unmarked(name)))
  keys.map(key => {
    if earlier_keys.find(key) is some(position) { return some(position) }
    position = try unmarked_keys.find(key)
    if keys.has(earlier_keys[position]) { none } else { some(position) }
  })
}

// Where each seedling was in the earlier trial.
fn earlier_plants(trial: Trial, earlier: Trial) -> List<Size?> {
  namesakes(trial.seedlings.map(it => it.name), earlier.seedlings.map(it => it.name))
}

// Where each ancestor was in the earlier pedigree.
fn earlier_ancestors(pedigree: Pedigree, earlier: Pedigree) -> List<Size?> {
  namesakes(pedigree.ancestors.map(it => it.name), earlier.ancestors.map(it => it.name))
}

pub fn with_earlier_retastes(take trial: Trial, earlier: Trial) -> Trial {
  for plant, namesake in earlier_plants(trial, earlier) {
    trial.seedlings[plant].retastes = earlier.seedlings[namesake else continue].retastes
  }

  trial
}

pub fn earlier_verdicts(trial: Trial, earlier: Selection) -> List<Verdict> {
  earlier_plants(trial, earlier.trial).map(namesake => {
    if namesake is some(plant) { earlier.verdicts[plant] } else { Verdict.waiting }
  })
}

// The earlier trial's plants that the new one lacks.
pub fn dropped_plants(trial: Trial, earlier: Trial) -> List<Size> {
  found = earlier_plants(trial, earlier)
  earlier.plants().filter(plant => not found.has(some(plant)))
}

// The earlier founders that lose a surviving descendant with the dropped plants, and are left with
// none in the new trial.
pub fn dropped_founders(trial: Trial, earlier: Selection) -> List<Size> {
  dropped = dropped_plants(trial, earlier.trial)
  verdicts = earlier_verdicts(trial, earlier)
  var living = List<Size>()
  for ancestor, namesake in earlier_ancestors(trial.pedigree, earlier.trial.pedigree) {
    if namesake is some(founder) and has_survivor(trial, verdicts, ancestor) {
      living.push(founder)
    }
  }

  earlier.trial.pedigree.founders().filter(founder => {
    not living.has(founder) and not earlier.survivors_among(dropped, [founder]).is_empty()
  })
}

// The verdicts `next`, without the culls that would end a founder's line.
pub fn sparing_founders(selection: Selection, next: [Verdict]) -> List<Verdict> {
  var spared: List<Verdict> = copy next
  for plant in selection.last_of_their_lines(next) { spared[plant] = selection.verdicts[plant] }
  spared
}

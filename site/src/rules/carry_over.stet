// Sheets get loaded again as the harvest goes on. These match the seedlings of the earlier trial to
// those of the new one by name, so that the breeder's work isn't lost.
import ../sheets/marks { marked }
import ./selection { Selection, Verdict }
import ./trial { Trial }

// A saved trial may have a name with a download's apostrophe still on it, which the same sheet now
// gives without.
fn find_namesake(name: Str, trial: Trial, earlier: Trial) -> Size? {
  if earlier.plant_named(name) is some(plant) { return plant }
  saved_name = marked(name)
  if trial.plant_named(saved_name) is none { earlier.plant_named(saved_name) } else { none }
}

pub fn with_earlier_retastes(take trial: Trial, earlier: Trial) -> Trial {
  for plant in trial.plants() {
    namesake = find_namesake(trial.seedlings[plant].name, trial, earlier) else continue
    trial.seedlings[plant].retastes = earlier.seedlings[namesake].retastes
  }

  trial
}

pub fn earlier_verdicts(trial: Trial, earlier: Selection) -> List<Verdict> {
  trial.seedlings.map(seedling => {
    namesake = find_namesake(seedling.name, trial, earlier.trial) else return Verdict.waiting
    earlier.verdicts[namesake]
  })
}

// The verdicts `next`, without the culls that would end a founder's line.
pub fn sparing_founders(selection: Selection, next: [Verdict]) -> List<Verdict> {
  var spared: List<Verdict> = copy next
  for plant in selection.last_of_their_lines(next) { spared[plant] = selection.verdicts[plant] }
  spared
}

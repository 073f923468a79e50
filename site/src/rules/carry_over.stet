// Sheets get loaded again as the harvest goes on. These match the seedlings of the earlier trial to
// those of the new one by name, so that the breeder's work isn't lost.
import ./selection { Selection, Verdict }
import ./trial { Trial }

pub fn with_earlier_retastes(take trial: Trial, earlier: Trial) -> Trial {
  for plant in trial.plants() {
    namesake = earlier.plant_named(trial.seedlings[plant].name) else continue
    trial.seedlings[plant].retastes = earlier.seedlings[namesake].retastes
  }

  trial
}

pub fn earlier_verdicts(trial: Trial, earlier: Selection) -> List<Verdict> {
  trial.seedlings.map(seedling => {
    namesake = earlier.trial.plant_named(seedling.name) else return Verdict.waiting
    earlier.verdicts[namesake]
  })
}

// The verdicts `next`, without the culls that would end a founder's line.
pub fn sparing_founders(selection: Selection, next: [Verdict]) -> List<Verdict> {
  var spared: List<Verdict> = copy next
  for plant in selection.last_of_their_lines(next) { spared[plant] = selection.verdicts[plant] }
  spared
}

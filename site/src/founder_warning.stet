// The warning that comes before a founding variety loses its last descendant.
import widgets/dialog
import ./rules/carry_over { dropped_plants }
import ./rules/selection { Verdict }
import ./rules/trial { Trial }
import ./season
import ./words

// Asks whether to go ahead with the verdicts `next`, which would lose these founders.
pub fn agrees_to_lose(founders: [Size], next: [Verdict]) -> Bool {
  claim if result { dialog.confirm returned true }

  await agrees_to_cull(season.trial, founders, season.selection.last_of_their_lines(next))
}

// Asks whether to carry over the culls of all that descends from these founders of the newer trial.
pub fn agrees_to_carry_culls(founders: [Size], newer: Trial) -> Bool {
  claim if result { dialog.confirm returned true }

  await agrees_to_cull(newer, founders, newer.plants_from(founders))
}

// Asks whether to carry the verdicts over to a trial that lacks these founders' last descendants.
pub fn agrees_to_drop(founders: [Size], newer: Trial) -> Bool {
  claim if result { dialog.confirm returned true }

  plants = season.selection.survivors_among(dropped_plants(newer, season.trial), founders)
  await dialog.confirm(
    question(season.trial, founders),
    detail: explanation(season.trial, founders, plants, "If you load these sheets"),
    accept: "Load anyway",
    decline: "Don't load",
    is_destructive: true,
  )
}

fn agrees_to_cull(trial: Trial, founders: [Size], last_plants: [Size]) -> Bool {
  await dialog.confirm(
    question(trial, founders),
    detail: explanation(trial, founders, last_plants, "After this cull"),
    accept: "Cull anyway",
    decline: "Don't cull",
    is_destructive: true,
  )
}

pub fn founder_names(trial: Trial, founders: [Size]) -> Text {
  words.listed(founders.map(founder => trial.pedigree.name(founder)))
}

fn question(trial: Trial, founders: [Size]) -> Text {
  "Lose {founder_names(trial, founders)} from the stock?"
}

fn explanation(trial: Trial, founders: [Size], last_plants: [Size], occasion: Str) -> Text {
  descendants = last_plants.map(plant => trial.seedlings[plant].name)
  subject = match descendants {
    [only] => "{only} is the last surviving descendant"
    else => "{words.listed(descendants, most: 6)} are the last surviving descendants"
  }

  names = founder_names(trial, founders)
  variety = if founders.size == 1 { "this founding variety" } else { "these founding varieties" }
  "{subject} of {names}. {occasion}, no seedling will carry anything of {variety}."
}

// The warning that comes before a founding variety loses its last descendant.
import widgets/dialog
import ./rules/carry_over { dropped_plants }
import ./rules/selection { Verdict }
import ./rules/trial { Trial }
import ./season
import ./words

// Asks whether to go ahead with the verdicts `next`, which would lose these founders.
pub fn agrees_to_lose(founders: [Size], next: [Verdict]) -> Bool {
  claim if result { dialog.confirm returned true }

  await dialog.confirm(
    question(founders),
    detail: explanation(founders, season.selection.last_of_their_lines(next), "After this cull"),
    accept: "Cull anyway",
    decline: "Don't cull",
    is_destructive: true,
  )
}

// Asks whether to carry the verdicts over to a trial that lacks these founders' last descendants.
pub fn agrees_to_drop(founders: [Size], newer: Trial) -> Bool {
  claim if result { dialog.confirm returned true }

  plants = season.selection.survivors_among(dropped_plants(newer, season.trial), founders)
  await dialog.confirm(
    question(founders),
    detail: explanation(founders, plants, "If you load these sheets"),
    accept: "Load anyway",
    decline: "Don't load",
    is_destructive: true,
  )
}

fn question(founders: [Size]) -> Text { "Lose {season.founder_names(founders)} from the stock?" }

fn explanation(founders: [Size], last_plants: [Size], occasion: Str) -> Text {
  descendants = last_plants.map(plant => season.name(plant))
  subject = match descendants {
    [only] => "{only} is the last surviving descendant"
    else => "{words.listed(descendants, most: 6)} are the last surviving descendants"
  }

  names = season.founder_names(founders)
  variety = if founders.size == 1 { "this founding variety" } else { "these founding varieties" }
  "{subject} of {names}. {occasion}, no seedling will carry anything of {variety}."
}

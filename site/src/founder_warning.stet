// The warning that comes before a founding variety loses its last descendant.
import widgets/dialog
import ./rules/selection { Verdict }
import ./season
import ./words

// Asks whether to go ahead with the verdicts `next`, which would lose these founders.
pub fn agrees_to_lose(founders: [Size], next: [Verdict]) -> Bool {
  claim if result { dialog.confirm returned true }

  names = season.founder_names(founders)
  descendants = season.selection.last_of_their_lines(next).map(plant => season.name(plant))
  subject = match descendants {
    [only] => "{only} is the last surviving descendant"
    else => "{words.listed(descendants, most: 6)} are the last surviving descendants"
  }

  variety = if founders.size == 1 { "this founding variety" } else { "these founding varieties" }
  await dialog.confirm(
    "Lose {names} from the stock?",
    detail: "{subject} of {names}. After this cull, no seedling will carry anything of {variety}.",
    accept: "Cull anyway",
    decline: "Don't cull",
    is_destructive: true,
  )
}

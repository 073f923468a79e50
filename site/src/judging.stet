// The card that's up, and the breeder's verdicts on it.
import widgets/dialog
import widgets/toasts
import ./rules/queue { next_retaste }
import ./rules/selection { Verdict }
import ./season
import ./words

// A card that was opened out of turn. It goes by name, since another tab may load another trial.
var opened: Text? = none

pub live current =
  season.trial.seedlings.find_where(seedling => @opened == seedling.name) else season.queue.first()

pub var last_change = ""

pub fn open_card(plant: Size) { @opened = season.name(plant) }

pub fn resume_queue() { @opened = none }

pub action keep() {
  skip if running

  plant = copy (@current else return)
  await judge([plant], :kept, "Kept {season.name(plant)}.")
}

pub action cull() {
  skip if running

  plant = copy (@current else return)
  await judge([plant], :culled, "Culled {season.name(plant)}.")
}

pub action retaste() {
  skip if running

  plant = copy (@current else return)
  verdict = next_retaste(season.selection.verdicts)
  await judge([plant], verdict, "{season.name(plant)} will come back for a retaste.")
}

pub action put_back() {
  skip if running

  plant = copy (@current else return)
  await judge([plant], :waiting, "Put {season.name(plant)} back in the queue.")
}

fn judge(plants: [Size], verdict: Verdict, description: Str) {
  if not await propose(season.selection.verdicts_with(plants, verdict)) { return }
  @last_change = description
  resume_queue()
}

// Every change to the verdicts comes through here. Returns whether it was made.
fn propose(next: [Verdict]) -> Bool {
  seen = copy season.selection
  lost = seen.founders_lost_by(next)
  if not lost.is_empty() and not await agrees_to_lose(lost, last_of_their_lines(lost, next)) {
    return false
  }

  match season.adopt(seen, next, lost) {
    some(:adopted) => return true
    some(:no_place) =>
      toasts.show("Every place is taken. Release a kept plant first.", kind: :warning)
    some(:needs_warning) => panic("the warning named every founder that would be lost")
    none => toasts.show("Another tab changed the selection, so nothing was done.", kind: :warning)
  }

  false
}

// The names of these founders' descendants that `next` would cull.
fn last_of_their_lines(founders: [Size], next: [Verdict]) -> List<Text> {
  lines = founders.map(founder => season.trial.descendants_of(founder))
  season.trial.plants()
    .filter(
      plant => next[plant] != season.selection.verdicts[plant] and lines.any(line => line[plant])
    )
    .map(plant => season.name(plant))
}

fn agrees_to_lose(founders: [Size], descendants: [Text]) -> Bool {
  claim if result { dialog.confirm returned true }

  names = season.founder_names(founders)
  subject = match descendants {
    [only] => "{only} is the last surviving descendant"
    else => "{words.listed(descendants, most: 6)} are the last surviving descendants"
  }

  variety = if founders.size == 1 { "this founding variety" } else { "these founding varieties" }
  await dialog.confirm(
    "Lose {names} for good?",
    detail: "{subject} of {names}. After this cull, no seedling will carry anything of {variety}.",
    accept: "Cull anyway",
    decline: "Don't cull",
    is_destructive: true,
  )
}

// The card that's up, and the breeder's verdicts on it.
import extra/undo { History }
import widgets/dialog
import ./founder_warning { agrees_to_lose }
import ./guards { Ending, Guard }
import ./notices
import ./rules/measures { Quality }
import ./rules/queue { next_retaste }
import ./rules/selection { Selection, Verdict }
import ./rules/weak { with_weak_culled }
import ./season

// A card that was opened out of turn. It goes by name, since another tab may load another trial.
var opened: Text? = none

pub live current = season.trial.plant_named(@opened else "") else season.queue.first()
pub var last_change = ""
pub var history = History<List<Verdict>>.new()

// Undo mustn't erase another tab's work, or bring one trial's verdicts into another.
task forget_history {
  restart on season.replacements

  @history.clear()
  @last_change = ""
}

pub fn open_card(plant: Size) { @opened = season.name(plant) }

pub fn resume_queue() { @opened = none }

pub action keep() {
  skip if running

  plant = copy (@current else return)
  await judge([plant], :kept, "Kept {season.name(plant)}.")
}

pub action cull() {
  skip if running

  plant = copy (@current else return)
  await judge([plant], :culled, "Culled {season.name(plant)}.")
}

pub action retaste() {
  skip if running

  plant = copy (@current else return)
  verdict = next_retaste(season.selection.verdicts)
  await judge([plant], verdict, "{season.name(plant)} will come back for a retaste.")
}

pub action put_back() {
  skip if running

  plant = copy (@current else return)
  await judge([plant], :waiting, "Put {season.name(plant)} back in the queue.")
}

pub action cull_the_rest() {
  skip if running

  rest = season.queue.size.with_noun("seedling", "seedlings")
  plants = copy season.queue
  if await confirm_for_many("Cull the remaining {rest}?", "Cull them") == :done {
    await judge(plants, :culled, "Culled {rest}.")
  }
}

pub action start_over() {
  skip if running

  detail = "Every seedling goes back in the queue."
  if await confirm_for_many("Clear all verdicts?", "Clear them", detail: detail) == :done {
    await judge(season.trial.plants(), :waiting, "Cleared all verdicts.")
  }
}

// Asks about a verdict on seedlings that the question doesn't name. So a yes counts only if nothing
// at all has changed meanwhile.
fn confirm_for_many(question: Str, accept: Str, detail: Str = "") -> Ending {
  guard = Guard.everything(season.replacements)
  is_agreed = await dialog.confirm(question, detail: detail, accept: accept, is_destructive: true)
  if is_agreed { season.check([guard]) } else { :refused }
}

// Culls the seedlings that fall short in `seen`, which is the selection that the dialog last drew.
pub fn cull_the_weak(seen: Selection, quality: Quality, least: Int) -> Ending {
  if season.check([season.selection_guard(seen)]) == :overtaken { return :overtaken }
  next = with_weak_culled(seen, quality, least)
  await take_step(next, "Culled {seen.changed_by(next).size.with_noun("seedling", "seedlings")}.")
}

// Undo and redo are proposed like any other change, since they too can cull a last descendant or
// overfill the places.
pub action undo() {
  skip if running

  var steps = copy @history, verdicts = copy season.selection.verdicts
  if steps.undo(edit verdicts) { await travel(steps, verdicts, "Undone.") }
}

pub action redo() {
  skip if running

  var steps = copy @history, verdicts = copy season.selection.verdicts
  if steps.redo(edit verdicts) { await travel(steps, verdicts, "Redone.") }
}

fn travel(steps: History<List<Verdict>>, next: [Verdict], description: Str) {
  changed = season.selection.changed_by(next)
  if await propose(next) != :done { return }
  @history = steps
  @last_change = description
  if changed is [plant] { open_card(plant) } else { resume_queue() }
}

fn judge(plants: [Size], verdict: Verdict, description: Str) {
  _ = await take_step(season.selection.verdicts_with(plants, verdict), description)
}

// Changes the verdicts in a way that one undo takes back.
fn take_step(next: [Verdict], description: Str) -> Ending {
  earlier = copy season.selection.verdicts
  if next == earlier { return :refused }
  ending = await propose(next)
  if ending == :done {
    @history.record(earlier)
    @last_change = description
    resume_queue()
  }

  ending
}

// Every change to the open trial's verdicts comes through here.
fn propose(next: [Verdict]) -> Ending {
  seen = copy season.selection
  lost = seen.founders_lost_by(next)
  if not lost.is_empty() and not await agrees_to_lose(lost, next) { return :refused }

  ending = season.adopt(seen, next, lost)
  if ending == :refused {
    notices.warn("Every place is taken. Release a kept plant first.")
  }

  ending
}

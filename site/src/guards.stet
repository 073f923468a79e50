// What stops a command when another tab got there first.
//
// A guard holds a part of the season as the breeder was shown it, and breaks if that part is now
// different. The command then changes nothing, gives the guard's notice and answers `:overtaken`.
// Give a new command a guard for each part that it overwrites, or that the breeder decided by.
//
// `season.change` compares with the storage as it saves, so it also finds a change that this tab
// slept through. `season.check` compares with what this tab has heard, and stops a command before
// it asks a further question. It's never enough for a command that saves.
//
//   Command                              Checked first   As it's saved
//   A verdict, undo or redo                              selection
//   Cull the weak                        selection       selection
//   Cull the rest, Clear all verdicts    everything      selection
//   Adding or removing a reading                         selection
//   Saving Settings                                      selection, settings
//   Loading or carrying over             places          selection, choices
//   A pin, a strike, the limit, a cap                    plan
//   Downloading the plan                 plan
//   Ordering the queue                                   none
//
// page_tests/guarded_commands.tests tries the commands against each change.
import ./rules/choices { Choices }
import ./rules/selection { Places, Selection }
import ./season { Season, Settings }

// How a guarded command ended. It's `refused` if the breeder or a rule said no.
pub type Ending = done | refused | overtaken

pub type Guard =
  // The trial with its readings, places and verdicts, and whether it's the sample.
  | selection(Selection, is_sample: Bool)
  | places(Places)
  // The places and the weights.
  | settings(Settings)
  // The pins and the strikes.
  | choices(Choices)
  // All that the plan of crosses is made from.
  | plan(Season)
  // Any change at all that this tab has heard of, even to the queue's order.
  | everything(replacements: Int)

fn Guard.is_broken(self, now: Season, replacements: Int) -> Bool {
  // Settings is stopped just when its fields showed other values than those that it would replace.
  claim if self is :settings(shown) {
    result == (now.selection.places != shown.places or now.weights != shown.weights)
  }

  match self {
    :selection(seen, was_sample) => now.selection != seen or now.is_sample != was_sample
    :places(seen) => now.selection.places != seen
    :settings(seen) => now.settings() != seen
    :choices(seen) => now.choices != seen
    :plan(seen) => now.selection != seen.selection
      or now.weights != seen.weights
      or now.cross_rules != seen.cross_rules
      or now.choices != seen.choices
    :everything(seen) => replacements != seen
  }
}

fn Guard.notice(self) -> Text {
  subject = if self is :choices(_) | :plan(_) { "plan" } else { "selection" }
  "Another tab changed the {subject}, so nothing was done."
}

// The notice of the first guard that's broken, if any is.
pub fn objection(guards: [Guard], now: Season, replacements: Int) -> Text? {
  claim (result is none) == every guard in guards { not guard.is_broken(now, replacements) }

  guards.first_where(guard => guard.is_broken(now, replacements))?.notice()
}

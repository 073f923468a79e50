// What the page keeps in the browser, and the figures that follow from it.
import json { Json }
import storage
import ./guards { Ending, Guard, objection }
import ./notices
import ./rules/ancestry { Ancestry, Mix }
import ./rules/carry_over { carried_choices, carried_over }
import ./rules/choices { Choices, Pair }
import ./rules/crosses { CrossRules }
import ./rules/kinship { Kinship, KinshipTable }
import ./rules/scores { Weights, score_all }
import ./rules/queue { QueueOrder, line_up }
import ./rules/selection { Places, Selection, Verdict }
import ./rules/trial { Trial }
import ./sheets/sample
import ./rules/measures { Reading }

pub data Season is Json {
  selection: Selection,
  is_sample: Bool = false,
  weights: Weights = Weights {},
  order: QueueOrder = :by_score,
  cross_rules: CrossRules = CrossRules {},
  choices: Choices = Choices(),
} where choices.are_within(selection.trial.seedlings.size)

pub data Settings { places: Places, weights: Weights }

pub fn Season.settings(self) -> Settings {
  Settings { places: @selection.places, weights: @weights }
}

// How many times the season has been replaced, by another tab or by loading a trial.
pub var replacements = 0

live saved = storage.slot(
  "season",
  Season { selection: sample.under_way, is_sample: true },
  area: :unsent,
  on.outside_change: @replacements += 1,
)

pub live selection = @saved.value.selection
pub live is_sample = @saved.value.is_sample
pub live is_unreadable = @saved.is_unreadable
pub live weights = @saved.value.weights
pub live settings = @saved.value.settings()
pub live order = @saved.value.order
pub live cross_rules = @saved.value.cross_rules
pub live choices = @saved.value.choices

pub live trial = @selection.trial
pub live pedigree = @trial.pedigree
pub live kinships = KinshipTable(@pedigree)
pub live ancestry = Ancestry(@pedigree)
pub live scores = score_all(@trial, @weights)
pub live queue = line_up(@selection, @order, @scores)
pub live kept = @selection.kept()

pub fn name(plant: Size) -> Text { @trial.seedlings[plant].name }

pub fn cross_name(pair: Pair) -> Text { "{name(pair.mother)} × {name(pair.father)}" }

pub fn mix_of(plants: [Size]) -> Mix { @ancestry.mix_of(@trial.parents_of(plants)) }

pub fn kinship(a: Size, b: Size) -> Kinship {
  @kinships.between(@trial.seedlings[a].parents, @trial.seedlings[b].parents)
}

pub fn may_cross(a: Size, b: Size, rules: CrossRules) -> Bool {
  rules.allow(@kinships, @trial.seedlings[a].parents, @trial.seedlings[b].parents)
}

pub fn average_kinship(plants: [Size]) -> Kinship? {
  @kinships.average_within(@trial.parents_of(plants))
}

pub fn selection_guard(take seen: Selection) -> Guard { :selection(seen, @is_sample) }

fn plan_guard() -> Guard { :plan(@saved.value) }

// Compares the guards with what this tab has heard.
pub fn check(guards: [Guard]) -> Ending {
  if objection(guards, @saved.value, @replacements) is some(notice) { return give_way(notice) }
  :done
}

type Attempt = made(Ending) | stopped(notice: Text)

// Makes a change to the newest saved season, unless one of the guards is broken there.
fn change(guards: [Guard], make_change: pure fn(edit Season) -> Ending) -> Ending {
  heard = @replacements
  attempt = @saved.change(it => {
    if objection(guards, it, heard) is some(notice) { return Attempt.stopped(notice) }
    Attempt.made(make_change(edit it))
  })

  match attempt {
    :made(ending) => ending
    :stopped(notice) => give_way(notice)
  }
}

fn give_way(notice: Str) -> Ending {
  notices.warn(notice)
  :overtaken
}

// It's refused if there's no place for a plant that `next` keeps.
pub fn adopt(take seen: Selection, next: [Verdict], warned_of: [Size]) -> Ending {
  change([selection_guard(seen)], it => match it.selection.adopt(next, warned_of) {
    :adopted => :done
    :no_place => :refused
    :needs_warning => panic("the warning named every founder that would be lost")
  })
}

// `shown` has the settings that the breeder started from. It's refused if more plants are kept than
// there would be places.
pub fn configure(shown: Settings, chosen: Settings) -> Ending {
  change([selection_guard(@selection), :settings(shown)], it => it.configure(shown, chosen))
}

fn Season.configure(edit self, shown: Settings, chosen: Settings) -> Ending {
  // Places and weights that weren't shown are never overwritten.
  proved require @settings() == shown
  claim result != :overtaken
  claim @settings() == if result == :done { chosen } else { shown }

  if not @selection.set_places(chosen.places) { return :refused }
  @weights = chosen.weights
  :done
}

pub fn set_order(chosen: QueueOrder) { @saved.change(it => it.order = chosen) }

pub fn add_retaste(plant: Size, reading: Reading) -> Ending {
  change([selection_guard(@selection)], it => {
    it.selection.add_retaste(plant, reading)
    :done
  })
}

pub fn remove_retaste(plant: Size, reading: Reading) -> ignorable Ending {
  change([selection_guard(@selection)], it => {
    it.selection.remove_retaste(plant, reading)
    :done
  })
}

// A download changes nothing, so this reads the storage to find a change that the tab slept
// through.
pub fn check_plan() -> Ending {
  guard = plan_guard()
  @saved.read_again()
  check([guard])
}

fn change_plan(make_change: pure fn(edit Season)) -> Ending {
  change([plan_guard()], it => {
    make_change(edit it)
    :done
  })
}

pub fn set_cross_rules(rules: CrossRules) -> ignorable Ending {
  change_plan(it => it.cross_rules = rules)
}

pub fn pin(pair: Pair) -> Ending { change_plan(it => it.choices.pin(pair)) }

pub fn unpin(pair: Pair) -> ignorable Ending { change_plan(it => it.choices.unpin(pair)) }

pub fn swap(pair: Pair) -> ignorable Ending { change_plan(it => it.choices.swap(pair)) }

pub fn strike(pair: Pair) -> ignorable Ending { change_plan(it => it.choices.strike(pair)) }

pub fn restore(pair: Pair) -> ignorable Ending { change_plan(it => it.choices.restore(pair)) }

// Erases the open trial.
pub fn begin(seen: Selection, chosen: Choices, fresh: Trial, places: Places) -> Ending {
  replace_selection(seen, chosen, Selection(fresh, places), Choices())
}

// Swaps in newer sheets of the trial, with the breeder's work on them.
pub fn renew(
  seen: Selection,
  chosen: Choices,
  newer: Trial,
  places: Places,
  spared: [Size],
) -> Ending {
  next = carried_over(newer, seen, places, spared)
    else panic("the dialog asks for a place for each kept plant")
  replace_selection(seen, chosen, next, carried_choices(newer, seen.trial, chosen))
}

// `chosen` has the pins and strikes that the breeder was shown, and told about. The weights and the
// rules for crosses stay as they were.
fn replace_selection(
  seen: Selection,
  chosen: Choices,
  next: Selection,
  next_choices: Choices,
) -> Ending {
  ending = change([selection_guard(seen), :choices(chosen)], it => {
    it = Season { ..it, selection: next, choices: next_choices, is_sample: false }
    :done
  })

  if ending == :done { @replacements += 1 }
  ending
}

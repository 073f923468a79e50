// What the page keeps in the browser, and the figures that follow from it.
import json { Json }
import storage
import ./notices
import ./rules/ancestry { Ancestry, Mix }
import ./rules/carry_over { carried_choices, carried_over }
import ./rules/choices { Choices, Pair }
import ./rules/crosses { CrossRules }
import ./rules/kinship { Kinship, KinshipTable }
import ./rules/scores { Weights, score_all }
import ./rules/queue { QueueOrder, line_up }
import ./rules/selection { Outcome, Places, Selection, Verdict }
import ./rules/trial { Trial }
import ./sheets/sample
import ./rules/measures { Reading }

pub data Season is Json {
  selection: Selection,
  is_sample: Bool = false,
  weights: Weights = Weights {},
  order: QueueOrder = :by_score,
  cross_rules: CrossRules = CrossRules {},
  choices: Choices = Choices(),
} where choices.are_within(selection.trial.seedlings.size)

pub data Settings { places: Places, weights: Weights }

fn Season.settings(self) -> Settings { Settings { places: @selection.places, weights: @weights } }

// How many times the season has been replaced, by another tab or by loading a trial.
pub var replacements = 0

live saved = storage.slot(
  "season",
  Season { selection: sample.under_way, is_sample: true },
  area: :unsent,
  on.outside_change: @replacements += 1,
)

pub live selection = @saved.value.selection
pub live is_sample = @saved.value.is_sample
pub live is_unreadable = @saved.is_unreadable
pub live weights = @saved.value.weights
pub live settings = @saved.value.settings()
pub live order = @saved.value.order
pub live cross_rules = @saved.value.cross_rules
pub live choices = @saved.value.choices

pub live trial = @selection.trial
pub live pedigree = @trial.pedigree
pub live kinships = KinshipTable(@pedigree)
pub live ancestry = Ancestry(@pedigree)
pub live scores = score_all(@trial, @weights)
pub live queue = line_up(@selection, @order, @scores)
pub live kept = @selection.kept()

pub fn name(plant: Size) -> Text { @trial.seedlings[plant].name }

pub fn cross_name(pair: Pair) -> Text { "{name(pair.mother)} × {name(pair.father)}" }

pub fn mix_of(plants: [Size]) -> Mix { @ancestry.mix_of(@trial.parents_of(plants)) }

pub fn kinship(a: Size, b: Size) -> Kinship {
  @kinships.between(@trial.seedlings[a].parents, @trial.seedlings[b].parents)
}

pub fn may_cross(a: Size, b: Size, rules: CrossRules) -> Bool {
  rules.allow(@kinships, @trial.seedlings[a].parents, @trial.seedlings[b].parents)
}

pub fn average_kinship(plants: [Size]) -> Kinship? {
  @kinships.average_within(@trial.parents_of(plants))
}

// Every change to the selection comes through here. `seen` is the one that the breeder was shown.
// If another tab has changed it since, this says so, changes nothing and returns none.
fn change_seen<R: Owned>(seen: Selection, make_change: pure fn(edit Season) -> R) -> R? {
  was_sample = @is_sample
  outcome = @saved.change(it => {
    if it.selection == seen and it.is_sample == was_sample {
      some(make_change(edit it))
    } else {
      none
    }
  })

  if outcome is none { report_other_tab() }
  outcome
}

pub fn report_other_tab() {
  notices.warn("Another tab changed the selection, so nothing was done.")
}

pub fn adopt(seen: Selection, next: [Verdict], warned_of: [Size]) -> Outcome? {
  change_seen(seen, it => it.selection.adopt(next, warned_of))
}

// It's `overtaken` if another tab got there first.
pub type Configured = saved | too_few_places | overtaken

// `shown` has the settings that the breeder started from.
fn Season.configure(edit self, shown: Settings, chosen: Settings) -> Configured {
  // Places and weights that weren't shown are never overwritten.
  claim (result == :overtaken) == ((old self).settings() != shown)
  claim @settings() == if result == :saved { chosen } else { (old self).settings() }

  if @settings() != shown { return :overtaken }
  if not @selection.set_places(chosen.places) { return :too_few_places }
  @weights = chosen.weights
  :saved
}

// If another tab has changed the settings or the selection, this says so and changes nothing.
pub fn configure(shown: Settings, chosen: Settings) -> Configured {
  outcome = change_seen(copy @selection, it => it.configure(shown, chosen)) else return :overtaken
  if outcome == :overtaken { report_other_tab() }
  outcome
}

pub fn set_order(chosen: QueueOrder) { @saved.change(it => it.order = chosen) }

// Returns whether the reading was saved.
pub fn add_retaste(plant: Size, reading: Reading) -> Bool {
  change_seen(copy @selection, it => it.selection.add_retaste(plant, reading)) is not none
}

pub fn remove_retaste(plant: Size, reading: Reading) {
  _ = change_seen(copy @selection, it => it.selection.remove_retaste(plant, reading))
}

fn Season.has_plan_of(self, other: Season) -> Bool {
  @selection == other.selection
    and @weights == other.weights
    and @cross_rules == other.cross_rules
    and @choices == other.choices
}

// If another tab has changed what the plan is made from, this says so, changes nothing and returns
// false.
fn change_plan(make_change: pure fn(edit Season)) -> ignorable Bool {
  seen = copy @saved.value
  is_as_seen = @saved.change(it => {
    if not it.has_plan_of(seen) { return false }
    make_change(edit it)
    true
  })

  if not is_as_seen { report_other_plan() }
  is_as_seen
}

// Whether the plan that this tab has shown is still the saved one. If it isn't, this says so.
pub fn confirm_plan() -> Bool {
  seen = copy @saved.value
  @saved.read_again()
  is_as_seen = @saved.value.has_plan_of(seen)
  if not is_as_seen { report_other_plan() }
  is_as_seen
}

fn report_other_plan() {
  notices.warn("Another tab changed the plan, so nothing was done.")
}

pub fn set_cross_rules(rules: CrossRules) { change_plan(it => it.cross_rules = rules) }

// Returns whether the pin was saved.
pub fn pin(pair: Pair) -> Bool { change_plan(it => it.choices.pin(pair)) }

pub fn unpin(pair: Pair) { change_plan(it => it.choices.unpin(pair)) }

pub fn swap(pair: Pair) { change_plan(it => it.choices.swap(pair)) }

pub fn strike(pair: Pair) { change_plan(it => it.choices.strike(pair)) }

pub fn restore(pair: Pair) { change_plan(it => it.choices.restore(pair)) }

// Erases the open trial, and returns whether it did.
pub fn begin(seen: Selection, chosen: Choices, fresh: Trial, places: Places) -> Bool {
  replace_selection(seen, chosen, Selection(fresh, places), Choices())
}

// Swaps in newer sheets of the trial, with the breeder's work on them. Returns whether it did.
pub fn renew(
  seen: Selection,
  chosen: Choices,
  newer: Trial,
  places: Places,
  spared: [Size],
) -> Bool {
  next = carried_over(newer, seen, places, spared)
    else panic("the dialog asks for a place for each kept plant")
  replace_selection(seen, chosen, next, carried_choices(newer, seen.trial, chosen))
}

// `chosen` has the pins and strikes that the breeder was shown, and told about. The weights and the
// rules for crosses stay as they were.
fn replace_selection(
  seen: Selection,
  chosen: Choices,
  next: Selection,
  next_choices: Choices,
) -> Bool {
  is_as_seen = change_seen(seen, it => {
    if it.choices != chosen { return false }
    it = Season { ..it, selection: next, choices: next_choices, is_sample: false }
    true
  }) else return false

  if is_as_seen { @replacements += 1 } else { report_other_plan() }
  is_as_seen
}

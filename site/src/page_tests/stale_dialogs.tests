// A tab never overwrites places or weights that it hasn't shown.
import test_tabs { BrowserTab, css, open_tab }
import ../season { Season }
import ./helpers/load_form { choose_sheets }
import ./helpers/page { enter, on_card, places_filled }
import ./helpers/saves { saved_season, saved_text, selection_notice, store_season, store_text }
import ./helpers/trials { open_three, three_sheet }

with test_tabs

const fields = ["Available places", "Weight of sweetness", "Weight of firmness", "Weight of yield"]

fn shown_settings(tab: BrowserTab) -> Text { fields.map(field => tab.value(field)).join(" ") }

fn save_settings(tab: BrowserTab, places: Str, sweetness: Str) {
  tab.click("Settings")
  tab.type("Available places", places)
  tab.type("Weight of sweetness", sweetness)
  tab.click("Save")
}

test "Settings doesn't undo what another tab saved while it was open, and can be tried again" {
  set_time_limit(120s)
  (tab, other) = (open_three(), open_tab("/"))
  tab.click("Settings")
  save_settings(other, "6", "5")
  tab.click("Save")
  expect places_filled(other) == "0 of 6 places filled"
  expect tab.is_visible(selection_notice) and shown_settings(tab) == "6 5 1 1"
  tab.type("Weight of yield", "2")
  tab.click("Save")
  for either in [tab, other] {
    either.click("Settings")
    expect shown_settings(either) == "6 5 1 2"
  }
}

test "a tab that missed a change of the weights alone doesn't undo it by saving the places" {
  set_time_limit(120s)
  tab = open_three()
  before = saved_text(tab)
  save_settings(tab, "3", "5")
  theirs = saved_text(tab)
  store_text(tab, before)
  store_text(tab, theirs, is_heard: false)
  save_settings(tab, "8", "1")
  expect saved_text(tab) == theirs
  expect tab.is_visible(selection_notice) and shown_settings(tab) == "3 5 1 1"
}

test "carrying over doesn't undo the places that another tab saved while the dialog was open" {
  set_time_limit(120s)
  (tab, other) = (open_three(), open_tab("/"))
  on_card(tab, "A1", "Keep")
  choose_sheets(tab, [three_sheet], carries_over: true)
  save_settings(other, "6", "1")
  tab.click("Start judging")
  expect places_filled(other) == "1 of 6 places filled"
  expect tab.is_visible(selection_notice) and tab.value("Available places") == "6"
  tab.click("Start judging")
  expect not tab.is_visible("Load a trial") and places_filled(tab) == "1 of 6 places filled"
}

type Form = settings | load | carry_over
type Change = places | sweetness | firmness | yield | order
type Timing = heard_before | heard_meanwhile | missed_before | missed_meanwhile

fn changed(take state: Season, change: Change) -> Season {
  match change {
    :places => expect state.selection.set_places(6)
    :sweetness => state.weights.sweetness = 5
    :firmness => state.weights.firmness = 0
    :yield => state.weights.yield = 2
    :order => state.order = :by_bench
  }

  state
}

fn open_form(tab: BrowserTab, form: Form) {
  if form == :settings { return tab.click("Settings") }
  choose_sheets(tab, [three_sheet], carries_over: form == :carry_over)
}

// The values in a form's fields, which are all that it saves of the places and the weights.
fn shown_in(tab: BrowserTab, form: Form) -> Text {
  if form == :settings { shown_settings(tab) } else { tab.value("Available places") }
}

fn values_of(state: Season, form: Form) -> Text {
  (places, weights) = (state.selection.places, state.weights)
  if form != :settings { return "{places}" }
  "{places} {weights.sweetness} {weights.firmness} {weights.yield}"
}

test "whatever another tab changes, and whenever, a dialog saves only over values that it showed" {
  set_time_limit(120s)
  (form, timing) = (each(Form.all), each(Timing.all))
  tab = open_three()
  first = saved_season(tab)
  for change in Change.all {
    store_season(tab, first)
    theirs = changed(first, change)
    is_early = timing is :heard_before | :missed_before
    is_heard = timing is :heard_before | :heard_meanwhile
    if is_early { store_season(tab, theirs, is_heard: is_heard) }
    open_form(tab, form)
    shown = shown_in(tab, form)
    tab.type("Available places", "8")
    if not is_early { store_season(tab, theirs, is_heard: is_heard) }
    tab.press_in("Available places", "enter")
    if shown != values_of(theirs, form) {
      expect saved_season(tab) == theirs and tab.is_visible(selection_notice)
      expect shown_in(tab, form) == values_of(theirs, form)
      expect tab.count(css(".chosen-files li")) == if form == :settings { 0 } else { 1 }
      tab.click("Dismiss")
      enter(tab, "Available places", "8")
    }

    var wanted = theirs
    expect wanted.selection.set_places(8)
    expect saved_season(tab) == wanted
      and tab.count(css("dialog")) == 0
      and not tab.is_visible(selection_notice)
  }
}

test "a yes to erasing doesn't cover places that another tab saved before or after the question" {
  set_time_limit(120s)
  (tab, is_early, is_heard) = (open_three(), each(true, false), each(true, false))
  on_card(tab, "A1", "Keep")
  theirs = changed(saved_season(tab), :places)
  choose_sheets(tab, [three_sheet])
  if is_early { store_season(tab, theirs, is_heard: is_heard) }
  tab.click("Start judging")
  if not is_early { store_season(tab, theirs, is_heard: is_heard) }
  if not (is_early and is_heard) { tab.click("Erase and load") }
  expect saved_season(tab) == theirs
    and tab.is_visible(selection_notice)
    and tab.value("Available places") == "6"
  for target in ["Start judging", "Erase and load"] { tab.click(target) }
  expect places_filled(tab) == "0 of 6 places filled"
}

test "saying no to erasing changes no field, and the newer places still bring the notice" {
  set_time_limit(120s)
  tab = open_three()
  on_card(tab, "A1", "Keep")
  choose_sheets(tab, [three_sheet])
  tab.click("Start judging")
  store_season(tab, changed(saved_season(tab), :places))
  tab.click("Don't load")
  expect tab.value("Available places") == "3" and not tab.is_visible(selection_notice)
  tab.click("Start judging")
  expect tab.value("Available places") == "6" and tab.is_visible(selection_notice)
}

test "a dialog that missed only a verdict keeps what was typed in it" {
  set_time_limit(120s)
  tab = open_three()
  var theirs = saved_season(tab)
  expect theirs.selection.adopt([:kept, :waiting, :waiting], []) == :adopted
  open_form(tab, each(Form.all))
  tab.type("Available places", "8")
  store_season(tab, theirs, is_heard: false)
  tab.press("enter")
  expect saved_season(tab) == theirs
    and tab.is_visible(selection_notice)
    and tab.value("Available places") == "8"
}

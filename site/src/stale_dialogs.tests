// A tab never overwrites places or weights that it hasn't shown.
import test_tabs { BrowserTab, open_tab }
import ./opening { places_filled }
import ./seven_seedlings { on_card }
import ./three_seedlings { choose_files, open_three, three_sheet, toggle_carrying_over }

with test_tabs

const refusal = "Another tab changed the selection, so nothing was done."
const fields = ["Available places", "Weight of sweetness", "Weight of firmness", "Weight of yield"]

fn shown_settings(tab: BrowserTab) -> Text { fields.map(field => tab.value(field)).join(" ") }

fn save_settings(tab: BrowserTab, places: Str, sweetness: Str) {
  tab.click("Settings")
  tab.type("Available places", places)
  tab.type("Weight of sweetness", sweetness)
  tab.click("Save")
}

test "Settings doesn't undo what another tab saved while it was open, and can be tried again" {
  set_time_limit(120s)
  (tab, other) = (open_three(), open_tab("/"))
  tab.click("Settings")
  save_settings(other, "6", "5")
  tab.click("Save")
  expect places_filled(other) == "0 of 6 places filled"
  expect tab.is_visible(refusal) and shown_settings(tab) == "6 5 1 1"
  tab.type("Weight of yield", "2")
  tab.click("Save")
  for either in [tab, other] {
    either.click("Settings")
    expect shown_settings(either) == "6 5 1 2"
  }
}

test "a tab that missed a change of the weights alone doesn't undo it by saving the places" {
  set_time_limit(120s)
  tab = open_three()
  before = tab.stored(:unsent, "season")
  save_settings(tab, "3", "5")
  theirs = tab.stored(:unsent, "season")
  tab.store(:unsent, "season", before)
  tab.store(:unsent, "season", theirs, is_heard: false)
  save_settings(tab, "8", "1")
  expect tab.stored(:unsent, "season") == theirs
  expect tab.is_visible(refusal) and shown_settings(tab) == "3 5 1 1"
}

test "carrying over doesn't undo the places that another tab saved while the dialog was open" {
  set_time_limit(120s)
  (tab, other) = (open_three(), open_tab("/"))
  on_card(tab, "A1", "Keep")
  choose_files(tab, [three_sheet])
  toggle_carrying_over(tab)
  save_settings(other, "6", "1")
  tab.click("Start judging")
  expect places_filled(other) == "1 of 6 places filled"
  expect tab.is_visible(refusal) and tab.value("Available places") == "6"
  tab.click("Start judging")
  expect not tab.is_visible("Load a trial") and places_filled(tab) == "1 of 6 places filled"
}

// A tab never changes a selection or a plan that it hasn't shown.
import json
import test_tabs { BrowserTab, open_tab }
import ../rules/selection { Selection }
import ../rules/small_trial { small_trial }
import ../season { Season }
import ./helpers/crosses_screen { add_cross, choose_cross, listed_plan }
import ./helpers/load_form { choose_sheets }
import ./helpers/page { downloaded_rows, enter, on_card, places_filled }
import ./helpers/saves { plan_notice, saved_text, selection_notice, store_text }
import ./helpers/trials { first_plan, open_six, open_small_trial, open_three }

with test_tabs

test "clearing the verdicts spares one that another tab gave meanwhile" {
  tab = open_small_trial()
  other = open_tab("/")
  for target in ["Settings", "Clear all verdicts"] { tab.click(target) }
  other.click("Keep")
  tab.click("Clear them")
  expect places_filled(other) == "1 of 3 places filled" and tab.is_visible(selection_notice)
}

// One tab has filled its one place, and the other is ready to change the queue's order.
fn open_two_tabs() -> (BrowserTab, BrowserTab) {
  tab = open_three(places: 1)
  on_card(tab, "A1", "Keep")
  (tab, open_tab("/"))
}

fn reorder(tab: BrowserTab) { tab.type("Order of the queue", "Bench by bench") }

test "another tab's change of the queue's order ends Undo" {
  (tab, other) = open_two_tabs()
  expect tab.is_enabled("Undo")
  reorder(other)
  expect tab.is_disabled("Undo")
}

test "another tab's change of the queue's order stops the cull of the rest" {
  (tab, other) = open_two_tabs()
  tab.click("Cull the rest")
  reorder(other)
  tab.click("Cull them")
  expect tab.is_visible(selection_notice) and tab.is_visible("2 left to judge")
}

test "another tab's change of the queue's order doesn't stop the cull of the weak" {
  (tab, other) = open_two_tabs()
  tab.click("Cull the weak")
  tab.type("Quality", "Yield")
  tab.type("Least lead (g)", "1")
  reorder(other)
  tab.click("Cull 1 seedling")
  expect not tab.is_visible(selection_notice) and tab.is_visible("1 left to judge")
}

const sheet = "name,mother,father,bench\nP1,Aka,Beni,1\nStd,,,1\nStd,,,2"

test "a tab that slept on the sample doesn't erase the trial that another has loaded" {
  tab = open_tab("/")
  choose_sheets(tab, [sheet])
  theirs = json.encode(Season { selection: Selection(small_trial(), 2) })
  store_text(tab, theirs, is_heard: false)
  tab.click("Start judging")
  expect saved_text(tab) == theirs
  expect tab.is_visible("This erases the open trial and its verdicts, and can't be undone.")
}

// A field is given with what to enter in it, and a button with none.
const plan_changes: List<(Text, Text?)> = [
  ("Kinship limit", "0.2"),
  ("Crosses wanted", "3"),
  ("Most per parent", "1"),
  ("Most per pair of families", "1"),
  ("Pin A1 × C1", none),
  ("Swap A2 × G1", none),
  ("Unpin A2 × G1", none),
  ("Strike out A1 × C1", none),
  ("Restore A1 × G1", none),
]

fn use(tab: BrowserTab, control: (Text, Text?)) {
  if control.1 is some(text) { enter(tab, control.0, text) } else { tab.click(control.0) }
}

test "a tab that missed a change to the plan says so, and neither changes nor downloads it" {
  set_time_limit(120s)
  tab = open_six()
  for target in ["Pin A2 × G1", "Strike out A1 × G1"] { tab.click(target) }
  before = saved_text(tab)
  use(tab, each(plan_changes))
  (theirs, their_plan) = (saved_text(tab), listed_plan(tab))
  expect theirs != before and not tab.is_visible(plan_notice)
  for control in plan_changes + [("Download CSV", none)] {
    store_text(tab, before)
    store_text(tab, theirs, is_heard: false)
    use(tab, control)
    expect saved_text(tab) == theirs and tab.downloads().is_empty()
    expect tab.is_visible(plan_notice) and listed_plan(tab) == their_plan
    tab.click("Dismiss")
  }
}

test "a tab that heard of another's change to the plan goes on from it" {
  (tab, other) = (open_six(), open_tab("/"))
  other.click("Crosses")
  enter(other, "Most per parent", "1")
  enter(tab, "Crosses wanted", "2")
  expect listed_plan(other) == ["A1 × C1", "A2 × G1"] and not tab.is_visible(plan_notice)
}

test "a plan that a full storage couldn't save isn't taken for another tab's" {
  tab = open_six()
  tab.set_storage_full(true)
  enter(tab, "Crosses wanted", "10")
  enter(tab, "Most per parent", "10")
  tab.click("Download CSV")
  expect downloaded_rows(tab)[1..].size == 10 and not tab.is_visible(plan_notice)
}

test "a cross isn't added under a limit that another tab has since lowered" {
  tab = open_six()
  theirs = saved_text(tab)
  enter(tab, "Kinship limit", "0.2")
  choose_cross(tab, "H1", "A1")
  store_text(tab, theirs, is_heard: false)
  tab.click("Pin this cross")
  expect saved_text(tab) == theirs and tab.is_visible(plan_notice)
  expect tab.is_visible("Their kinship of 0.1250 is at or over the limit.")
}

test "a limit that was typed back to what it was doesn't hide another tab's lower one" {
  set_time_limit(120s)
  (tab, other) = (open_six(), open_tab("/"))
  enter(tab, "Kinship limit", "0.2")
  add_cross(tab, "H1", "A1")
  tab.focus("Kinship limit")
  for key in ["end", "backspace", "0", "tab"] { tab.press(key) }
  other.click("Crosses")
  enter(other, "Kinship limit", "0.1")
  expect tab.value("Kinship limit") == "0.1000" and listed_plan(tab) == first_plan
}

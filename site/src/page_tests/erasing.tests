// Loading a trial without carrying over erases the open one.
import json
import test_tabs { BrowserTab, css, open_tab }
import ../rules/selection { Selection }
import ../rules/small_trial { small_trial }
import ../season { Season }
import ./helpers/load_form { choose_sheets }
import ./helpers/page { card_name, on_card, places_filled }
import ./helpers/saves { saved_text, selection_notice, store_season, store_text }
import ./helpers/trials { open_cousins, open_small_trial, trial_sheet }

with test_tabs

const question = "Erase your work on the open trial?"

fn load_by_enter(tab: BrowserTab) {
  choose_sheets(tab, [trial_sheet], standard: "Std", places: 5)
  tab.press_in("Available places", "enter")
}

test "Enter, and Enter again, erases no verdict" {
  set_time_limit(120s)
  tab = open_cousins(["A1", "C1"])
  on_card(tab, "A2", "Cull")
  load_by_enter(tab)
  expect places_filled(tab) == "2 of 5 places filled" and tab.is_visible(question)
  expect tab.has_text(css("dialog"), "2 kept, 1 culled and 0 set aside")
  tab.press("enter")
  tab.reload()
  expect places_filled(tab) == "2 of 5 places filled"
  load_by_enter(tab)
  tab.click("Erase and load")
  expect places_filled(tab) == "0 of 5 places filled" and tab.count(css("dialog")) == 0
}

test "any one piece of work brings the question, and every answer but yes changes nothing" {
  set_time_limit(120s)
  tab = open_small_trial()
  (work, counts) = each(
    ("Keep", "1 kept, 0 culled and 0 set aside."),
    ("Cull", "0 kept, 1 culled and 0 set aside."),
    ("Retaste", "0 kept, 0 culled and 1 set aside."),
    ("Add a reading", "0 kept, 0 culled and 0 set aside, and 1 retaste reading."),
  )
  tab.click(work)
  if work == "Add a reading" {
    tab.type("Yield (g)", "800")
    tab.click("Add this reading")
  }

  saved = saved_text(tab)
  choose_sheets(tab, [trial_sheet], standard: "Std", places: 5)
  for answer in ["Don't load", "escape", "enter", "escape"] {
    tab.click("Start judging")
    expect tab.is_visible(question) and tab.has_text(css("dialog"), counts)
    if answer == "Don't load" { tab.click(answer) } else { tab.press(answer) }
    expect not tab.is_visible(question) and saved_text(tab) == saved
    expect tab.count(css(".chosen-files li")) == 1
  }

  for target in ["Start judging", "Erase and load"] { tab.click(target) }
  expect card_name(tab) == "A1"
}

test "a held Enter or a double click doesn't answer the question that it brings up" {
  set_time_limit(120s)
  tab = open_small_trial(verdicts: [:kept, :waiting, :waiting, :waiting])
  choose_sheets(tab, [trial_sheet], standard: "Std", places: 5)
  if each(true, false) {
    tab.key_down("enter")
    for _ in 0..4 { tab.key_repeat("enter") }
    tab.key_up("enter")
  } else {
    tab.double_click("Start judging")
  }

  expect places_filled(tab) == "1 of 3 places filled"
}

test "the sample, and a trial with no work on it, are replaced without a question" {
  set_time_limit(120s)
  tab = if each(true, false) { open_tab("/") } else { open_small_trial() }
  load_by_enter(tab)
  expect card_name(tab) == "A1" and tab.count(css("dialog")) == 0
}

test "a yes doesn't cover a verdict that another tab gave after the question" {
  set_time_limit(120s)
  tab = open_small_trial(verdicts: [:kept, :waiting, :waiting, :waiting])
  other = open_tab("/")
  load_by_enter(tab)
  other.click("Keep")
  tab.click("Erase and load")
  expect tab.is_visible(selection_notice)
  expect places_filled(other) == "2 of 3 places filled"
}

test "a tab that slept on the sample doesn't take the breeder's own trial for it, however alike" {
  set_time_limit(120s)
  var selection = Selection(small_trial(), 3)
  expect selection.adopt([:kept, :waiting, :waiting, :waiting], []) == :adopted
  tab = open_tab("/")
  store_season(tab, Season { selection, is_sample: true })
  choose_sheets(tab, [trial_sheet], standard: "Std", places: 5)
  own = json.encode(Season { selection })
  store_text(tab, own, is_heard: false)
  tab.click("Start judging")
  expect saved_text(tab) == own
}

// Loading a trial without carrying over erases the open one.
import test_tabs { BrowserTab, css }
import ./cousins { choose, open_cousins, trial_sheet }
import ./opening { places_filled }

with test_tabs

const question = "Erase your work on the open trial?"

fn load_by_enter(tab: BrowserTab) {
  choose(tab, [trial_sheet])
  tab.press_in("Available places", "enter")
}

test "Enter, and Enter again, erases no verdict" {
  set_time_limit(120s)
  tab = open_cousins(["A1", "C1"])
  for target in ["A2: Waiting", "Cull"] { tab.click(target) }
  load_by_enter(tab)
  expect places_filled(tab) == "2 of 5 places filled" and tab.is_visible(question)
  expect tab.has_text(css("dialog"), "2 kept, 1 culled and 0 set aside")
  tab.press("enter")
  tab.reload()
  expect places_filled(tab) == "2 of 5 places filled"
  load_by_enter(tab)
  tab.click("Erase and load")
  expect places_filled(tab) == "0 of 5 places filled" and tab.count(css("dialog")) == 0
}

// Trials with many seedlings, or many kept plants.
import test_tabs { css }
import ./helpers/crosses_screen { add_cross, listed_plan }
import ./helpers/load_form { choose_sheets }
import ./helpers/page { card_name, enter, places_filled }
import ./helpers/saves { saved_season, store_season }
import ./helpers/trials { open_small_trial, open_three, three_sheet }

with test_tabs

fn large_sheet() -> Text {
  var sheet = "name,mother,father,bench,yield\n"
  for i in 30..200 {
    sheet += "Line {i},Line {i * 7 % 29},Line {i - 1 - i % 20}\n"
  }

  for bench in 0..20 { sheet += "Standard,,,{bench},500\n" }
  for i in 0..1000 {
    sheet += "P{i},Line {150 + i % 50},Line {100 + i % 40},{i / 50},{i}\n"
  }

  sheet
}

test "a thousand seedlings with a deep pedigree can be judged, crossed and carried over" {
  set_time_limit(120s)
  tab = open_small_trial(places: 40)
  choose_sheets(tab, [large_sheet()])
  tab.click("Start judging")
  for _ in 0..41 { tab.press("k") }

  // P960 and up are kept. P958 and P959 both score 65.9, and a tie keeps the sheet's order.
  expect card_name(tab) == "P958" and places_filled(tab) == "40 of 40 places filled"
  tab.click("Keep list")
  expect tab.count(css("tbody .link")) == 40
  tab.click("Crosses")
  expect tab.count(css(".crosses li")) == 12
  enter(tab, "Kinship limit", "1")
  for mother in ["P999", "P998"] { add_cross(tab, mother, "P960") }
  choose_sheets(tab, [large_sheet().replace("P999,", "Q1,").replace("P", "ｐ")], carries_over: true)
  expect tab.is_visible("Kept: P999.") and tab.is_visible("This pin will go: P999 × P960.")
  tab.click("Start judging")
  expect places_filled(tab) == "39 of 40 places filled"
  tab.click("Crosses")
  expect listed_plan(tab).filter(cross => cross.ends_with("*")) == ["ｐ998 × ｐ960*"]
}

test "the weak can be culled from a thousand seedlings" {
  set_time_limit(120s)
  tab = open_small_trial()
  choose_sheets(tab, [large_sheet()])
  for target in ["Start judging", "Cull the weak"] { tab.click(target) }
  tab.type("Quality", "Yield")
  tab.type("Least lead (g)", "400")
  expect tab.texts(css(".weaklings span")) == List.filled_by(900, i => "P{i}")
  tab.click("Cull 900 seedlings")
  expect tab.is_visible("100 left to judge")
}

test "the kinship chart can be zoomed from 31 kept plants, and has room for 100" {
  set_time_limit(120s)
  rows = List.filled_by(98, i => "N{i + 1},M{i + 1},F{i + 1},1,11,2,400")
  tab = open_three("{three_sheet}\n{rows.join("\n")}", places: 101)
  (kept, is_zoomable, has_room) =
    each((30, false, true), (31, true, true), (100, true, true), (101, false, false))
  var state = saved_season(tab)
  verdicts = state.selection.verdicts_with(state.selection.trial.plants()[..kept], :kept)
  expect state.selection.adopt(verdicts, []) == :adopted
  store_season(tab, state)
  tab.click("Crosses")
  expect tab.is_visible("Zoom in") == is_zoomable
  expect tab.count(css("svg[role=img]")) == if has_room { 1 } else { 0 }
  expect tab.is_visible("The chart has room for 100 plants.") != has_room
  expect listed_plan(tab).size == 12
}

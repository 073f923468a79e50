// Planning the crosses of the six seedlings.
import test_tabs { BrowserTab, css, role, wait }
import ./helpers/crosses_screen {
  add_cross, choose_cross, listed_holds, listed_plan, listed_strikes, reload_crosses,
}
import ./helpers/page { downloaded_rows, enter, on_card }
import ./helpers/trials { first_plan, open_seven, open_six, six_sheet }

with test_tabs

const families = "Most per pair of families"

test "the cap on a pair of families starts blank, is remembered, and can be blanked again" {
  tab = open_six()
  expect listed_plan(tab) == first_plan and tab.value(families) == ""
  enter(tab, families, "1")
  for refused in ["0", "1.5", "many"] {
    enter(tab, families, refused)
    reload_crosses(tab)
    expect listed_plan(tab) == ["A1 × C1", "A1 × G1", "C1 × G1", "C2 × H1"]
    expect tab.value(families) == "1"
  }

  enter(tab, families, "")
  expect listed_plan(tab) == first_plan
}

test "each cross shows its parents' average figures" {
  tab = open_six()
  expect tab.texts(css(".merit > span"))[..8] == [
    "Sweetness +2.3 °Bx", "Firmness +0.25 N", "Yield +126 g", "Score 58.7",
    "Sweetness +2.0 °Bx", "No figure for firmness", "Yield +110 g", "Score 57.1",
  ]
}

test "pins come first in the order of pinning, in the list, the chart and the download" {
  tab = open_six()
  for target in ["Pin A2 × G1", "Pin A1 × C1", "Swap A2 × G1"] { tab.click(target) }
  reload_crosses(tab)
  expect listed_plan(tab) == ["G1 × A2*", "A1 × C1*", "A1 × G1", "A2 × C1"]
  expect tab.texts(css("rect.pinned + .number")) == ["1", "2"]
  expect tab.texts(css("circle.suggested + .number")) == ["3", "4"]
  tab.click("Download CSV")
  expect downloaded_rows(tab)[1] == "G1,A2,0.0000,1.5,,60,51.7,Pinned"
  for target in ["Unpin G1 × A2", "Unpin A1 × C1"] { tab.click(target) }
  expect listed_plan(tab) == first_plan
}

test "pins that exceed the caps all stay, and the screen says which caps" {
  tab = open_six()
  for target in ["Pin A1 × C1", "Pin A2 × C1"] { tab.click(target) }
  enter(tab, "Crosses wanted", "2")
  expect tab.count(css(".exceeded")) == 0
  for (cap, exceeded) in [
    (families, "“Most per pair of families”"),
    ("Most per parent", "“Most per parent” and “Most per pair of families”"),
    ("Crosses wanted", "“Crosses wanted”, “Most per parent” and “Most per pair of families”"),
  ] {
    enter(tab, cap, "1")
    expect tab.texts(css(".exceeded")) == ["The pins alone exceed {exceeded}."]
    expect listed_plan(tab) == ["A1 × C1*", "A2 × C1*"]
  }
}

test "while the limit isn't an allowed one, there's no plan and every pin is on hold" {
  tab = open_six()
  tab.click("Pin A2 × G1")
  enter(tab, "Kinship limit", "1/32")
  expect listed_plan(tab) == []
    and tab.is_disabled("Download CSV")
    and tab.is_disabled("Add a cross")
  expect listed_holds(tab) == ["A2 × G1: The limit needs correcting."]
  enter(tab, "Kinship limit", "0.1")
  expect listed_plan(tab)[0] == "A2 × G1*" and listed_holds(tab) == []
}

const two_pins_plan: List<Text> = ["H1 × C2*", "C1 × A1*", "A1 × G1", "A2 × C1"]

fn open_with_two_pins() -> BrowserTab {
  tab = open_six()
  add_cross(tab, "H1", "C2")
  for target in ["Pin A1 × C1", "Swap A1 × C1"] { tab.click(target) }
  tab
}

fn downloaded_plan(tab: BrowserTab) -> List<Text> {
  tab.click("Download CSV")
  downloaded_rows(tab)[1..]
}

test "the download is the plan, with each cross's merit and status" {
  tab = open_with_two_pins()
  expect listed_plan(tab) == two_pins_plan
  expect tab.has_text(css(".crosses li:nth-child(3)"), "No figure for firmness")
  expect downloaded_plan(tab) == [
    "H1,C2,0.0000,-0.3,-0.05,-35,39.3,Pinned",
    "C1,A1,0.0000,2.3,0.25,126,58.7,Pinned",
    "A1,G1,0.0000,2.0,,110,57.1,Suggested",
    "A2,C1,0.0000,1.8,0.15,76,53.3,Suggested",
  ]
}

test "pins count toward the caps" {
  tab = open_with_two_pins()
  enter(tab, families, "1")
  expect listed_plan(tab) == ["H1 × C2*", "C1 × A1*", "A1 × G1", "C1 × G1"]
  enter(tab, "Crosses wanted", "1")
  expect listed_plan(tab) == ["H1 × C2*", "C1 × A1*"]
  expect tab.is_visible("The pins alone exceed “Crosses wanted”.")
}

test "a cross that can't be added is refused with its reason" {
  tab = open_with_two_pins()
  for (mother, father, shown) in [
    ("A1", "C1", "Kinship 0.0000 | This pair is already pinned."),
    ("C1", "A1", "Kinship 0.0000 | This pair is already pinned."),
    ("G1", "G1", "The mother and the father have to be different plants."),
    ("H1", "A1", "Kinship 0.1250 | Their kinship of 0.1250 is at or over the limit."),
  ] {
    choose_cross(tab, mother, father)
    expect tab.texts(css(".new-cross p")).join(" | ") == shown and tab.is_disabled("Pin this cross")
    tab.press_in("Father", "enter")
    tab.click("Cancel")
    expect listed_plan(tab) == two_pins_plan and listed_holds(tab) == []
  }
}

test "a plant with an unknown parent is pinned, and in the plan, only while the box is ticked" {
  tab = open_six(sheet: six_sheet.replace("Eve,Fuji", "Eve,"))
  reason = "G1 has an unknown parent, and “Also cross” isn't ticked."
  choose_cross(tab, "H1", "G1")
  expect tab.is_visible(reason) and tab.is_disabled("Pin this cross")
  for target in ["Cancel", role(:checkbox)] { tab.click(target) }
  add_cross(tab, "H1", "G1")
  expect listed_plan(tab)[0] == "H1 × G1*"
  tab.click(role(:checkbox))
  expect listed_holds(tab) == ["H1 × G1: {reason}"]
  tab.click("Unpin H1 × G1")
  tab.click(role(:checkbox))
  expect listed_plan(tab) == first_plan and listed_holds(tab) == []
}

test "a pin is on hold while the limit is too low for it" {
  tab = open_six()
  enter(tab, "Kinship limit", "0.2")
  add_cross(tab, "H1", "A1")
  expect listed_plan(tab) == ["H1 × A1*", "A1 × C1", "A2 × C1", "A2 × G1"]
  enter(tab, "Kinship limit", "0.125")
  expect listed_holds(tab) == ["H1 × A1: Their kinship of 0.1250 is at or over the limit."]
  expect listed_plan(tab) == first_plan
  expect tab.count(css("rect.pinned")) == 0 and tab.count(css("circle.suggested")) == 4
  expect downloaded_plan(tab).map(row => Text(row[..5])) == ["A1,C1", "A1,G1", "A2,C1", "A2,G1"]
  enter(tab, "Kinship limit", "0.2")
  expect listed_plan(tab)[0] == "H1 × A1*" and listed_holds(tab) == []
}

test "a pin is on hold while a parent isn't kept, and undo touches only the verdict" {
  tab = open_with_two_pins()
  for target in ["Queue", "C2: Kept", "Cull", "Crosses"] { tab.click(target) }
  expect listed_holds(tab) == ["H1 × C2: C2 isn't kept."]
  expect listed_plan(tab) == ["C1 × A1*", "A1 × G1", "A2 × C1", "A2 × G1"]
  tab.click("Queue")
  for _ in 0..2 { tab.press("control+z") }
  tab.click("Crosses")
  expect listed_plan(tab) == two_pins_plan and listed_holds(tab) == []
}

test "a cross that's struck out stays out, until it's restored or pinned" {
  tab = open_six()
  tab.click("Strike out A1 × C1")
  reload_crosses(tab)
  expect listed_plan(tab) == ["A1 × G1", "A2 × C1", "A2 × G1", "A1 × C2"]
  expect listed_strikes(tab) == ["A1 × C1"]
  tab.click("Restore A1 × C1")
  expect listed_plan(tab) == first_plan
  tab.click("Strike out A1 × C1")
  add_cross(tab, "C1", "A1")
  expect listed_plan(tab)[0] == "C1 × A1*" and listed_strikes(tab) == []
}

test "a double click changes just the cross that it began on" {
  set_time_limit(120s)
  tab = open_six()
  for target in ["Pin A1 × C1", "Swap A1 × C1", "Strike out A1 × G1"] {
    tab.double_click(target)
    wait(1s)
  }

  expect listed_plan(tab).filter(cross => cross.ends_with("*")) == ["C1 × A1*"]
  expect listed_strikes(tab) == ["A1 × G1"]
}

test "the keyboard keeps its place as the rows come and go" {
  set_time_limit(120s)
  tab = open_six()
  for (control, focused) in [
    ("Strike out A2 × C1", css(".crosses li:nth-child(3)")),
    ("Pin A2 × G1", css(".crosses li:nth-child(1)")),
    ("Swap A2 × G1", "Swap G1 × A2"),
    ("Unpin G1 × A2", css(".crosses li:nth-child(1)")),
    ("Strike out A1 × C1", css(".crosses li:nth-child(1)")),
    ("Restore A1 × C1", css(".struck li")),
    ("Restore A2 × C1", css("#plan-heading")),
  ] {
    tab.press_in(control, "enter")
    expect tab.is_focused(focused)
  }

  tab.press("tab")
  tab.press("enter")
  for (field, name) in [("Mother", "H1"), ("Father", "C2")] {
    expect tab.is_focused(field)
    tab.type(field, name)
    tab.press("tab")
  }

  for key in ["tab", "enter"] { tab.press(key) }
  expect listed_plan(tab)[0] == "H1 × C2*" and tab.is_focused("Add a cross")
}

test "striking out a cross doesn't scroll a phone away from its place" {
  set_time_limit(120s)
  tab = open_six()
  tab.resize(360, 640)
  tab.focus("Strike out A2 × C1")
  place = tab.bounding_box(css(".crosses li:nth-child(3)")).y
  tab.press("enter")
  expect tab.bounding_box(css(".crosses li:nth-child(3)")).y == place
}

test "the plan, its lists and its dialog fit a phone, even with a long name" {
  set_time_limit(120s)
  name = "Tochiotome_selection_2026_0001"
  tab = open_six(sheet: six_sheet.replace("A1,", "{name},"))
  tab.resize(320, 640)
  enter(tab, "Kinship limit", "0.2")
  add_cross(tab, "H1", name)
  tab.click("Strike out {name} × C1")
  enter(tab, "Kinship limit", "0.125")
  expect listed_holds(tab).size == 1 and not tab.overflows_horizontally(css("html"))
  choose_cross(tab, name, "A2")
  expect not tab.overflows_horizontally(css("dialog"))
}

fn shortage(tab: BrowserTab) -> List<Text> { tab.texts(css(".shortage")) }

test "a plan with fewer crosses than are wanted says so" {
  tab = open_seven()
  for name in ["A1", "C1"] { on_card(tab, name, "Keep") }
  tab.click("Crosses")
  enter(tab, "Crosses wanted", "4")
  expect shortage(tab) == ["1 of the 4 crosses wanted"]
  enter(tab, "Crosses wanted", "1")
  expect shortage(tab) == [] and listed_plan(tab) == ["A1 × C1"]
}

test "a short plan counts its pins but not those on hold, and an empty one has no such line" {
  set_time_limit(120s)
  tab = open_six()
  enter(tab, "Kinship limit", "0.2")
  add_cross(tab, "H1", "A1")
  enter(tab, "Most per parent", "1")
  expect listed_plan(tab).size == 3 and shortage(tab) == ["3 of the 4 crosses wanted"]
  enter(tab, "Kinship limit", "0.125")
  expect listed_holds(tab).size == 1 and shortage(tab) == ["3 of the 4 crosses wanted"]
  enter(tab, "Kinship limit", "1/32")
  expect shortage(tab) == []

  unjudged = open_seven()
  unjudged.click("Crosses")
  expect listed_plan(unjudged) == [] and shortage(unjudged) == []
}

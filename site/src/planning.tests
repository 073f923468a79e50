// Planning the crosses of the six seedlings.
import test_tabs { css }
import ./opening { downloaded_rows }
import ./six_seedlings { enter, first_plan, listed_holds, listed_plan, open_six, reload }

with test_tabs

const families = "Most per pair of families"

test "the cap on a pair of families starts blank, is remembered, and can be blanked again" {
  tab = open_six()
  expect listed_plan(tab) == first_plan and tab.value(families) == ""
  enter(tab, families, "1")
  for refused in ["0", "1.5", "many"] {
    enter(tab, families, refused)
    reload(tab)
    expect listed_plan(tab) == ["A1 × C1", "A1 × G1", "C1 × G1", "C2 × H1"]
    expect tab.value(families) == "1"
  }

  enter(tab, families, "")
  expect listed_plan(tab) == first_plan
}

test "each cross shows its parents' average figures" {
  tab = open_six()
  expect tab.texts(css(".merit > span"))[..8] == [
    "Sweetness +2.3 °Bx", "Firmness +0.25 N", "Yield +126 g", "Score 58.7",
    "Sweetness +2.0 °Bx", "No figure for firmness", "Yield +110 g", "Score 57.1",
  ]
}

test "pins come first in the order of pinning, in the list, the chart and the download" {
  tab = open_six()
  for target in ["Pin A2 × G1", "Pin A1 × C1", "Swap A2 × G1"] { tab.click(target) }
  reload(tab)
  expect listed_plan(tab) == ["G1 × A2*", "A1 × C1*", "A1 × G1", "A2 × C1"]
  expect tab.texts(css("rect.pinned + .number")) == ["1", "2"]
  expect tab.texts(css("circle.chosen + .number")) == ["3", "4"]
  tab.click("Download CSV")
  expect downloaded_rows(tab)[1] == "G1,A2,0.0000,1.5,,60,51.7,Pinned"
  for target in ["Unpin G1 × A2", "Unpin A1 × C1"] { tab.click(target) }
  expect listed_plan(tab) == first_plan
}

test "pins that exceed the caps all stay, and the screen says which caps" {
  tab = open_six()
  for target in ["Pin A1 × C1", "Pin A2 × C1"] { tab.click(target) }
  enter(tab, "Crosses wanted", "2")
  expect tab.count(css(".exceeded")) == 0
  for (cap, exceeded) in [
    (families, "“Most per pair of families”"),
    ("Most per parent", "“Most per parent” and “Most per pair of families”"),
    ("Crosses wanted", "“Crosses wanted”, “Most per parent” and “Most per pair of families”"),
  ] {
    enter(tab, cap, "1")
    expect tab.texts(css(".exceeded")) == ["The pins alone exceed {exceeded}."]
    expect listed_plan(tab) == ["A1 × C1*", "A2 × C1*"]
  }
}

test "while the limit isn't an allowed one, there's no plan and every pin is on hold" {
  tab = open_six()
  tab.click("Pin A2 × G1")
  enter(tab, "Kinship limit", "1/32")
  expect listed_plan(tab) == [] and tab.is_disabled("Download CSV")
  expect listed_holds(tab) == ["A2 × G1: The limit needs correcting."]
  enter(tab, "Kinship limit", "0.1")
  expect listed_plan(tab)[0] == "A2 × G1*" and listed_holds(tab) == []
}

// Planning the crosses of the six seedlings.
import test_tabs { css }
import ./six_seedlings { enter, first_plan, listed_plan, open_six, reload }

with test_tabs

const families = "Most per pair of families"

test "the cap on a pair of families starts blank, is remembered, and can be blanked again" {
  tab = open_six()
  expect listed_plan(tab) == first_plan and tab.value(families) == ""
  enter(tab, families, "1")
  for refused in ["0", "1.5", "many"] {
    enter(tab, families, refused)
    reload(tab)
    expect listed_plan(tab) == ["A1 × C1", "A1 × G1", "C1 × G1", "C2 × H1"]
    expect tab.value(families) == "1"
  }

  enter(tab, families, "")
  expect listed_plan(tab) == first_plan
}

test "each cross shows its parents' average figures" {
  tab = open_six()
  expect tab.texts(css(".merit > span"))[..8] == [
    "Sweetness +2.3 °Bx", "Firmness +0.25 N", "Yield +126 g", "Score 58.7",
    "Sweetness +2.0 °Bx", "No figure for firmness", "Yield +110 g", "Score 57.1",
  ]
}

// A card's leads, ranks and score.
import test_tabs { css }
import ./helpers/trials { open_small_trial }

with test_tabs

test "a card has the seedling's leads over its own bench's standard, and its ranks there" {
  tab = open_small_trial(verdicts: [:waiting, :kept, :kept, :waiting])
  expect tab.texts(css(".origin")) == ["Aka × Beni · Bench Sun"]
  expect tab.texts(css(".score > *")) == ["Score 50.9", "2nd of 3 in the trial"]
  expect tab.texts(css(".figures span"))
    == ["12.0 °Bx, 1st of 2", "1.90 N, 2nd of 2", "600 g, 1st of 2"]
  expect tab.texts(css(".figures strong")) == ["+1.0 °Bx", "−0.10 N", "+100 g"]
}

test "a strip draws the seedling, its neighbor and the standard where their amounts are" {
  tab = open_small_trial(verdicts: [:waiting, :kept, :kept, :waiting])
  expect tab.attribute(css(".firmness circle.own"), "cx") == "0.0%"
  expect tab.attribute(css(".firmness .standard"), "x1") == "50.0%"
  expect tab.attribute(css(".firmness .neighbor.kept"), "cx") == "100.0%"
  expect tab.texts(css(".firmness text")) == ["Aka (standard) 2.00 N"]
}

test "a gap is named as one, and is neither drawn nor scored" {
  tab = open_small_trial()
  expect tab.texts(css(".sweetness .figures > *"))
    == ["Sweetness", "11.0 °Bx, 1st of 1", "+2.0 °Bx"]
  expect tab.texts(css(".firmness .figures > *")) == ["Firmness", "Not measured"]
  expect tab.texts(css(".yield .figures > *"))
    == ["Yield", "700 g, 1st of 1", "No standard to adjust by"]
  expect tab.count(css(".firmness circle")) == 0 and tab.count(css(".yield .standard")) == 0
  expect tab.texts(css(".score > *"))
    == ["Score 60.7", "1st of 3 in the trial", "Scored without firmness and yield"]
}

test "a seedling with no measurements has no score" {
  tab = open_small_trial(verdicts: [:kept, :kept, :kept, :waiting])
  expect tab.texts(css(".score b")) == ["No score"]
}

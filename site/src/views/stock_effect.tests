import test_tabs { css }
import ../opening { open_small_trial }

with test_tabs

test "a second seedling of one family narrows the stock" {
  tab = open_small_trial(verdicts: [:kept, :waiting, :kept, :waiting])
  expect tab.texts(css(".effect, .breadth"))
    == ["Narrows the stock's ancestry", "Effective founders: 2.46 → 2.32"]
  expect tab.texts(css(".shifts span")) == ["Aka 50% → 50%", "Beni 38% → 42%"]
  expect tab.texts(css(".average-kinship")) == ["0.1875 → 0.2083"]
  expect tab.texts(css(".relatives .badge")) == ["S1 0.2500", "S3 0.1875"]
  expect tab.count(css(".stock-effect .alert")) == 0
}

test "a new founder broadens the stock, and the bars show its share" {
  tab = open_small_trial(verdicts: [:kept, :waiting, :waiting, :culled])
  expect tab.texts(css(".effect, .breadth"))
    == ["Broadens the stock's ancestry", "Effective founders: 2.00 → 2.46"]
  expect tab.attribute(css(".own-mix .color-2"), "title") == "Wild 25%"
  expect tab.count(css(".mix-without > span")) == 2
  expect (tab.attribute(css(".mix-with .color-2"), "style") else "").contains("width: 12.5%")
  expect tab.is_visible("This is the last surviving descendant of Wild.")
}

test "the first plant starts the stock, and an unknown parent is pointed out" {
  tab = open_small_trial(verdicts: [:retaste(1), :retaste(2), :retaste(3), :waiting])
  expect tab.texts(css(".effect, .breadth"))
    == ["Starts the stock's ancestry", "Effective founders: 2.00"]
  expect tab.attribute(css(".own-mix .unknown"), "title") == "Unknown 50%"
  expect tab.is_visible("A parent is unknown, so its true kinship may be higher.")
}

test "a card counts the kept plants that are under the kinship limit with it" {
  tab = open_small_trial(verdicts: [:kept, :waiting, :kept, :waiting])
  expect tab.texts(css(".partners")) == ["0 of 2 kept"]
  tab.click("Crosses")
  tab.type("Kinship limit", "0.2")
  tab.click("Queue")
  expect tab.texts(css(".partners")) == ["1 of 2 kept"]
}

test "the keyboard reaches a seedling's own ancestry, and its kinship with each kept plant" {
  tab = open_small_trial(verdicts: [:kept, :kept, :kept, :waiting])
  tab.press_in("All the figures", "enter")
  expect tab.texts(css(".own-shares span")) == ["Beni 25%", "Wild 25%", "Unknown 50%"]
  expect tab.texts(css(".all-kin span")) == ["S3 0.1250", "S1 0.0625", "S2 0.0625"]
}

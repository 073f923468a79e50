// What a card says that keeping its seedling does to the stock.
import test_tabs { css, open_tab, role }
import ./helpers/page { enter, on_card }
import ./helpers/trials { open_small_trial, open_three, three_sheet }

with test_tabs

test "a second seedling of one family narrows the stock" {
  tab = open_small_trial(verdicts: [:kept, :waiting, :kept, :waiting])
  expect tab.texts(css(".effect, .breadth"))
    == ["Narrows the stock's ancestry", "Effective founders: 2.46 → 2.32"]
  expect tab.texts(css(".shifts span")) == ["Aka 50% → 50%", "Beni 38% → 42%"]
  expect tab.texts(css(".average-kinship")) == ["0.1875 → 0.2083"]
  expect tab.texts(css(".relatives .badge")) == ["S1 0.2500", "S3 0.1875"]
  expect tab.count(css(".stock-effect .alert")) == 0
}

test "a new founder broadens the stock, and the bars show its share" {
  tab = open_small_trial(verdicts: [:kept, :waiting, :waiting, :culled])
  expect tab.texts(css(".effect, .breadth"))
    == ["Broadens the stock's ancestry", "Effective founders: 2.00 → 2.46"]
  expect tab.attribute(css(".own-mix .color-2"), "title") == "Wild 25%"
  expect tab.count(css(".mix-without > span")) == 2
  expect (tab.attribute(css(".mix-with .color-2"), "style") else "").contains("width: 12.5%")
  expect tab.is_visible("This is the last surviving descendant of Wild.")
}

test "the first plant starts the stock, and an unknown parent is pointed out" {
  tab = open_small_trial(verdicts: [:retaste(1), :retaste(2), :retaste(3), :waiting])
  expect tab.texts(css(".effect, .breadth"))
    == ["Starts the stock's ancestry", "Effective founders: 2.00"]
  expect tab.attribute(css(".own-mix .unknown"), "title") == "Unknown 50%"
  expect tab.is_visible("A parent is unknown, so its true kinship may be higher.")
}

test "a card counts the kept plants that are under the kinship limit with it" {
  tab = open_small_trial(verdicts: [:kept, :waiting, :kept, :waiting])
  expect tab.texts(css(".partners")) == ["0 of 2 kept"]
  tab.click("Crosses")
  tab.type("Kinship limit", "0.2")
  tab.click("Queue")
  expect tab.texts(css(".partners")) == ["1 of 2 kept"]
}

test "the keyboard reaches a seedling's own ancestry, and its kinship with each kept plant" {
  tab = open_small_trial(verdicts: [:kept, :kept, :kept, :waiting])
  tab.press_in("All the figures", "enter")
  expect tab.texts(css(".own-shares span")) == ["Beni 25%", "Wild 25%", "Unknown 50%"]
  expect tab.texts(css(".all-kin span")) == ["S3 0.1250", "S1 0.0625", "S2 0.0625"]
}

test "each kept plant's card spells out all that hovering tells of it" {
  set_time_limit(120s)
  tab = open_tab("/")
  tab.click("Crosses")
  var squares = List<Text>()
  for i in 1..=tab.count(css("[role=img] > rect")) {
    squares.push(tab.name_of(css("[role=img] > rect:nth-of-type({i})")))
  }

  tab.click("Keep list")
  kept = tab.texts(css("tbody .link"))
  tab.click("Queue")
  var pairs = List<Text>()
  for name in kept {
    tab.press_in("{name}: Kept", "enter")
    tab.press_in("All the figures", "enter")
    for kin in tab.texts(css(".all-kin span")) { pairs.push("{name} × {kin.replace(" ", ": ")}") }
    shares = tab.texts(css(".own-shares span"))
    expect shares.size == tab.count(css(".own-mix > span"))
    for i, share in shares {
      expect tab.attribute(css(".own-mix > :nth-child({i + 1})"), "title") == share
    }
  }

  expect pairs.size == 8 * 7 and pairs.sorted() == squares.sorted()
}

test "a full sibling of the one kept plant changes nothing, and an unrelated one doubles the breadth" {
  tab = open_three()
  on_card(tab, "A1", "Keep")
  tab.click("A2: Waiting")
  expect tab.texts(css(".effect, .breadth"))
    == ["Leaves the ancestry as broad as it was", "Effective founders: 2.00 → 2.00"]
  tab.click("C1: Waiting")
  expect tab.texts(css(".effect, .breadth, .relatives"))
    == ["Broadens the stock's ancestry", "Effective founders: 2.00 → 4.00", "None is related"]
}

test "a seedling with no known parent is said to neither narrow nor broaden the stock" {
  tab = open_three(three_sheet.replace("Cho,Dai", ","))
  on_card(tab, "A1", "Keep")
  tab.click("C1: Waiting")
  expect tab.texts(css(".effect")) == ["Its ancestry is unknown"]
}

// The table of all the seedlings, and its download.
import test_tabs { css, role, wait }
import ./helpers/page { card_name, downloaded_rows, places_filled }
import ./helpers/trials { open_small_trial, open_three }

with test_tabs

test "the table has every seedling's leads, best first, and names each gap" {
  tab = open_small_trial(verdicts: [:kept, :culled, :retaste(1), :waiting])
  tab.click("Seedlings")
  expect tab.texts(css("tbody td")).chunks(8).map(row => row.join(" | ")) == [
    "S3 | Aka × Line | Shade | +2.0 °Bx | not measured | no standard | 60.7 | To retaste",
    "S1 | Aka × Beni | Sun | +1.0 °Bx | −0.10 N | +100 g | 50.9 | Kept",
    "S2 | Aka × Beni | Sun | −1.0 °Bx | +0.10 N | −100 g | 45.5 | Culled",
    "S4 | Line × unknown | Shade | not measured | not measured | not measured | no score | Waiting",
  ]
}

test "a gap sorts last, and not where a zero would" {
  tab = open_small_trial()
  tab.click("Seedlings")
  tab.click(role(:button, "Yield"))
  sorted = tab.texts(css("tbody .link"))
  expect sorted[2..] == ["S3", "S4"]
  tab.click(role(:button, "Yield"))
  expect tab.texts(css("tbody .link")) == [sorted[1], sorted[0], "S3", "S4"]
}

test "keys don't judge a card that's out of sight, and a name opens its card" {
  tab = open_small_trial()
  tab.click("Seedlings")
  tab.press("k")
  tab.click("S2")
  expect card_name(tab) == "S2" and places_filled(tab) == "0 of 3 places filled"
}

test "every verdict can be downloaded" {
  tab = open_small_trial(verdicts: [:kept, :culled, :retaste(1), :waiting])
  tab.click("Seedlings")
  tab.click("Download CSV")
  verdicts = downloaded_rows(tab).map(line => "{line.cut_last(',').1 else ""}")
  expect verdicts == ["verdict", "To retaste", "Kept", "Culled", "Waiting"]
}

test "the download has just the seedlings that a search found" {
  tab = open_three()
  tab.click("Seedlings")
  tab.type(css("[type=search]"), "Cho")
  wait(1s)
  tab.click("Download CSV")
  expect downloaded_rows(tab)[1..].map(row => "{row.cut(',').0}") == ["C1"]
}

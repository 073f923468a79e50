// The keep list, and its two downloads.
import test_tabs { css, open_tab }
import ./helpers/crosses_screen { listed_crosses }
import ./helpers/load_form { choose_sheets, findings, start_and_keep }
import ./helpers/page { downloaded_rows }
import ./helpers/trials { open_cousins, open_small_trial, sheet_of }

with test_tabs

test "the keep list has just the kept plants, best first, and sums up their ancestry" {
  tab = open_small_trial(verdicts: [:kept, :culled, :kept, :waiting])
  tab.click("Keep list")
  expect tab.texts(css("tbody .link")) == ["S3", "S1"]
  expect tab.texts(css(".stats dd")) == ["2 of 3", "3 of 3", "2.46", "0.1875"]
  expect tab.texts(css(".legend > span")) == ["Aka 50%", "Beni 38%", "Wild 13%"]
  expect tab.attribute(css("tbody .color-2"), "title") == "Wild 25%"
}

test "the downloaded list leaves a gap blank" {
  tab = open_small_trial(verdicts: [:kept, :culled, :kept, :kept])
  tab.click("Keep list")
  tab.click("Download CSV")
  expect tab.downloads()[0].body.starts_with("\u{feff}")
  expect downloaded_rows(tab) == [
    "name,mother,father,bench,sweetness (°Bx),sweetness vs Aka,firmness (N),firmness vs Aka,yield (g),yield vs Aka,score,verdict",
    "S3,Aka,Line,Shade,11.0,2.0,,,700,,60.7,Kept",
    "S1,Aka,Beni,Sun,12.0,1.0,1.90,-0.10,600,100,50.9,Kept",
    "S4,Line,unknown,Shade,,,,,,,,Kept",
  ]
}

test "a list of one plant, or of none, says so" {
  tab = open_small_trial(verdicts: [:waiting, :waiting, :culled, :waiting])
  tab.click("Keep list")
  expect tab.is_disabled("Download CSV") and tab.has_text(css(".empty"), "Nothing is kept yet.")
  for target in ["Queue", "Keep", "Keep list"] { tab.click(target) }
  expect tab.texts(css(".stats dd")) == ["1 of 3", "2 of 3", "2.00", "No pair yet"]
}

test "a plant's whole ancestry shows, out to its last founder" {
  set_time_limit(120s)
  tab = open_small_trial(verdicts: [:waiting, :waiting, :kept, :waiting])
  tab.click("Keep list")
  (bar, cell) = (tab.bounding_box(css("td .mix-bar")), tab.bounding_box(css("td:has(.mix-bar)")))
  expect bar.x + bar.width <= cell.x + cell.width
}

test "the parentage has every ancestor and each kept plant, with parents before their offspring" {
  set_time_limit(120s)
  tab = open_cousins(["A1", "A2", "C1"])
  tab.click("Keep list")
  tab.click("Download parentage")
  expect tab.has_text(css(".next-season"), "for loading with next season's sheets")
  expect tab.downloads()[0].body.starts_with("\u{feff}")
  expect downloaded_rows(tab) == [
    "name,mother,father",
    "Old1,unknown,unknown",
    "Old2,unknown,unknown",
    "Aka,Old1,Old2",
    "Beni,unknown,unknown",
    "Cho,Old1,Old2",
    "Dai,unknown,unknown",
    "Eve,unknown,unknown",
    "Fuji,unknown,unknown",
    "A1,Aka,Beni",
    "A2,Aka,Beni",
    "C1,Cho,Dai",
  ]
}

test "next season, the parentage alone shows second cousins, and queues no leftover plant" {
  set_time_limit(120s)
  tab = open_cousins(["A1", "A2", "C1"])
  for target in ["Keep list", "Download parentage"] { tab.click(target) }
  fresh = open_tab("/", browser: "next season")
  sheets = [tab.downloads()[0].text(), sheet_of(["X1,A1,Gin", "Y1,C1,Hana"])]
  choose_sheets(fresh, sheets, standard: "Std", places: 5)
  expect findings(fresh)[0] == "2 seedlings on 1 bench, from 6 founding varieties."
  start_and_keep(fresh, ["X1", "Y1"])
  expect fresh.count(css(".pot")) == 2
  fresh.click("Crosses")
  expect listed_crosses(fresh) == ["X1 Y1 0.0156"]
}

test "with nothing kept, the parentage still has the ancestors" {
  tab = open_small_trial()
  for target in ["Keep list", "Download parentage"] { tab.click(target) }
  expect downloaded_rows(tab)[1..]
    == ["Aka,unknown,unknown", "Beni,unknown,unknown", "Wild,unknown,unknown", "Line,Beni,Wild"]
}

// Loads a trial whose kinships can be seen only with its older parentage. A1 and A2 are sisters, C1
// is their first cousin, and G1 is related to none of them.
import test_tabs { BrowserTab, css, open_tab }
import ./opening { drop }

pub const older_sheet = "name,mother,father\nAka,Old1,Old2\nCho,Old1,Old2"

pub const trial_sheet = sheet_of(["A1,Aka,Beni", "A2,Aka,Beni", "C1,Cho,Dai", "G1,Eve,Fuji"])

// Each row is a seedling and its parents. They all measure the same, on one bench.
pub fn sheet_of(rows: [Str]) -> Text {
  seedlings = rows.map(row => "{row},1,11,2,500").join("\n")
  "name,mother,father,bench,sweetness,firmness,yield\n{seedlings}\nStd,,,1,10,2,400"
}

// Fills in the dialog that loads a trial, up to its last click.
pub fn choose(tab: BrowserTab, sheets: [Text]) {
  tab.click("Load trial")
  for i, sheet in sheets { drop(tab, "{i}.csv", sheet) }
  fill_in(tab)
}

pub fn fill_in(tab: BrowserTab) {
  tab.type("Standard variety", "Std")
  tab.type("Available places", "5")
}

pub fn open_cousins(kept: [Str]) -> BrowserTab {
  tab = open_tab("/")
  choose(tab, [older_sheet, trial_sheet])
  start_and_keep(tab, kept)
  tab
}

pub fn start_and_keep(tab: BrowserTab, kept: [Str]) {
  tab.click("Start judging")
  for name in kept {
    for target in ["{name}: Waiting", "Keep"] { tab.click(target) }
  }
}

pub fn findings(tab: BrowserTab) -> List<Text> { tab.texts(css(".findings :is(p, li)")) }

pub fn listed_crosses(tab: BrowserTab) -> List<Text> {
  tab.texts(css(".crosses :is(.link, .kinship)")).chunks(3).map(cross => cross.join(" "))
}

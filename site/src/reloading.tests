// Carrying the breeder's work over to newer sheets of the small trial.
import test_tabs { BrowserTab, css, role }
import ./opening { drop, open_small_trial, places_filled }

with test_tabs

// Each row is a seedling and its parents.
fn choose_newer_sheet(tab: BrowserTab, rows: [Str]) {
  ancestors = "name,mother,father,bench\nLine,Beni,Wild\nAka,,,Sun\nAka,,,Shade"
  tab.click("Load trial")
  drop(tab, "newer.csv", "{ancestors}\n{rows.map(row => "{row},Sun").join("\n")}")
  tab.click(role(:checkbox))
}

test "the plants that the newer sheets lack are named before they're dropped" {
  tab = open_small_trial(verdicts: [:kept, :culled, :kept, :waiting])
  choose_newer_sheet(tab, ["S3,Aka,Line"])
  expect tab.texts(css(".dropped p")) == [
    "The new trial lacks 3 seedlings of the open one, whose verdicts and retastes will be erased.",
    "Kept: S1.",
    "Not kept: S2 and S4.",
  ]
  tab.click("Start judging")
  expect places_filled(tab) == "1 of 3 places filled" and tab.is_visible("S3: Kept")
}

test "a retyped name isn't taken for a missing plant" {
  tab = open_small_trial(verdicts: [:kept, :waiting, :kept, :culled])
  choose_newer_sheet(tab, ["s1,Aka,Beni", "S2,Aka,Beni", "Ｓ３,Aka,Line", "s４,Line,"])
  expect tab.count(css(".dropped")) == 0
  tab.click("Start judging")
  expect ["s1: Kept", "S2: Waiting", "Ｓ３: Kept", "s４: Culled"].all(pot => tab.is_visible(pot))
}

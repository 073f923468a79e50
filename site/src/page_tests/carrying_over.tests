// Carrying the breeder's work over to newer sheets of the small trial.
import test_tabs { css, open_tab }
import ../rules/selection { Verdict }
import ./helpers/load_form { choose_sheets }
import ./helpers/page { enter, places_filled }
import ./helpers/saves { saved_text, selection_notice }
import ./helpers/trials { open_small_trial }

with test_tabs

// Each row is a seedling and its parents.
fn newer_sheet(rows: [Str]) -> Text {
  ancestors = "name,mother,father,bench\nLine,Beni,Wild\nAka,,,Sun\nAka,,,Shade"
  "{ancestors}\n{rows.map(row => "{row},Sun").join("\n")}"
}

test "the plants that the newer sheets lack are named before they're dropped" {
  tab = open_small_trial(verdicts: [:kept, :culled, :kept, :waiting])
  choose_sheets(tab, [newer_sheet(["S3,Aka,Line"])], carries_over: true)
  expect tab.texts(css(".dropped p")) == [
    "The new trial lacks 3 seedlings of the open one, whose verdicts and retastes will be erased.",
    "Kept: S1.",
    "Not kept: S2 and S4.",
  ]
  tab.click("Start judging")
  expect places_filled(tab) == "1 of 3 places filled" and tab.is_visible("S3: Kept")
}

test "a retyped name isn't taken for a missing plant" {
  tab = open_small_trial(verdicts: [:kept, :waiting, :kept, :culled])
  retyped = newer_sheet(["s1,Aka,Beni", "S2,Aka,Beni", "Ｓ３,Aka,Line", "s４,Line,"])
  choose_sheets(tab, [retyped], carries_over: true)
  expect tab.count(css(".dropped")) == 0
  tab.click("Start judging")
  expect ["s1: Kept", "S2: Waiting", "Ｓ３: Kept", "s４: Culled"].all(pot => tab.is_visible(pot))
}

test "sheets that lack an ancestor's parents say so, since its founders would vanish" {
  tab = open_small_trial(verdicts: [:kept, :waiting, :kept, :waiting])
  seedlings = "S1,Aka,Beni,Sun\nS2,Aka,Beni,Sun\nS3,Aka,Line,Sun\nS4,Line,,Sun"
  sheet = "name,mother,father,bench\n{seedlings}\nAka,,,Sun\nAka,,,Shade"
  choose_sheets(tab, [sheet], carries_over: true)
  expect tab.texts(css(".forgotten")) == [
    "These sheets lack parents that the open trial has for Line. Add the older parentage, or kinship may come out too low and founders may go unnoticed.",
  ]
}

const without_wild: [Str] = ["S1,Aka,Beni", "S2,Aka,Beni"]

const warning = "S3 is the last surviving descendant of Wild. If you load these sheets, no seedling will carry anything of this founding variety."

test "dropping a founder's last descendant brings a warning, and declining it changes nothing" {
  set_time_limit(120s)
  tab = open_small_trial(verdicts: [:kept, :waiting, each(Verdict.kept, :waiting), :culled])
  saved = saved_text(tab)
  choose_sheets(tab, [newer_sheet(without_wild)], carries_over: true)
  tab.click("Start judging")
  expect tab.is_visible("Lose Wild from the stock?") and tab.is_visible(warning)
  tab.click("Don't load")
  expect saved_text(tab) == saved
  for target in ["Start judging", "Load anyway"] { tab.click(target) }
  expect tab.count(css("dialog")) == 0 and tab.count(css(".pot")) == 2
  expect tab.is_visible("S1: Kept") and saved_text(tab) != saved
}

test "the warning comes first even if the sheets still have a culled descendant" {
  tab = open_small_trial(verdicts: [:kept, :waiting, :kept, :culled])
  choose_sheets(tab, [newer_sheet(without_wild + ["S4,Line,"])], carries_over: true)
  tab.click("Start judging")
  expect tab.is_visible(warning)
  tab.click("Load anyway")
  expect tab.count(css("dialog")) == 0
  expect tab.is_visible("S4: Culled") and tab.is_visible("S1: Kept")
}

test "a founder that the breeder has already given up isn't asked about again" {
  tab = open_small_trial(verdicts: [:kept, :waiting, :culled, :culled])
  choose_sheets(tab, [newer_sheet(without_wild + ["S3,Aka,Line", "S4,Line,"])], carries_over: true)
  tab.click("Start judging")
  expect tab.count(css("dialog")) == 0
  expect tab.is_visible("S3: Culled") and tab.is_visible("S4: Culled")
}

test "there's no warning if a new seedling carries the founder on" {
  tab = open_small_trial(verdicts: [:kept, :waiting, :kept, :culled])
  choose_sheets(tab, [newer_sheet(without_wild + ["S5,Aka,ＷＩＬＤ"])], carries_over: true)
  tab.click("Start judging")
  expect tab.count(css("dialog")) == 0 and tab.is_visible("S5: Waiting")
}

test "a yes that comes after another tab has judged a card erases nothing" {
  tab = open_small_trial(verdicts: [:kept, :waiting, :kept, :culled])
  other = open_tab("/")
  choose_sheets(tab, [newer_sheet(without_wild)], carries_over: true)
  tab.click("Start judging")
  other.click("Keep")
  tab.click("Load anyway")
  expect tab.is_visible(selection_notice)
  expect places_filled(other) == "3 of 3 places filled"
}

test "verdicts carry over when the browser's storage is full, and undo can't reach back" {
  tab = open_small_trial()
  tab.click("Keep")
  tab.set_storage_full(true)
  choose_sheets(tab, [newer_sheet(["S5,Aka,Beni", "S3,Aka,Line"])], carries_over: true)
  tab.click("Start judging")
  expect tab.is_visible("S5: Waiting") and tab.is_visible("S3: Kept") and tab.is_disabled("Undo")
}

test "Enter can't carry over to fewer places than there are kept plants" {
  tab = open_small_trial(verdicts: [:kept, :waiting, :kept, :waiting])
  choose_sheets(tab, [newer_sheet(["S1,Aka,Beni", "S3,Aka,Line"])], carries_over: true)
  for (places, filled) in [("1", "2 of 3 places filled"), ("2", "2 of 2 places filled")] {
    enter(tab, "Available places", places)
    expect places_filled(tab) == filled
  }
}

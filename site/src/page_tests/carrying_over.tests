// Carrying the breeder's work over to newer sheets of the same trial.
import test_tabs { css, open_tab }
import ../rules/selection { Verdict }
import ./helpers/load_form { choose_sheets }
import ./helpers/page { enter, on_card, places_filled }
import ./helpers/saves { saved_text, selection_notice }
import ./helpers/trials { open_small_trial, open_three, three_sheet }

with test_tabs

// Each row is a seedling and its parents.
fn newer_sheet(rows: [Str]) -> Text {
  ancestors = "name,mother,father,bench\nLine,Beni,Wild\nAka,,,Sun\nAka,,,Shade"
  "{ancestors}\n{rows.map(row => "{row},Sun").join("\n")}"
}

test "the plants that the newer sheets lack are named before they're dropped" {
  tab = open_small_trial(verdicts: [:kept, :culled, :kept, :waiting])
  choose_sheets(tab, [newer_sheet(["S3,Aka,Line"])], carries_over: true)
  expect tab.texts(css(".dropped p")) == [
    "The new trial lacks 3 seedlings of the open one, whose verdicts and retastes will be erased.",
    "Kept: S1.",
    "Not kept: S2 and S4.",
  ]
  tab.click("Start judging")
  expect places_filled(tab) == "1 of 3 places filled" and tab.is_visible("S3: Kept")
}

test "a retyped name isn't taken for a missing plant" {
  tab = open_small_trial(verdicts: [:kept, :waiting, :kept, :culled])
  retyped = newer_sheet(["s1,Aka,Beni", "S2,Aka,Beni", "Ｓ３,Aka,Line", "s４,Line,"])
  choose_sheets(tab, [retyped], carries_over: true)
  expect tab.count(css(".dropped")) == 0
  tab.click("Start judging")
  expect ["s1: Kept", "S2: Waiting", "Ｓ３: Kept", "s４: Culled"].all(pot => tab.is_visible(pot))
}

const without_wild: [Str] = ["S1,Aka,Beni", "S2,Aka,Beni"]

const warning = "S3 is the last surviving descendant of Wild. If you load these sheets, no seedling will carry anything of this founding variety."

test "dropping a founder's last descendant brings a warning, and declining it changes nothing" {
  set_time_limit(120s)
  tab = open_small_trial(verdicts: [:kept, :waiting, each(Verdict.kept, :waiting), :culled])
  saved = saved_text(tab)
  choose_sheets(tab, [newer_sheet(without_wild)], carries_over: true)
  tab.click("Start judging")
  expect tab.is_visible("Lose Wild from the stock?") and tab.is_visible(warning)
  tab.click("Don't load")
  expect saved_text(tab) == saved
  for target in ["Start judging", "Load anyway"] { tab.click(target) }
  expect tab.count(css("dialog")) == 0 and tab.count(css(".pot")) == 2
  expect tab.is_visible("S1: Kept") and saved_text(tab) != saved
}

test "the warning comes first even if the sheets still have a culled descendant" {
  tab = open_small_trial(verdicts: [:kept, :waiting, :kept, :culled])
  choose_sheets(tab, [newer_sheet(without_wild + ["S4,Line,"])], carries_over: true)
  tab.click("Start judging")
  expect tab.is_visible(warning)
  tab.click("Load anyway")
  expect tab.count(css("dialog")) == 0
  expect tab.is_visible("S4: Culled") and tab.is_visible("S1: Kept")
}

test "a founder that the breeder has already given up isn't asked about again" {
  tab = open_small_trial(verdicts: [:kept, :waiting, :culled, :culled])
  choose_sheets(tab, [newer_sheet(without_wild + ["S3,Aka,Line", "S4,Line,"])], carries_over: true)
  tab.click("Start judging")
  expect tab.count(css("dialog")) == 0
  expect tab.is_visible("S3: Culled") and tab.is_visible("S4: Culled")
}

test "there's no warning if a new seedling carries the founder on" {
  tab = open_small_trial(verdicts: [:kept, :waiting, :kept, :culled])
  choose_sheets(tab, [newer_sheet(without_wild + ["S5,Aka,ＷＩＬＤ"])], carries_over: true)
  tab.click("Start judging")
  expect tab.count(css("dialog")) == 0 and tab.is_visible("S5: Waiting")
}

test "a yes that comes after another tab has judged a card erases nothing" {
  tab = open_small_trial(verdicts: [:kept, :waiting, :kept, :culled])
  other = open_tab("/")
  choose_sheets(tab, [newer_sheet(without_wild)], carries_over: true)
  tab.click("Start judging")
  other.click("Keep")
  tab.click("Load anyway")
  expect tab.is_visible(selection_notice)
  expect places_filled(other) == "3 of 3 places filled"
}

test "verdicts carry over when the browser's storage is full, and undo can't reach back" {
  tab = open_small_trial()
  tab.click("Keep")
  tab.set_storage_full(true)
  choose_sheets(tab, [newer_sheet(["S5,Aka,Beni", "S3,Aka,Line"])], carries_over: true)
  tab.click("Start judging")
  expect tab.is_visible("S5: Waiting") and tab.is_visible("S3: Kept") and tab.is_disabled("Undo")
}

test "Enter can't carry over to fewer places than there are kept plants" {
  tab = open_small_trial(verdicts: [:kept, :waiting, :kept, :waiting])
  choose_sheets(tab, [newer_sheet(["S1,Aka,Beni", "S3,Aka,Line"])], carries_over: true)
  for (places, filled) in [("1", "2 of 3 places filled"), ("2", "2 of 2 places filled")] {
    enter(tab, "Available places", places)
    expect places_filled(tab) == filled
  }
}

// Next to the small trial, S1 is gone, S5 is new, and S2 turns out to be a child of Rare.
const corrected_sheet = """
  name,mother,father,bench,yield
  S5,Aka,Beni,1
  S3,Aka,Beni,1,700
  S4,Aka,Beni,1
  S2,Aka,Rare,2
  Aka,,,1,500
  Aka,,,2
  """

test "verdicts and retastes carry over by name, if there are places for them" {
  tab = open_small_trial(verdicts: [:kept, :waiting, :waiting, :kept])
  tab.click("Add a reading")
  tab.type("Yield (g)", "800")
  for target in ["Add this reading", "Keep"] { tab.click(target) }
  choose_sheets(tab, [corrected_sheet], carries_over: true)
  tab.type("Available places", "1")
  expect tab.is_disabled("Start judging")
  expect tab.is_visible("The 2 plants that are kept need a place each.")
  tab.type("Available places", "2")
  tab.click("Start judging")
  expect places_filled(tab) == "2 of 2 places filled" and tab.is_visible("S5: Waiting")
  tab.click("S3: Kept")
  expect tab.texts(css(".figures strong")) == ["+250 g"]
}

test "a carried cull that now ends a line warns, and declining it keeps the other verdicts" {
  tab = open_small_trial(verdicts: [:waiting, :culled, :kept, :culled])
  choose_sheets(tab, [corrected_sheet], carries_over: true)
  tab.click("Start judging")
  expect tab.has_text(css("dialog"), "S2 is the last surviving descendant of Rare.")
  (answer, verdict) = each(("Don't cull", "Waiting"), ("Cull anyway", "Culled"))
  tab.click(answer)
  expect tab.is_visible("S2: {verdict}")
    and tab.is_visible("S3: Kept")
    and tab.is_visible("S4: Culled")
}

test "no cull is lost if the page is closed while it asks about a carried one" {
  tab = open_small_trial(verdicts: [:waiting, :culled, :kept, :culled])
  choose_sheets(tab, [corrected_sheet], carries_over: true)
  tab.click("Start judging")
  expect tab.is_visible("Lose Rare from the stock?")
  tab.reload()
  expect tab.is_visible("S2: Culled")
}

test "the newer sheets' readings replace the earlier ones, and a retaste is averaged with them" {
  set_time_limit(120s)
  tab = open_three()
  on_card(tab, "A1", "Keep")
  for target in ["A1: Kept", "Add a reading"] { tab.click(target) }
  enter(tab, "Sweetness (°Bx)", "13")
  choose_sheets(tab, [three_sheet.replace("12.0", "10.0")], carries_over: true)
  for target in ["Start judging", "A1: Kept"] { tab.click(target) }
  expect tab.texts(css(".figures strong"))[0] == "+1.5 °Bx"
}

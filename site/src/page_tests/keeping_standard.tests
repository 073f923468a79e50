// Carrying over never changes the standard without saying so first.
import random
import test_tabs { BrowserTab, css }
import ./helpers/load_form { choose_sheets, drop, toggle_carrying_over }
import ./helpers/page { leads_of }
import ./helpers/saves { saved_season, saved_text, store_text }
import ./helpers/trials { open_three, three_sheet }

with test_tabs

// Chk is on one more bench than Std.
const newer_sheet = """
  {three_sheet}
  C2,Cho,Dai,3,11,2,400
  Chk,,,1,12,2,400
  Chk,,,2,12,2,400
  Chk,,,3,12,2,400
  """

fn notices(tab: BrowserTab) -> List<Text> { tab.texts(css(".changed-standard")) }

fn notice_of(earlier: Str, later: Str) -> Text {
  "This changes the standard from {earlier} to {later}, so every lead will be against {later}."
}

test "carrying over keeps the standard, though a second check is on more benches" {
  set_time_limit(120s)
  tab = open_three()
  choose_sheets(tab, [newer_sheet])
  expect tab.value("Standard variety") == "Chk"
  toggle_carrying_over(tab)
  expect tab.value("Standard variety") == "Std" and notices(tab) == []
  tab.click("Start judging")
  expect leads_of(tab, "A1")[0] == "+2.0 °Bx" and leads_of(tab, "C2") == []
}

test "the dialog names both standards if another is chosen, or the sheets lack the open one" {
  set_time_limit(120s)
  tab = open_three()
  has_std = each(true, false)
  rows = newer_sheet.lines().filter(row => has_std or not row.starts_with("Std"))
  choose_sheets(tab, [rows.join("\n")], carries_over: true)
  if has_std { tab.type("Standard variety", "Chk") }
  expect notices(tab) == [notice_of("Std", "Chk")]
  tab.click("Start judging")
  expect leads_of(tab, "A1")[0] == "±0.0 °Bx"
}

type Variety = std | chk | ref

// How a sheet spells each variety that it has, and on how many benches that grows.
type Checks = List<(Variety, Text, Int)>

const sheets: List<Checks> = [
  [(:std, "Std", 2)],
  [(:std, "Std", 2), (:chk, "Chk", 3)],
  [(:chk, "chk", 3), (:std, "ＳＴＤ", 2), (:ref, "Ref", 2)],
  [(:std, "std", 3), (:chk, "CHK", 3)],
  [(:chk, "Chk", 2), (:ref, "Ref", 3)],
  [(:chk, "Chk", 2), (:ref, "Ref", 2)],
]

fn sheet_with(checks: Checks) -> Text {
  var sheet = "name,mother,father,bench\nA1,Std,Beni,1"
  for (_, name, benches) in checks {
    for bench in 1..=benches { sheet += "\n{name},,,{bench}" }
  }

  sheet
}

fn spelling(checks: Checks, variety: Variety?) -> Text? {
  checks.first_where(check => some(check.0) == variety).map(check => check.1)
}

// The breeder's choice comes first, then the open trial's if it's carried over, and then the guess.
fn expected_standard(checks: Checks, picked: Variety?, carried: Variety?) -> Variety? {
  for variety in [picked, carried] {
    if spelling(checks, variety) is not none { return variety }
  }

  widest = checks.filter(check => checks.all(other => other.2 <= check.2))
  if widest is [only] { only.0 } else { none }
}

fn saved_standard(tab: BrowserTab) -> Text { saved_season(tab).selection.trial.standard }

test "in any order of files, ticks and choices, the standard is as shown, and no change is silent" {
  set_time_limit(120s)
  tab = open_three(sheet_with(sheets[0]))
  var rng = random.new(each(1, 2)), open = Variety.std
  for _ in 0..12 {
    earlier = saved_standard(tab)
    var checks = sheets[rng.below(sheets.size)], picked: Variety? = none, is_ticked = false
    choose_sheets(tab, [sheet_with(checks)])
    var standard: Variety? = none
    for _ in 0..=rng.below(6) {
      match rng.below(5) {
        0 => {
          checks = sheets[rng.below(sheets.size)]
          tab.click("Remove 0.csv")
          drop(tab, "0.csv", sheet_with(checks))
        }
        1 => {
          choice = checks.get(rng.below(checks.size + 1))
          name = choice.map(check => check.1) else ""
          if name == tab.value("Standard variety") { continue }
          picked = choice.map(check => check.0)
          tab.type("Standard variety", if choice is none { "Choose one" } else { name })
        }
        else => {
          toggle_carrying_over(tab)
          is_ticked = not is_ticked
        }
      }

      standard = expected_standard(checks, picked, if is_ticked { open } else { none })
      shown = spelling(checks, standard) else ""
      is_changed = is_ticked and standard is not none and standard != open
      expect tab.value("Standard variety") == shown
      expect notices(tab) == if is_changed { [notice_of(earlier, shown)] } else { [] }
    }

    if standard is some(variety) {
      tab.click("Start judging")
      expect saved_standard(tab) == spelling(checks, variety)
      open = variety
    } else {
      tab.click("Cancel")
    }
  }
}

test "a standard that was saved with a download's apostrophe is still the standard" {
  set_time_limit(120s)
  tab = open_three(three_sheet.replace("Std", "007"))
  saved = saved_text(tab) else ""
  store_text(tab, saved.replace(`"007"`, `"'007"`))
  expect saved_standard(tab) == "'007"
  choose_sheets(tab, [newer_sheet.replace("Std", "'007")], carries_over: true)
  expect tab.value("Standard variety") == "007" and notices(tab) == []
}

test "a standard that another tab has changed isn't changed back without a word" {
  set_time_limit(120s)
  tab = open_three(three_sheet.replace("Std", "Ref"))
  theirs = saved_text(tab)
  choose_sheets(tab, [three_sheet])
  tab.click("Start judging")
  choose_sheets(tab, [three_sheet], carries_over: true)
  expect notices(tab) == []
  is_heard = each(true, false)
  store_text(tab, theirs, is_heard: is_heard)
  if not is_heard { tab.click("Start judging") }
  expect saved_standard(tab) == "Ref" and notices(tab) == [notice_of("Ref", "Std")]
}

// The trials that the page tests start from. Their figures can all be worked out by hand.
import json
import test_tabs { BrowserTab, open_tab }
import ../../rules/selection { Places, Selection, Verdict }
import ../../rules/small_trial { small_trial }
import ../../season { Season }
import ../../sheets/intake { assemble }
import ../../sheets/sheet { read_sheet }
import ./crosses_screen { reload_crosses }
import ./load_form { choose_sheets, start_and_keep }
import ./saves { open_saved, store_text }

// The first line of a sheet with every column, and the rows of a standard on two benches.
pub const titles = "name,mother,father,bench,sweetness,firmness,yield"
pub const standards = "Std,,,1,10,2,400\nStd,,,2,10,2,400"

// Each row is a seedling and its parents. They all measure the same, on one bench.
pub fn sheet_of(rows: [Str]) -> Text {
  seedlings = rows.map(row => "{row},1,11,2,500").join("\n")
  "{titles}\n{seedlings}\nStd,,,1,10,2,400"
}

// Opens the Queue on the four seedlings of rules/small_trial.tests.
pub fn open_small_trial(
  verdicts: [Verdict] = [Verdict.waiting; 4],
  places: Places = 3,
) -> BrowserTab {
  var selection = Selection(small_trial(), places)
  expect selection.adopt(verdicts, [0, 1, 2]) == :adopted
  open_saved(Season { selection })
}

// P1 and P2 are full siblings, and their mother is the standard.
pub const two_parentage = "name,mother,father\nP1,Aka,Beni\nP2,Aka,Beni\nAka,,"

pub const two_measurements =
  "name,bench,sweetness,firmness,yield\nAka,1,10,2,500\nAka,2,12,2,500\nP1,1,11,2,500\nP2,2,12.5,2,"

// A1 and A2 are full siblings, which lead by +2.0 and +1.0 °Bx.
pub const three_sheet = """
  name,mother,father,bench,sweetness,firmness,yield
  A1,Aka,Beni,1,12.0,2.40,600
  A2,Aka,Beni,1,11.0,2.00,400
  C1,Cho,Dai,2,13.0,2.50,560
  Std,,,1,10,2,400
  Std,,,2,12,2.2,500
  """

pub fn open_three(sheet: Str = three_sheet, places: Places = 3) -> BrowserTab {
  tab = open_tab("/")
  choose_sheets(tab, [sheet], places: places)
  tab.click("Start judging")
  tab
}

// The cousins' kinships can be seen only with this older parentage. A1 and A2 are sisters, C1 is
// their first cousin, and G1 is related to none of them.
pub const older_sheet = "name,mother,father\nAka,Old1,Old2\nCho,Old1,Old2"

pub const trial_sheet = sheet_of(["A1,Aka,Beni", "A2,Aka,Beni", "C1,Cho,Dai", "G1,Eve,Fuji"])

pub fn open_cousins(kept: [Str]) -> BrowserTab {
  tab = open_tab("/")
  choose_sheets(tab, [older_sheet, trial_sheet], standard: "Std", places: 5)
  start_and_keep(tab, kept)
  tab
}

// A1 and A2 are siblings from opposite crosses, and H1 is their half sibling. C1 and C2 are
// siblings too, and G1 was never measured for firmness.
pub const six_sheet = """
  name,mother,father,bench,sweetness,firmness,yield
  A1,Aka,Beni,1,13.0,2.40,600
  A2,Beni,Aka,1,12.0,2.20,500
  C1,Cho,Dai,1,11.5,2.10,451
  C2,Cho,Dai,1,9.5,1.90,350
  G1,Eve,Fuji,1,11.0,,420
  H1,Aka,Gin,1,10.0,2.00,381
  Std,,,1,10,2,400
  """

pub const first_plan: List<Text> = ["A1 × C1", "A1 × G1", "A2 × C1", "A2 × G1"]

// Opens the Crosses screen with all six kept. The season is saved as it was before there were pins,
// strikes or a cap on families.
pub fn open_six(sheet: Str = six_sheet) -> BrowserTab {
  var selection = Selection(assemble([read_sheet(sheet)], "Std").trial, 6)
  expect selection.adopt([Verdict.kept; 6], []) == :adopted
  rules = `{"limit":0.125,"most_crosses":4,"most_per_parent":2,"allows_unknown_parents":false}`
  tab = open_tab("/")
  store_text(tab, "\{\"selection\":{json.encode(selection)},\"cross_rules\":{rules}}")
  reload_crosses(tab)
  tab
}

pub const seven_sheet = """
  name,mother,father,bench,sweetness,firmness,yield
  A1,Aka,Beni,1,12.0,2.40,600
  A2,Aka,Beni,1,10.0,1.90,380
  A3,Aka,Beni,1,9.5,2.00,450
  A4,Aka,Beni,2,11.0,2.10,520
  C1,Cho,Dai,2,13.0,2.50,560
  C2,Cho,Dai,2,11.5,2.20,450
  C3,Cho,Dai,1,10.4,1.95,400
  Std,,,1,10,2,400
  Std,,,2,12,2.2,500
  """

// Opens the Queue with all seven waiting, and three places.
pub fn open_seven(sheet: Str = seven_sheet) -> BrowserTab {
  open_saved(Season { selection: Selection(assemble([read_sheet(sheet)], "Std").trial, 3) })
}

// Opens the Crosses screen on six kept seedlings. A1 and A2 are siblings from opposite crosses, and
// H1 is their half sibling. C1 and C2 are siblings too, and G1 was never measured for firmness.
import json
import test_tabs { BrowserTab, css, open_tab }
import ../../rules/selection { Selection, Verdict }
import ../../sheets/intake { assemble }
import ../../sheets/sheet { read_sheet }

pub const six_sheet = """
  name,mother,father,bench,sweetness,firmness,yield
  A1,Aka,Beni,1,13.0,2.40,600
  A2,Beni,Aka,1,12.0,2.20,500
  C1,Cho,Dai,1,11.5,2.10,451
  C2,Cho,Dai,1,9.5,1.90,350
  G1,Eve,Fuji,1,11.0,,420
  H1,Aka,Gin,1,10.0,2.00,381
  Std,,,1,10,2,400
  """

pub const first_plan: List<Text> = ["A1 × C1", "A1 × G1", "A2 × C1", "A2 × G1"]

// The season is saved as it was before there were pins, strikes or a cap on families.
pub fn open_six(sheet: Str = six_sheet) -> BrowserTab {
  var selection = Selection(assemble([read_sheet(sheet)], "Std").trial, 6)
  expect selection.adopt([Verdict.kept; 6], []) == :adopted
  rules = `{"limit":0.125,"most_crosses":4,"most_per_parent":2,"allows_unknown_parents":false}`
  tab = open_tab("/")
  tab.store(:unsent, "season", "\{\"selection\":{json.encode(selection)},\"cross_rules\":{rules}}")
  reload(tab)
  tab
}

pub fn reload(tab: BrowserTab) {
  tab.reload()
  tab.click("Crosses")
}

pub fn enter(tab: BrowserTab, field: Str, text: Str) {
  tab.type(field, text)
  tab.press("enter")
}

// A pin has a star after it.
pub fn listed_plan(tab: BrowserTab) -> List<Text> {
  tab.texts(css(".crosses :is(.link, .cross-status)")).chunks(3).map(cross => {
    "{cross[0]} × {cross[1]}{if cross[2] == "Pinned" { "*" } else { "" }}"
  })
}

pub fn listed_holds(tab: BrowserTab) -> List<Text> {
  tab.texts(css(".held :is(b, small)")).chunks(2).map(hold => hold.join(": "))
}

// Fills in "Add a cross", up to its last click.
pub fn choose_cross(tab: BrowserTab, mother: Str, father: Str) {
  tab.click("Add a cross")
  tab.type("Mother", mother)
  tab.type("Father", father)
}

pub fn add_cross(tab: BrowserTab, mother: Str, father: Str) {
  choose_cross(tab, mother, father)
  tab.click("Pin this cross")
}

pub fn listed_strikes(tab: BrowserTab) -> List<Text> { tab.texts(css(".struck b")) }

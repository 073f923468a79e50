// Steps on the Crosses screen, and what it lists.
import test_tabs { BrowserTab, css }

pub fn reload_crosses(tab: BrowserTab) {
  tab.reload()
  tab.click("Crosses")
}

// Each cross with its kinship, as in "A1 C1 0.0625".
pub fn listed_crosses(tab: BrowserTab) -> List<Text> {
  tab.texts(css(".crosses :is(.link, .kinship)")).chunks(3).map(cross => cross.join(" "))
}

// Each cross by name, as in "A1 × C1". A pin has a star after it.
pub fn listed_plan(tab: BrowserTab) -> List<Text> {
  tab.texts(css(".crosses :is(.link, .cross-status)")).chunks(3).map(cross => {
    "{cross[0]} × {cross[1]}{if cross[2] == "Pinned" { "*" } else { "" }}"
  })
}

pub fn listed_holds(tab: BrowserTab) -> List<Text> {
  tab.texts(css(".held :is(b, small)")).chunks(2).map(hold => hold.join(": "))
}

pub fn listed_strikes(tab: BrowserTab) -> List<Text> { tab.texts(css(".struck b")) }

// Fills in "Add a cross", up to its last click.
pub fn choose_cross(tab: BrowserTab, mother: Str, father: Str) {
  tab.click("Add a cross")
  tab.type("Mother", mother)
  tab.type("Father", father)
}

pub fn add_cross(tab: BrowserTab, mother: Str, father: Str) {
  choose_cross(tab, mother, father)
  tab.click("Pin this cross")
}

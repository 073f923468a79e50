// A sheet of three seedlings on two benches. A1 and A2 are full siblings, which lead by +2.0 and
// +1.0 °Bx.
import test_tabs { BrowserTab, css, open_tab }
import ./opening { choose_sheets }

pub const three_sheet = """
  name,mother,father,bench,sweetness,firmness,yield
  A1,Aka,Beni,1,12.0,2.40,600
  A2,Aka,Beni,1,11.0,2.00,400
  C1,Cho,Dai,2,13.0,2.50,560
  Std,,,1,10,2,400
  Std,,,2,12,2.2,500
  """

// Fills in the dialog that loads a trial, with three places, up to its last click.
pub fn open_chosen(sheets: [Text]) -> BrowserTab {
  tab = open_tab("/")
  choose_sheets(tab, sheets)
  tab.type("Available places", "3")
  tab
}

pub fn open_three(sheet: Str = three_sheet) -> BrowserTab {
  tab = open_chosen([sheet])
  tab.click("Start judging")
  tab
}

pub fn toggle_carrying_over(tab: BrowserTab) { tab.click(css("dialog [type=checkbox]")) }

// Opens a waiting seedling's card, and returns the leads that it has.
pub fn leads_of(tab: BrowserTab, name: Str) -> List<Text> {
  tab.click("{name}: Waiting")
  tab.texts(css(".figures strong"))
}

// What the dialog says under each file's name.
pub fn file_notes(tab: BrowserTab) -> List<Text> { tab.texts(css(".chosen-files small")) }

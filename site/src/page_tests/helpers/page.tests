// Steps on the Queue, and on any screen.
import csv
import test_tabs { BrowserTab, css }

pub fn enter(tab: BrowserTab, field: Str, text: Str) {
  tab.type(field, text)
  tab.press("enter")
}

// Opens a waiting seedling's card, and presses one of its buttons.
pub fn on_card(tab: BrowserTab, name: Str, button: Str) {
  tab.click("{name}: Waiting")
  tab.click(button)
}

// Opens a waiting seedling's card, and returns the leads that it has.
pub fn leads_of(tab: BrowserTab, name: Str) -> List<Text> {
  tab.click("{name}: Waiting")
  tab.texts(css(".figures strong"))
}

pub fn card_name(tab: BrowserTab) -> Text { tab.texts(css(".seedling-name")).join("") }

pub fn places_filled(tab: BrowserTab) -> Text { tab.texts(css(".places")).join("") }

// The rows of the latest download, without whatever quotes its writer chose to add.
pub fn downloaded_rows(tab: BrowserTab) -> List<Text> {
  text = tab.downloads().last()?.text() else panic("nothing was downloaded")
  csv.rows(text, ',').map(row => row.join(","))
}

// Presses a screen's "Download CSV", and returns the file.
pub fn download_from(tab: BrowserTab, screen: Str) -> Text {
  for target in [screen, "Download CSV"] { tab.click(target) }
  tab.downloads().last()?.text() else panic("nothing was downloaded")
}

// Opens the page on the small trial, whose figures can all be worked out by hand.
import csv
import json
import test_tabs { BrowserTab, css, open_tab }
import ../../rules/selection { Places, Selection, Verdict }
import ../../rules/small_trial { small_trial }
import ../../season { Season }

pub fn open_small_trial(
  verdicts: [Verdict] = [Verdict.waiting; 4],
  places: Places = 3,
) -> BrowserTab {
  var selection = Selection(small_trial(), places)
  expect selection.adopt(verdicts, [0, 1, 2]) == :adopted
  tab = open_tab("/")
  tab.store(:unsent, "season", json.encode(Season { selection }))
  tab.reload()
  tab
}

// Drops a file on the dialog that loads a trial.
pub fn drop(tab: BrowserTab, name: Str, contents: [u8]) {
  tab.add_file(name, "text/csv", contents)
  tab.drop_files(css(".drop-zone"), [name])
}

pub fn choose_sheets(tab: BrowserTab, sheets: [Text]) {
  tab.click("Load trial")
  for i, sheet in sheets { drop(tab, "{i}.csv", sheet) }
}

pub fn card_name(tab: BrowserTab) -> Text { tab.texts(css(".seedling-name")).join("") }

pub fn places_filled(tab: BrowserTab) -> Text { tab.texts(css(".places")).join("") }

// The rows of the latest download, without whatever quotes its writer chose to add.
pub fn downloaded_rows(tab: BrowserTab) -> List<Text> {
  text = tab.downloads().last()?.text() else panic("nothing was downloaded")
  csv.rows(text, ',').map(row => row.join(","))
}

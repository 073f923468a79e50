// Opens the page on the small trial, whose figures can all be worked out by hand.
import json
import test_tabs { BrowserTab, css, open_tab }
import ./rules/selection { Places, Selection, Verdict }
import ./rules/small_trial { small_trial }
import ./season { Season }

pub fn open_small_trial(
  verdicts: [Verdict] = [Verdict.waiting; 4],
  places: Places = 3,
) -> BrowserTab {
  var selection = Selection(small_trial(), places)
  expect selection.adopt(verdicts, [0, 1, 2]) == :adopted
  tab = open_tab("/")
  tab.store(:unsent, "season", json.encode(Season { selection }))
  tab.reload()
  tab
}

pub fn card_name(tab: BrowserTab) -> Text { tab.texts(css(".seedling-name")).join("") }

pub fn places_filled(tab: BrowserTab) -> Text { tab.texts(css(".places")).join("") }

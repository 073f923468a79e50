// A tab never changes a selection that it hasn't shown.
import json
import test_tabs { BrowserTab, open_tab }
import ./opening { drop, open_small_trial, places_filled }
import ./rules/measures { Reading }
import ./rules/selection { Selection }
import ./rules/small_trial { small_trial }
import ./season { Season }

with test_tabs

const refusal = "Another tab changed the selection, so nothing was done."

test "clearing the verdicts spares one that another tab gave meanwhile" {
  tab = open_small_trial()
  other = open_tab("/")
  for target in ["Settings", "Clear all verdicts"] { tab.click(target) }
  other.click("Keep")
  tab.click("Clear them")
  expect places_filled(other) == "1 of 3 places filled" and tab.is_visible(refusal)
}

const sheet = "name,mother,father,bench\nP1,Aka,Beni,1\nStd,,,1\nStd,,,2"

test "a tab that slept on the sample doesn't erase the trial that another has loaded" {
  tab = open_tab("/")
  tab.click("Load trial")
  drop(tab, "trial.csv", sheet)
  theirs = json.encode(Season { selection: Selection(small_trial(), 2) })
  tab.store(:unsent, "season", theirs, is_heard: false)
  tab.click("Start judging")
  expect tab.stored(:unsent, "season") == theirs
  expect tab.is_visible("This erases the open trial and its verdicts, and can't be undone.")
}

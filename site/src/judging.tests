import test_tabs { css, open_tab }
import ./opening { card_name, open_small_trial, places_filled }

with test_tabs

test "cards arrive best first, a retaste comes back last, and it all outlasts a reload" {
  tab = open_small_trial()
  expect card_name(tab) == "S3"
  tab.click("Retaste")
  expect tab.texts(css(".left-to-judge")) == ["4 left to judge, 1 of them to retaste"]
  tab.click("Keep")
  expect tab.is_visible("Kept S1.")
  tab.click("Cull")
  expect tab.is_visible("Culled S2.")
  tab.click("Cull")
  tab.reload()
  expect card_name(tab) == "S3" and places_filled(tab) == "1 of 3 places filled"
}

test "the queue can go bench by bench" {
  tab = open_small_trial()
  tab.type("Order of the queue", "Bench by bench")
  expect card_name(tab) == "S1"
}

test "nothing more can be kept once the places are full" {
  tab = open_small_trial(places: 1)
  tab.click("Keep")
  expect tab.is_disabled("Keep") and places_filled(tab) == "1 of 1 place filled"
}

test "culling a founder's last descendant brings a warning, which can be heeded or overruled" {
  tab = open_small_trial(verdicts: [:kept, :waiting, :waiting, :culled])
  tab.click("Cull")
  expect tab.has_text(css("dialog"), "S3 is the last surviving descendant of Wild.")
  tab.click("Don't cull")
  tab.click("Cull")
  tab.press("escape")
  expect card_name(tab) == "S3"
  tab.click("Cull")
  tab.click("Cull anyway")
  expect card_name(tab) == "S2"
}

test "a warning that's answered after another tab has moved on changes nothing" {
  tab = open_small_trial(verdicts: [:kept, :waiting, :waiting, :culled])
  other = open_tab("/")
  tab.click("Cull")
  other.click("Keep")
  tab.click("Cull anyway")
  expect tab.is_visible("Another tab changed the selection, so nothing was done.")
  expect places_filled(tab) == "2 of 3 places filled"
}

test "two tabs share the places" {
  tab = open_small_trial(places: 1)
  other = open_tab("/")
  other.click("Keep")
  expect tab.is_disabled("Keep")
}

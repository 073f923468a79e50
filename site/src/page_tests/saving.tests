// A storage that is full, and a save that can't be read.
import test_tabs { css, open_tab }
import ./helpers/load_form { choose_sheets }
import ./helpers/page { card_name, places_filled }
import ./helpers/saves { store_text, unread_text }
import ./helpers/trials { open_small_trial, two_measurements, two_parentage }

with test_tabs

test "when the browser's storage is full, the page says so and the judging goes on" {
  tab = open_small_trial()
  tab.set_storage_full(true)
  tab.click("Keep")
  tab.click("Keep")
  expect places_filled(tab) == "2 of 3 places filled"
  expect tab.screen().contains("save")
}

test "saved work that can't be read isn't passed over in silence" {
  tab = open_tab("/")
  store_text(tab, "damaged")
  tab.reload()
  expect tab.has_text(css(".notice.danger"), "couldn't be read")
  choose_sheets(tab, [two_parentage, two_measurements])
  tab.click("Start judging")
  expect card_name(tab) == "P1" and unread_text(tab) == "damaged"
}

// The bench map, and the list of the founders' descendants.
import test_tabs { css }
import ./helpers/page { card_name, places_filled }
import ./helpers/trials { open_small_trial }

with test_tabs

test "a pot opens its card, where a verdict can be changed, and then the queue goes on" {
  tab = open_small_trial(verdicts: [:kept, :culled, :waiting, :waiting])
  tab.click("S2: Culled")
  expect card_name(tab) == "S2" and tab.is_disabled("Cull")
  tab.click("Keep")
  expect card_name(tab) == "S3" and places_filled(tab) == "2 of 3 places filled"
  tab.click("S1: Kept")
  expect tab.texts(css(".relatives .badge")) == ["S2 0.2500"]
  tab.click("Put back in the queue")
  expect tab.is_visible("S1: Waiting") and places_filled(tab) == "1 of 3 places filled"
}

test "a card can be looked at and left as it is" {
  tab = open_small_trial()
  tab.click("S1: Waiting")
  expect tab.attribute(css(".pot[aria-current]"), "title") == "S1: Waiting"
  tab.click("Close this card")
  expect card_name(tab) == "S3"
}

test "culling a kept last descendant warns too, and the founder is then shown as lost" {
  tab = open_small_trial(verdicts: [:kept, :waiting, :kept, :culled])
  expect tab.texts(css(".founders small"))
    == ["2 kept, 1 to judge", "2 kept, 1 to judge", "1 kept, 0 to judge"]
  tab.click("S3: Kept")
  tab.click("Cull")
  tab.click("Cull anyway")
  expect tab.texts(css(".founders small")) == ["1 kept, 1 to judge", "1 kept, 1 to judge", "Lost"]
}

test "a founder's name opens its next descendant" {
  tab = open_small_trial(verdicts: [:waiting, :waiting, :culled, :waiting])
  expect tab.is_visible("None kept, 1 to judge")
  tab.click("Wild")
  expect card_name(tab) == "S4"
}

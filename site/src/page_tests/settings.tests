// The places, the weights, and clearing the verdicts.
import test_tabs { css, role }
import ./helpers/page { card_name, places_filled }
import ./helpers/trials { open_small_trial }

with test_tabs

test "the places can be lowered to the number kept, and no further" {
  tab = open_small_trial(verdicts: [:kept, :kept, :waiting, :waiting])
  tab.click("Settings")
  tab.type("Available places", "1")
  tab.click("Save")
  expect tab.has_text(role(:alert), "2 plants are kept.")
  tab.type("Available places", "2")
  tab.click("Save")
  expect places_filled(tab) == "2 of 2 places filled"
}

test "undo can't put a plant back in a place that has been taken away" {
  tab = open_small_trial(verdicts: [:kept, :kept, :waiting, :waiting])
  for target in ["S1: Kept", "Cull", "Settings"] { tab.click(target) }
  tab.type("Available places", "1")
  tab.click("Save")
  tab.click("Undo")
  expect places_filled(tab) == "1 of 1 place filled" and tab.is_visible("S1: Culled")
}

test "weights reorder the queue, and can't all be zero" {
  tab = open_small_trial()
  tab.click("Settings")
  for quality in ["sweetness", "firmness", "yield"] { tab.type("Weight of {quality}", "0") }
  tab.click("Save")
  expect tab.is_visible("Give at least one quality some weight.")
  tab.type("Weight of firmness", "2")
  tab.click("Save")
  expect card_name(tab) == "S2" and tab.is_visible("Score 60.0")
}

test "clearing the verdicts asks first, and can be undone" {
  tab = open_small_trial(verdicts: [:kept, :culled, :waiting, :waiting])
  for target in ["Settings", "Clear all verdicts", "Clear them"] { tab.click(target) }
  expect tab.texts(css(".left-to-judge")) == ["4 left to judge"]
  tab.click("Undo")
  expect tab.texts(css(".left-to-judge")) == ["2 left to judge"]
}

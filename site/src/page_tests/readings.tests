// Adding and removing a retaste's readings.
import test_tabs { css, role }
import ./helpers/page { card_name, enter, on_card }
import ./helpers/trials { open_small_trial, open_three }

with test_tabs

test "a retaste is averaged in and fills a gap, and its card stays up though its score falls" {
  tab = open_small_trial()
  tab.click("Add a reading")
  tab.type("Sweetness (°Bx)", "3")
  tab.type("Firmness (N)", "1.5")
  tab.click("Add this reading")
  expect card_name(tab) == "S3"
  expect tab.texts(css(".figures strong")) == ["−2.0 °Bx", "−0.30 N"]
  expect tab.is_visible("700 g, 1st of 1") and tab.is_visible("3rd of 3 in the trial")

  tab.click("Add a reading")
  expect tab.texts(css(".readings span"))
    == ["11.0 °Bx · firmness not measured · 700 g", "3.0 °Bx · 1.50 N · yield not measured"]
  tab.click("Remove retaste 1")
  tab.click("Close")
  expect tab.texts(css(".figures strong")) == ["+2.0 °Bx"]
}

test "a blank or mistyped reading isn't saved, and a half-filled one is dropped on closing" {
  tab = open_small_trial()
  tab.click("Add a reading")
  tab.click("Add this reading")
  expect tab.texts(role(:alert)) == ["Enter at least one measurement."]
  tab.type("Sweetness (°Bx)", "12")
  tab.type("Firmness (N)", "0")
  tab.click("Add this reading")
  expect tab.texts(role(:alert)) == ["Firmness can't be 0. Leave it blank if it wasn't measured."]
  tab.press("escape")
  expect tab.texts(css(".figures strong")) == ["+2.0 °Bx"]
  tab.click("Add a reading")
  expect tab.value("Sweetness (°Bx)") == ""
}

test "a reading can't have a decimal comma" {
  tab = open_three()
  on_card(tab, "A1", "Keep")
  for target in ["A1: Kept", "Add a reading"] { tab.click(target) }
  enter(tab, "Sweetness (°Bx)", "10,5")
  expect tab.texts(role(:alert)) == ["Sweetness “10,5” isn't a number."]
  enter(tab, "Sweetness (°Bx)", "13")
  expect tab.texts(css(".figures strong"))[0] == "+2.5 °Bx"
}

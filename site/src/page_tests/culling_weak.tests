// Culling the weak among the seven seedlings.
import test_tabs { BrowserTab, css, open_tab }
import ./helpers/crosses_screen { add_cross, listed_holds, listed_plan }
import ./helpers/page { on_card }
import ./helpers/saves { saved_text, selection_notice, store_text }
import ./helpers/trials { open_seven, seven_sheet }

with test_tabs

const least_field = css("dialog input")
const cull_button = css("dialog footer .danger")

fn open_dialog() -> BrowserTab {
  tab = open_seven()
  tab.click("Cull the weak")
  tab
}

fn ask_for(tab: BrowserTab, quality: Str, least: Str) {
  tab.type("Quality", quality)
  tab.type(least_field, least)
}

fn named(tab: BrowserTab) -> List<Text> { tab.texts(css(".weaklings span")) }

fn leads(tab: BrowserTab) -> List<Text> { tab.texts(css(".weaklings b")) }

fn summary(tab: BrowserTab) -> List<Text> { tab.texts(css("#weak-summary p")) }

// The seedlings that the bench map shows with this verdict.
fn with_verdict(tab: BrowserTab, label: Str) -> List<Text> {
  names: List<Text> = ["A1", "A2", "A3", "A4", "C1", "C2", "C3"]
  names.filter(name => tab.is_visible("{name}: {label}"))
}

test "it opens on those that are less sweet than the standard, and one press culls them" {
  tab = open_dialog()
  expect named(tab) == ["A4", "A3", "C2"] and leads(tab) == ["−1.0 °Bx", "−0.5 °Bx", "−0.5 °Bx"]
  expect summary(tab) == ["3 waiting seedlings have a lead under ±0.0 °Bx."]
  tab.click("Cull 3 seedlings")
  expect tab.count(css("dialog")) == 0 and tab.is_visible("Culled 3 seedlings.")
  expect with_verdict(tab, "Waiting") == ["A1", "A2", "C1", "C3"]
  tab.reload()
  expect with_verdict(tab, "Waiting") == ["A1", "A2", "C1", "C3"]
  expect with_verdict(tab, "Culled") == ["A3", "A4", "C2"]
}

test "the list follows the least as it's typed" {
  tab = open_dialog()
  tab.type(least_field, "-0,5")
  expect named(tab) == ["A4"] and tab.texts(cull_button) == ["Cull 1 seedling"]
  expect summary(tab) == ["1 waiting seedling has a lead under −0.5 °Bx."]
  tab.type(least_field, "+0.5")
  expect named(tab) == ["A4", "A3", "C2", "A2", "C3"] and not tab.is_disabled(cull_button)
  tab.type(least_field, "-1")
  expect named(tab) == [] and tab.is_disabled(cull_button)
  expect summary(tab) == ["No waiting seedling has a lead under −1.0 °Bx."]
}

test "Escape or Cancel changes nothing, and it opens again at sweetness and 0" {
  tab = open_dialog()
  saved = saved_text(tab)
  ask_for(tab, each("Sweetness", "Yield"), "-1")
  if each(true, false) { tab.press("escape") } else { tab.click("Cancel") }
  expect with_verdict(tab, "Waiting").size == 7 and saved_text(tab) == saved
  tab.click("Cull the weak")
  expect tab.value("Quality") == "sweetness" and tab.value("Least lead (°Bx)") == "0"
}

test "firmness and yield go by their own leads" {
  tab = open_dialog()
  ask_for(tab, "Firmness", "-0.05")
  expect named(tab) == ["A2", "A4"] and leads(tab) == ["−0.10 N", "−0.10 N"]
  ask_for(tab, "Yield", "1")
  expect named(tab) == ["C2", "A2", "C3"] and leads(tab) == ["−50 g", "−20 g", "±0 g"]
  tab.click("Cull 3 seedlings")
  expect with_verdict(tab, "Culled") == ["A2", "C2", "C3"]
}

test "a least that isn't allowed brings a note of what is, and nothing can be culled" {
  tab = open_dialog()
  for (quality, least, step, example) in [
    ("Sweetness", "", "0.1 °Bx", "-0.5"),
    ("Sweetness", "abc", "0.1 °Bx", "-0.5"),
    ("Yield", "0.5", "1 g", "-5"),
    ("Sweetness", "0.25", "0.1 °Bx", "-0.5"),
  ] {
    ask_for(tab, quality, least)
    tab.press_in(least_field, "enter")
    expect summary(tab) == [
      "Give a number no finer than {step}, with a + or a - in front if you like, such as 0 or {example}.",
    ]
    expect named(tab) == [] and tab.is_disabled(cull_button)
    expect tab.attribute(least_field, "aria-invalid") == "true"
  }

  tab.type("Quality", "Firmness")
  expect named(tab) == ["A2", "A4", "C3", "A3", "C2"] and not tab.is_disabled(cull_button)
}

test "a seedling that's kept or set aside is left as it is" {
  tab = open_seven()
  on_card(tab, "A4", "Keep")
  on_card(tab, "C2", "Retaste")
  tab.click("Cull the weak")
  expect named(tab) == ["A3"]
  tab.click("Cull 1 seedling")
  expect with_verdict(tab, "Culled") == ["A3"]
  expect with_verdict(tab, "Kept") == ["A4"] and with_verdict(tab, "To retaste") == ["C2"]
}

test "a reading that was added counts toward the lead" {
  tab = open_seven()
  on_card(tab, "A3", "Add a reading")
  tab.type("Sweetness (°Bx)", "10.5")
  tab.click("Add this reading")
  expect tab.is_visible("A3: Waiting")
  tab.click("Cull the weak")
  expect named(tab) == ["A4", "C2"]
}

test "the cull is one step to undo or redo, and a seedling that's put back stays" {
  tab = open_dialog()
  tab.click("Cull 3 seedlings")
  tab.press("ctrl+z")
  expect tab.is_visible("7 left to judge") and tab.is_disabled("Undo")
  tab.click("Redo")
  expect tab.is_visible("4 left to judge")
  for target in ["A3: Culled", "Put back in the queue"] { tab.click(target) }
  tab.reload()
  expect tab.is_visible("5 left to judge") and with_verdict(tab, "Culled") == ["A4", "C2"]
}

test "a seedling with no lead is counted, and stays" {
  // A3 wasn't tasted, and nor was the standard on A4's, C1's and C2's bench.
  tab = open_seven(sheet: seven_sheet.replace("1,9.5,", "1,,").replace("2,12,", "2,,"))
  tab.click("Cull the weak")
  tab.type(least_field, "1")
  expect summary(tab) == [
    "2 waiting seedlings have a lead under +1.0 °Bx.",
    "4 seedlings whose lead is unknown will stay.",
  ]
  tab.click("Cull 2 seedlings")
  expect with_verdict(tab, "Culled") == ["A2", "C3"]
}

test "a cull that would end a founder's line is warned of, and is made whole or not at all" {
  tab = open_dialog()
  tab.type(least_field, "1.5")
  tab.click("Cull 6 seedlings")
  expect tab.screen().contains("C1, C2 and C3 are the last surviving descendants of Cho and Dai.")
  if each(true, false) { tab.press("escape") } else { tab.click("Don't cull") }
  expect with_verdict(tab, "Waiting").size == 7
  expect tab.value(least_field) == "1.5" and named(tab).size == 6
  for target in ["Cull 6 seedlings", "Cull anyway"] { tab.click(target) }
  expect with_verdict(tab, "Waiting") == ["A1"] and tab.count(css("dialog")) == 0
  tab.press("ctrl+z")
  expect with_verdict(tab, "Waiting").size == 7
}

test "it works with the places full, and leaves the pins alone, even one on a plant that it culls" {
  set_time_limit(120s)
  tab = open_seven()
  for name in ["A1", "A4", "C1"] { on_card(tab, name, "Keep") }
  tab.click("Crosses")
  add_cross(tab, "C1", "A1")
  add_cross(tab, "A4", "C1")
  for target in ["Queue", "A4: Kept", "Put back in the queue"] { tab.click(target) }
  on_card(tab, "A3", "Keep")
  expect tab.is_visible("Cull the rest")
  for target in ["Cull the weak", "Cull 2 seedlings"] { tab.click(target) }
  expect with_verdict(tab, "Culled") == ["A4", "C2"]
  tab.click("Crosses")
  expect listed_plan(tab) == ["C1 × A1*", "A3 × C1"]
  expect listed_holds(tab) == ["A4 × C1: A4 isn't kept."]
}

test "the list follows another tab's verdicts, and so does the cull" {
  (tab, other) = (open_dialog(), open_tab("/"))
  on_card(other, "A4", "Keep")
  on_card(other, "C2", "Retaste")
  expect named(tab) == ["A3"]
  tab.click("Cull 1 seedling")
  expect with_verdict(other, "Culled") == ["A3"] and with_verdict(other, "Kept") == ["A4"]
}

test "a seedling that another tab put back unheard isn't culled until it has been named" {
  tab = open_seven()
  all_waiting = saved_text(tab)
  on_card(tab, "A3", "Cull")
  tab.click("Cull the weak")
  store_text(tab, all_waiting, is_heard: false)
  tab.click("Cull 2 seedlings")
  expect tab.is_visible(selection_notice)
  expect saved_text(tab) == all_waiting and named(tab) == ["A4", "A3", "C2"]
}

test "a plant that another tab keeps while the warning is up isn't culled" {
  (tab, other) = (open_dialog(), open_tab("/"))
  tab.type(least_field, "1.5")
  tab.click("Cull 6 seedlings")
  on_card(other, "A4", "Keep")
  tab.click("Cull anyway")
  expect with_verdict(other, "Culled") == [] and named(tab) == ["A3", "C2", "A2", "C3", "C1"]
}

test "it all works by keyboard, and the queue's own keys do nothing in the dialog" {
  set_time_limit(120s)
  tab = open_seven()
  on_card(tab, "C1", "Keep")
  tab.press_in("Cull the weak", "enter")
  expect tab.is_focused("Quality")

  // These come before any typing, which the browser's own Ctrl+Z would take back.
  for key in ["tab", "tab", "k", "c", "r", "ctrl+z"] { tab.press(key) }
  expect with_verdict(tab, "Waiting").size == 6 and tab.is_focused(css(".weaklings"))
  for key in ["shift+tab", "shift+tab", "down", "tab", "-", "0", ",", "0", "5"] { tab.press(key) }
  for _ in 0..3 { tab.press("tab") }
  expect named(tab) == ["A2", "A4"] and tab.is_focused(cull_button)
  tab.press("enter")
  expect with_verdict(tab, "Culled") == ["A2", "A4"] and tab.is_focused("Cull the weak")
}

test "Enter in the field culls, but an Enter that's held from opening the dialog doesn't" {
  set_time_limit(120s)
  tab = open_seven()
  tab.focus("Cull the weak")
  tab.key_down("enter")
  for _ in 0..3 { tab.key_repeat("enter") }
  tab.key_up("enter")
  expect named(tab).size == 3 and with_verdict(tab, "Culled") == []
  tab.press_in(least_field, "enter")
  expect with_verdict(tab, "Culled") == ["A3", "A4", "C2"]
}

test "a double click culls only what a single one does" {
  set_time_limit(120s)
  tab = open_seven()
  tab.resize(360, 640)
  tab.double_click("Cull the weak")
  expect with_verdict(tab, "Culled") == []
  tab.double_click("Cull 3 seedlings")
  expect with_verdict(tab, "Waiting") == ["A1", "A2", "C1", "C3"]
}

test "on a phone, the sample's long list leaves the button in sight, and the field stays put" {
  set_time_limit(120s)
  tab = open_tab("/")
  tab.resize(320, 640)
  tab.click("Cull the weak")
  (field, button) = (tab.bounding_box(least_field), tab.bounding_box(cull_button))
  expect named(tab).size == 62 and button.y + button.height <= 640.0
  tab.type(least_field, "-")
  expect tab.bounding_box(least_field).y == field.y
}

test "a long name fits a phone" {
  set_time_limit(120s)
  tab = open_seven(sheet: seven_sheet.replace("A4", "Tochiotome_selection_2026_0001_bench_2"))
  tab.resize(320, 640)
  tab.click("Cull the weak")
  expect not tab.overflows_horizontally(each(css("dialog"), css(".weaklings")))
}

test "the keyboard goes on from the field after a warning is heeded, and undoes one that's overruled" {
  set_time_limit(120s)
  tab = open_dialog()
  tab.type(least_field, "1.5")
  for key in ["enter", "enter"] { tab.press(key) }
  expect with_verdict(tab, "Culled") == [] and tab.is_focused(least_field)
  for key in ["enter", "tab", "enter"] { tab.press(key) }
  expect with_verdict(tab, "Waiting") == ["A1"] and tab.is_focused("Cull the weak")
  tab.press("ctrl+z")
  expect with_verdict(tab, "Culled") == []
}

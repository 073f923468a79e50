// Keeping, culling and retasting, the warning about a founder, and undo.
import test_tabs { css, open_tab, wait }
import ./helpers/page { card_name, on_card, places_filled }
import ./helpers/saves { saved_text, selection_notice }
import ./helpers/trials { open_small_trial, open_three }

with test_tabs

test "cards arrive best first, a retaste comes back last, and it all outlasts a reload" {
  tab = open_small_trial()
  expect card_name(tab) == "S3"
  tab.click("Retaste")
  expect tab.texts(css(".left-to-judge")) == ["4 left to judge, 1 of them to retaste"]
  tab.click("Keep")
  expect tab.is_visible("Kept S1.")
  tab.click("Cull")
  expect tab.is_visible("Culled S2.")
  tab.click("Cull")
  tab.reload()
  expect card_name(tab) == "S3" and places_filled(tab) == "1 of 3 places filled"
}

test "the queue can go bench by bench" {
  tab = open_small_trial()
  tab.type("Order of the queue", "Bench by bench")
  expect card_name(tab) == "S1"
}

test "nothing more can be kept once the places are full" {
  tab = open_small_trial(places: 1)
  tab.click("Keep")
  expect tab.is_disabled("Keep") and places_filled(tab) == "1 of 1 place filled"
}

test "culling a founder's last descendant brings a warning, which can be heeded or overruled" {
  tab = open_small_trial(verdicts: [:kept, :waiting, :waiting, :culled])
  tab.click("Cull")
  expect tab.has_text(css("dialog"), "S3 is the last surviving descendant of Wild.")
  tab.click("Don't cull")
  tab.click("Cull")
  tab.press("escape")
  expect card_name(tab) == "S3"
  tab.click("Cull")
  tab.click("Cull anyway")
  expect card_name(tab) == "S2"
}

test "a warning that's answered after another tab has moved on changes nothing" {
  tab = open_small_trial(verdicts: [:kept, :waiting, :waiting, :culled])
  other = open_tab("/")
  tab.click("Cull")
  other.click("Keep")
  tab.click("Cull anyway")
  expect tab.is_visible(selection_notice)
  expect places_filled(tab) == "2 of 3 places filled"
}

test "two tabs share the places" {
  tab = open_small_trial(places: 1)
  other = open_tab("/")
  other.click("Keep")
  expect tab.is_disabled("Keep")
}

test "undo brings a card back, and redo judges it again" {
  tab = open_small_trial()
  expect tab.is_disabled("Undo")
  tab.click("Keep")
  tab.click("Cull")
  tab.click("Undo")
  expect card_name(tab) == "S1" and tab.is_visible("S1: Waiting")
  tab.press("ctrl+z")
  expect card_name(tab) == "S3" and places_filled(tab) == "0 of 3 places filled"
  tab.click("Redo")
  expect tab.is_visible("S3: Kept")
}

test "Ctrl+Z frees a place, and Ctrl+Shift+Z fills it again" {
  tab = open_three(places: 1)
  on_card(tab, "A1", "Keep")
  tab.press("ctrl+z")
  expect places_filled(tab) == "0 of 1 place filled"
  tab.press("ctrl+shift+z")
  expect places_filled(tab) == "1 of 1 place filled"
}

test "an undo that would cull a last descendant warns, and stays on offer if it's declined" {
  tab = open_small_trial(verdicts: [:waiting, :waiting, :culled, :culled])
  tab.click("S3: Culled")
  tab.click("Put back in the queue")
  tab.click("Undo")
  tab.click("Don't cull")
  expect tab.is_visible("S3: Waiting")
  tab.click("Undo")
  tab.click("Cull anyway")
  expect tab.is_visible("S3: Culled")
}

test "undo can't erase another tab's verdict" {
  tab = open_small_trial()
  tab.click("Keep")
  open_tab("/").click("Keep")
  expect tab.is_disabled("Undo")
}

test "the notice that the places are full shows once, and again after it has gone" {
  set_time_limit(120s)
  tab = open_small_trial(verdicts: [:kept, :waiting, :waiting, :waiting], places: 1)
  for _ in 0..8 { tab.press("k") }
  expect tab.count(css(".toast")) == 1
  tab.click("Dismiss")
  tab.press("k")
  expect tab.count(css(".toast")) == 1
  tab.hover("Settings")
  wait(10s)
  expect tab.count(css(".toast")) == 0
  tab.press("k")
  expect tab.count(css(".toast"), showing: "Every place is taken.") == 1
}

test "keys judge one card each, even if they're held, and can't overfill the places" {
  tab = open_small_trial(places: 1)
  tab.press("k")
  tab.press("k")
  expect tab.is_visible("Every place is taken. Release a kept plant first.")
  tab.key_down("c")
  tab.key_repeat("c")
  tab.key_up("c")
  tab.press("r")
  expect ["S3: Kept", "S1: Culled", "S2: To retaste", "S4: Waiting"].all(pot => tab.is_visible(pot))
}

test "a double click culls the card that's up, and not the next one too" {
  tab = open_small_trial()
  tab.double_click("Cull")
  expect tab.is_visible("S3: Culled") and tab.is_visible("S1: Waiting")
}

test "a double click saves just what one click does, wherever something else takes its place" {
  set_time_limit(120s)
  target = each("Keep", "Retaste", "Cull", "Remove retaste 1")
  var saved = List<Text?>()
  for is_double in [false, true] {
    tab = open_small_trial()
    for amount in ["800", "900"] {
      tab.click("Add a reading")
      tab.type("Yield (g)", amount)
      tab.click("Add this reading")
    }

    if not tab.is_visible(target) { tab.click("Add a reading") }
    if is_double { tab.double_click(target) } else { tab.click(target) }
    saved.push(saved_text(tab))
    tab.close()
  }

  expect saved[0] == saved[1]
}

test "hurried keys can't get past the warning" {
  tab = open_small_trial(verdicts: [:kept, :waiting, :waiting, :culled])
  for key in ["c", "c", "k", "enter"] { tab.press(key) }
  expect tab.count(css("dialog")) == 0 and tab.is_visible("S3: Waiting")
}

test "culling the rest names the last descendants among them, and is undone in one step" {
  tab = open_small_trial(verdicts: [:kept, :waiting, :waiting, :retaste(1)], places: 1)
  tab.click("Cull the rest")
  expect tab.is_visible("Cull the remaining 3 seedlings?")
  tab.click("Cull them")
  expect tab.has_text(css("dialog"), "S3 and S4 are the last surviving descendants of Wild.")
  tab.click("Cull anyway")
  expect tab.is_visible("Every seedling has been judged.")
  tab.click("Undo")
  expect tab.texts(css(".left-to-judge")) == ["3 left to judge, 1 of them to retaste"]
}

test "culling the rest spares a plant that another tab kept meanwhile" {
  tab = open_small_trial(verdicts: [:waiting, :waiting, :kept, :waiting], places: 1)
  other = open_tab("/")
  tab.click("Cull the rest")
  for target in ["S3: Kept", "Retaste", "Keep"] { other.click(target) }
  tab.click("Cull them")
  expect tab.is_visible("S1: Kept")
}

test "the last card says that it's a retaste, and the end leads on to the crosses" {
  tab = open_small_trial(verdicts: [:kept, :culled, :retaste(1), :culled])
  expect tab.texts(css(".verdict")) == ["To retaste"]
  tab.click("Keep")
  tab.press("c")
  expect tab.is_visible("You kept 2 of 4.")
  expect tab.attribute(css(".final-mix .color-0"), "title") == "Aka 50%"
  tab.click("Plan the crosses")
  expect tab.is_visible("Next season's crosses")
}

// What loading sheets does to the pins and the strikes.
import test_tabs { BrowserTab, css, open_tab }
import ./helpers/crosses_screen { add_cross, listed_holds, listed_plan, listed_strikes }
import ./helpers/load_form { choose_sheets }
import ./helpers/page { enter }
import ./helpers/saves { plan_notice, saved_text, store_text }
import ./helpers/trials { open_six, six_sheet }

with test_tabs

fn open_planned() -> BrowserTab {
  tab = open_six()
  tab.click("Strike out A2 × G1")
  add_cross(tab, "H1", "C2")
  add_cross(tab, "C1", "A1")
  tab
}

fn clear_verdicts(tab: BrowserTab) {
  for target in ["Settings", "Clear all verdicts", "Clear them"] { tab.click(target) }
}

fn without(sheet: Str, name: Str) -> Text {
  sheet.lines().filter(line => not line.starts_with("{name},")).join("\n")
}

test "carrying over takes pins and strikes along by name, and names each pin that will go" {
  set_time_limit(120s)
  tab = open_planned()
  newer = without(six_sheet, "C2").replace("A1,", "a1,")
  choose_sheets(tab, [newer], standard: "Std", carries_over: true)
  expect tab.is_visible("This pin will go: H1 × C2.")
  for target in ["Start judging", "Crosses"] { tab.click(target) }
  expect listed_plan(tab) == ["C1 × a1*", "a1 × G1", "A2 × C1", "G1 × H1"]
  expect listed_holds(tab) == [] and listed_strikes(tab) == ["A2 × G1"]

  corrected = newer.replace("C1,Cho,Dai", "C1,Cho,Beni")
  choose_sheets(tab, [corrected], standard: "Std", carries_over: true)
  for target in ["Start judging", "Crosses"] { tab.click(target) }
  expect listed_holds(tab) == ["C1 × a1: Their kinship of 0.1250 is at or over the limit."]
  expect listed_plan(tab) == ["a1 × G1", "C1 × G1", "C1 × H1"]
}

test "a strike holds when newer sheets list its plants the other way round" {
  set_time_limit(120s)
  tab = open_planned()
  lines = six_sheet.lines()
  backward = "{lines[0]}\n{lines[1..].reversed().join("\n")}"
  choose_sheets(tab, [backward], standard: "Std", carries_over: true)
  for target in ["Start judging", "Crosses"] { tab.click(target) }
  expect listed_plan(tab) == ["H1 × C2*", "C1 × A1*", "G1 × A1", "C1 × A2"]
  enter(tab, "Crosses wanted", "15")
  expect listed_plan(tab)[4..] == ["C2 × A2", "H1 × G1"] and listed_strikes(tab) == ["A2 × G1"]
}

test "a pin that's on hold is named too, and so is one whose plant has become a parent" {
  set_time_limit(120s)
  tab = open_planned()
  clear_verdicts(tab)
  newer = without(six_sheet, "C2").replace("A2,Beni", "A2,A1")
  choose_sheets(tab, [newer], standard: "Std", carries_over: true)
  expect tab.is_visible("These pins will go: H1 × C2 and C1 × A1.")
}

test "pins or strikes alone are work, which isn't erased without a yes" {
  set_time_limit(120s)
  tab = open_six()
  (controls, counts) = each(
    ("Pin A1 × C1,Pin A2 × G1", "2 pins"),
    ("Strike out A1 × C1", "1 struck-out cross"),
    ("Strike out A1 × C1,Pin A2 × G1", "1 pin and 1 struck-out cross"),
  )
  for control in controls.split(',') { tab.press_in(control, "enter") }
  clear_verdicts(tab)
  saved = saved_text(tab)
  choose_sheets(tab, [six_sheet], standard: "Std")
  tab.click("Start judging")
  expect tab.is_visible(
    "It has 0 kept, 0 culled and 0 set aside, and {counts}. This can't be undone."
  )
  tab.click("Don't load")
  expect saved_text(tab) == saved
  for target in ["Start judging", "Erase and load", "Crosses"] { tab.click(target) }
  expect listed_holds(tab) == [] and listed_strikes(tab) == []
}

test "the sample goes without a question, but the dialog says that its pins go too" {
  set_time_limit(120s)
  tab = open_tab("/")
  for target in ["Crosses", "Pin A-08 × A-12"] { tab.click(target) }
  choose_sheets(tab, [six_sheet], standard: "Std")
  expect tab.is_visible("This erases the sample, with your 1 pin.")
  for target in ["Start judging", "Crosses"] { tab.click(target) }
  expect tab.count(css("dialog")) == 0 and listed_holds(tab) == []
}

test "a yes doesn't cover a pin that another tab made after the question" {
  set_time_limit(120s)
  (tab, other) = (open_six(), open_tab("/"))
  choose_sheets(tab, [six_sheet], standard: "Std")
  tab.click("Start judging")
  for target in ["Crosses", "Pin A2 × G1"] { other.click(target) }
  tab.click("Erase and load")
  expect tab.is_visible(plan_notice) and listed_plan(other)[0] == "A2 × G1*"
}

test "a tab that missed a pin doesn't carry over without it, and its verdicts leave it alone" {
  set_time_limit(120s)
  tab = open_six()
  before = saved_text(tab)
  add_cross(tab, "H1", "C2")
  theirs = saved_text(tab)
  store_text(tab, before)
  choose_sheets(tab, [without(six_sheet, "C2")], standard: "Std", carries_over: true)
  store_text(tab, theirs, is_heard: false)
  tab.click("Start judging")
  expect saved_text(tab) == theirs and tab.is_visible(plan_notice)
  expect tab.is_visible("This pin will go: H1 × C2.")

  for target in ["Cancel", "Queue", "A2: Kept"] { tab.click(target) }
  store_text(tab, before)
  store_text(tab, theirs, is_heard: false)
  for target in ["Cull", "Crosses"] { tab.click(target) }
  expect listed_plan(tab)[0] == "H1 × C2*" and tab.is_visible("5 of 6 places filled")
}

test "a saved pin of a plant that isn't there, or a pair that's saved twice, isn't believed" {
  tab = open_planned()
  saved = saved_text(tab) else ""
  damaged = each(`{"mother":6,"father":3}`, `{"mother":0,"father":2}`, `{"mother":4,"father":1}`)
  store_text(tab, saved.replace(`{"mother":5,"father":3}`, damaged))
  tab.reload()
  expect tab.has_text(css(".notice"), "couldn't be read")
}

// Names match across case and width alone.
import test_tabs { css, open_tab }
import ./helpers/load_form { choose_sheets, file_notes }
import ./helpers/page { leads_of, on_card }
import ./helpers/trials { open_three, three_sheet }

with test_tabs

fn with_sisters(first: Str, second: Str) -> Text {
  three_sheet.replace("A1", first).replace("A2", second)
}

test "a circled or raised digit makes another seedling than a plain one does" {
  set_time_limit(120s)
  (first, second) = each(("26-1①", "26-11"), ("F1²", "F12"))
  tab = open_three(with_sisters(first, second))
  expect tab.count(css(".pot")) == 3
  expect leads_of(tab, first)[0] == "+2.0 °Bx" and leads_of(tab, second)[0] == "+1.0 °Bx"
}

test "another case, width or encoding of an accent is the same seedling" {
  set_time_limit(120s)
  (first, second) = each(("E-12", "ｅ－１２"), ("ﾍﾞﾆ", "ベニ"), ("K\u{e9}", "Ke\u{301}"))
  tab = open_three(with_sisters(first, second))
  expect tab.count(css(".pot")) == 2 and leads_of(tab, first)[0] == "+1.5 °Bx"
}

test "a yield with a circled digit is refused" {
  tab = open_tab("/")
  choose_sheets(tab, [three_sheet.replace("600", "600①")], places: 3)
  expect file_notes(tab) == ["Line 2: Yield “600①” isn't a number."]
  expect tab.is_disabled("Start judging")
}

test "a yield at full width is read" {
  tab = open_three(three_sheet.replace("600", "６００"))
  expect leads_of(tab, "A1")[2] == "+200 g"
}

test "carrying over doesn't give 26-11's cull to 26-1①" {
  set_time_limit(120s)
  tab = open_three(with_sisters("A1", "26-11"))
  on_card(tab, "26-11", "Cull")
  choose_sheets(tab, [with_sisters("A1", "26-1①")], carries_over: true)
  expect tab.is_visible("Not kept: 26-11.")
  tab.click("Start judging")
  expect tab.is_visible("26-1①: Waiting")
}

test "the offspring of 26-1① aren't shown as 26-11's" {
  set_time_limit(120s)
  parentage = "name,mother,father\n26-11,Eve,Fuji"
  tab = open_tab("/")
  choose_sheets(tab, [parentage, three_sheet.replace("A1,Aka", "A1,26-1①")], places: 3)
  for target in ["Start judging", "A1: Waiting"] { tab.click(target) }
  expect tab.texts(css(".origin")) == ["26-1① × Beni · Bench 1"]
}

// Carrying over never changes the standard without saying so first.
import test_tabs { BrowserTab, css }
import ./three_seedlings { choose_files, leads_of, open_three, three_sheet, toggle_carrying_over }

with test_tabs

// Chk is on one more bench than Std.
const newer_sheet = """
  {three_sheet}
  C2,Cho,Dai,3,11,2,400
  Chk,,,1,12,2,400
  Chk,,,2,12,2,400
  Chk,,,3,12,2,400
  """

fn notices(tab: BrowserTab) -> List<Text> { tab.texts(css(".changed-standard")) }

fn notice_of(earlier: Str, later: Str) -> Text {
  "This changes the standard from {earlier} to {later}, so every lead will be against {later}."
}

test "carrying over keeps the standard, though a second check is on more benches" {
  set_time_limit(120s)
  tab = open_three()
  choose_files(tab, [newer_sheet])
  expect tab.value("Standard variety") == "Chk"
  toggle_carrying_over(tab)
  expect tab.value("Standard variety") == "Std" and notices(tab) == []
  tab.click("Start judging")
  expect leads_of(tab, "A1")[0] == "+2.0 °Bx" and leads_of(tab, "C2") == []
}

test "the dialog names both standards if another is chosen, or the sheets lack the open one" {
  set_time_limit(120s)
  tab = open_three()
  has_std = each(true, false)
  rows = newer_sheet.lines().filter(row => has_std or not row.starts_with("Std"))
  choose_files(tab, [rows.join("\n")])
  toggle_carrying_over(tab)
  if has_std { tab.type("Standard variety", "Chk") }
  expect notices(tab) == [notice_of("Std", "Chk")]
  tab.click("Start judging")
  expect leads_of(tab, "A1")[0] == "±0.0 °Bx"
}

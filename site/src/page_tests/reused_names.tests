// Last season's plant doesn't lend its parents to a new one of the same name.
import test_tabs { css, open_tab }
import ./helpers/load_form { choose_sheets, findings }
import ./helpers/trials { three_sheet }

with test_tabs

fn parentage_with(parents: Str) -> Text { "name,mother,father\nA-01,{parents}" }

fn sheet_with(parents: Str) -> Text { "{three_sheet}\nA-01,{parents},1,12,2,500" }

test "a plant that's open pollinated in one file, and has parents in another, is refused" {
  set_time_limit(120s)
  files = [parentage_with("Aka,Beni"), sheet_with(each("OP,OP", "0,0", "自然交雑,"))]
  tab = open_tab("/")
  choose_sheets(tab, if each(true, false) { files } else { files.reversed() }, places: 3)
  expect findings(tab) == ["A-01 is listed twice, with different parents."]
  expect tab.is_disabled("Start judging")
}

test "a gap gives way to the other row, and so agrees with OP" {
  set_time_limit(120s)
  (older, newer, cross) = each(("Aka,Beni", ",", "Aka × Beni"), ("Eve,", "Eve,OP", "Eve × unknown"))
  tab = open_tab("/")
  choose_sheets(tab, [parentage_with(older), sheet_with(newer)], places: 3)
  for target in ["Start judging", "A-01: Waiting"] { tab.click(target) }
  expect tab.texts(css(".origin")) == ["{cross} · Bench 1"]
}

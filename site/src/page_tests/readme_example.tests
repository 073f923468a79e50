// The worked example in README.md, step by step. Change the two together.
import test_tabs { css, open_tab }
import ./helpers/crosses_screen { listed_crosses }
import ./helpers/load_form { choose_sheets, findings }
import ./helpers/page { card_name, downloaded_rows }
import ./helpers/trials { three_sheet }

with test_tabs

test "a small sheet becomes a keep list and a cross" {
  set_time_limit(120s)
  tab = open_tab("/")
  choose_sheets(tab, [three_sheet], places: 2)
  expect findings(tab)[0] == "3 seedlings on 2 benches, from 4 founding varieties."
  expect tab.value("Standard variety") == "Std"
  tab.click("Start judging")

  expect card_name(tab) == "A1"
  expect tab.texts(css(".figures strong")) == ["+2.0 °Bx", "+0.40 N", "+200 g"]
  tab.click("Keep")

  expect card_name(tab) == "C1" and tab.texts(css(".figures strong"))[0] == "+1.0 °Bx"
  expect tab.is_visible("Broadens the stock's ancestry")
  tab.click("Keep")

  expect card_name(tab) == "A2" and tab.is_visible("Narrows the stock's ancestry")
  expect tab.is_disabled("Keep")
  tab.click("Cull")

  tab.click("Keep list")
  expect tab.texts(css("tbody .link")) == ["A1", "C1"]

  tab.click("Crosses")
  expect listed_crosses(tab) == ["A1 C1 0.0000"]
  for target in ["Pin A1 × C1", "Download CSV"] { tab.click(target) }
  expect downloaded_rows(tab) == [
    "mother,father,kinship,sweetness lead,firmness lead,yield lead,score,status",
    "A1,C1,0.0000,1.5,0.35,130,55.2,Pinned",
  ]
  expect tab.downloads()[0].text().lines()[1] == "A1,C1,0.0000,1.5,0.35,130,55.2,Pinned"
}

// Parents that are unknown, open pollinated or selfed.
import test_tabs { open_tab, role }
import ./helpers/crosses_screen { listed_crosses }
import ./helpers/load_form { choose_sheets, file_notes, findings, start_and_keep }
import ./helpers/page { enter }
import ./helpers/trials { older_sheet, open_small_trial, sheet_of, three_sheet }

with test_tabs

test "a selfed seedling has its mother's kin twice over" {
  set_time_limit(120s)
  tab = open_small_trial()
  sheets = [older_sheet, sheet_of(["S1,Aka,Self", "C1,Cho,Dai"])]
  choose_sheets(tab, sheets, standard: "Std", places: 5)
  expect findings(tab)[0] == "2 seedlings on 1 bench, from 3 founding varieties."
  start_and_keep(tab, ["S1", "C1"])
  tab.click("Crosses")
  expect listed_crosses(tab) == []
  enter(tab, "Kinship limit", "0.2")
  expect listed_crosses(tab) == ["S1 C1 0.1250"]
}

test "a mother written as self is refused, with its line" {
  tab = open_small_trial()
  choose_sheets(tab, [sheet_of(["C1,Cho,Dai", "S1,self,Aka"])])
  expect file_notes(tab)
    == ["Line 3: A mother can't be “self”. Give her name, and write “self” as the father."]
  expect tab.is_disabled("Start judging")
}

test "an open-pollinated seedling isn't crossed until the box is ticked" {
  set_time_limit(120s)
  tab = open_small_trial()
  sheet = sheet_of(["N1,Eve,ＯＰ", "N2,Fuji,なし", "A1,Aka,Beni"])
  choose_sheets(tab, [sheet], standard: "Std", places: 5)
  expect findings(tab)[0] == "3 seedlings on 1 bench, from 4 founding varieties."
  expect findings(tab).has("A parent is unknown: N1, N2.")
  start_and_keep(tab, ["N1", "N2", "A1"])
  tab.click("Crosses")
  expect listed_crosses(tab) == []
  tab.click(role(:checkbox))
  expect listed_crosses(tab).size == 3
}

test "the dialog names five seedlings with an unknown parent, and counts the rest" {
  (count, rest) = each((5, ""), (7, " and 2 more"))
  rows = List.filled_by(count, i => "N{i + 1},Aka,OP,1,11,2,400")
  tab = open_tab("/")
  choose_sheets(tab, ["{three_sheet}\n{rows.join("\n")}"])
  expect findings(tab).has("A parent is unknown: N1, N2, N3, N4, N5{rest}.")
}

test "an unknown grandparent brings no caution" {
  set_time_limit(120s)
  tab = open_tab("/")
  choose_sheets(tab, [three_sheet, "name,mother,father\nAka,Eve,OP"], places: 3)
  expect findings(tab) == [
    "3 seedlings on 2 benches, from 4 founding varieties.",
    "Named only as a parent, so taken as a founding variety: Eve, Beni, Cho, Dai.",
  ]
  start_and_keep(tab, ["A1", "C1"])
  tab.click("Crosses")
  expect listed_crosses(tab) == ["A1 C1 0.0000"] and tab.count(role(:checkbox)) == 0
}

import test_tabs { BrowserTab, css }
import ../cousins { fill_in, listed_crosses, older_sheet, start_and_keep, trial_sheet }
import ../opening { drop, open_small_trial }

with test_tabs

fn open_picker() -> BrowserTab {
  tab = open_small_trial()
  tab.click("Load trial")
  tab
}

test "a second parentage.csv takes the first one's place only if the breeder says so" {
  set_time_limit(120s)
  (answer, kinship) = each(("Keep both", "0.0625"), ("Replace", "0.0000"))
  tab = open_picker()
  for sheet in [older_sheet, trial_sheet] { drop(tab, "parentage.csv", sheet) }
  tab.click(answer)
  fill_in(tab)
  start_and_keep(tab, ["A1", "C1"])
  tab.click("Crosses")
  expect listed_crosses(tab) == ["A1 C1 {kinship}"]
}

test "choosing the same file twice asks nothing, and lists it once" {
  tab = open_picker()
  for _ in 0..2 { drop(tab, "parentage.csv", older_sheet) }
  expect tab.count(css("dialog")) == 1
  expect tab.texts(css(".chosen-files li")) == ["parentage.csv 2 rows of parentage."]
}

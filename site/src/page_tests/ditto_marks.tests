// A ditto mark or a spreadsheet's error is never loaded as a name.
import test_tabs { css, open_tab }
import ./helpers/load_form { choose_sheets, drop, file_notes, findings }
import ./helpers/saves { saved_text }
import ./helpers/trials { three_sheet }

with test_tabs

fn with_second_row(start: Str) -> Text { three_sheet.replace("A2,Aka,Beni,1", start) }

test "a ditto mark or a spreadsheet's error is refused, with its line and its cell" {
  set_time_limit(120s)
  tab = open_tab("/")
  choose_sheets(tab, [], places: 3)
  for (row, cell) in [
    ("A2,\u{3003},\u{3003},1", "mother is “\u{3003}”"),
    ("A2,\u{3003},Beni,1", "mother is “\u{3003}”"),
    ("A2,↑,Beni,1", "mother is “↑”"),
    ("A2,同,Beni,1", "mother is “同”"),
    ("A2,同上,Beni,1", "mother is “同上”"),
    ("A2,Ditto,Beni,1", "mother is “Ditto”"),
    ("A2,#REF!,Beni,1", "mother is “#REF!”"),
    ("A2,#NAME?,Beni,1", "mother is “#NAME?”"),
    (`A2,"""",Beni,1`, `mother is “"”`),
    ("\u{3003},Aka,Beni,1", "name is “\u{3003}”"),
    ("A2,Aka,\u{3003},1", "father is “\u{3003}”"),
    ("A2,Aka,Beni,\u{3003}", "bench is “\u{3003}”"),
  ] {
    drop(tab, "trial.csv", with_second_row(row))
    expect file_notes(tab) == ["Line 3: The {cell}. Write it out in full."]
    expect tab.is_disabled("Start judging")
  }
}

test "on a phone, the refusal isn't cut short" {
  set_time_limit(120s)
  tab = open_tab("/")
  choose_sheets(tab, [with_second_row("A2,#NAME?,Beni,1")], places: 3)
  tab.resize(360, 740)
  expect file_notes(tab) == ["Line 3: The mother is “#NAME?”. Write it out in full."]
  expect not tab.overflows_horizontally(css(".chosen-files small"))
}

test "a name that's only like one of those is a founding variety, and #N/A is a gap" {
  set_time_limit(120s)
  (mother, founders) = each(("#12", 5), ("同心", 5), ("”", 5), ("々", 5), ("仝", 5), ("#N/A", 4))
  tab = open_tab("/")
  choose_sheets(tab, [with_second_row("A2,{mother},Beni,1")], places: 3)
  expect findings(tab)[0] == "3 seedlings on 2 benches, from {founders} founding varieties."
  expect findings(tab).has("A parent is unknown: A2.") == (mother == "#N/A")
  tab.click("Start judging")
  expect tab.count(css(".pot")) == 3
}

test "a column that isn't read may hold anything" {
  set_time_limit(120s)
  noted = three_sheet
    .replace("yield", "yield,notes")
    .replace("2.00,400", "2.00,400,\u{3003}")
    .replace("560", "560,#REF!")
  saves = [three_sheet, noted].map(sheet => {
    tab = open_tab("/")
    choose_sheets(tab, [sheet], places: 3)
    tab.click("Start judging")
    expect tab.count(css(".pot")) == 3
    saved_text(tab)
  })

  expect saves[0] == saves[1]
}

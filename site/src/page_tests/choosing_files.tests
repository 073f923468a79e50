// Choosing two files that have one name, or rows for the same plants.
import random
import test_tabs { BrowserTab, css, open_tab }
import ./helpers/crosses_screen { listed_crosses }
import ./helpers/load_form { choose_sheets, drop, file_notes, start_and_keep }
import ./helpers/page { leads_of }
import ./helpers/trials { older_sheet, open_small_trial, three_sheet, trial_sheet }

with test_tabs

fn open_picker() -> BrowserTab {
  tab = open_small_trial()
  tab.click("Load trial")
  tab
}

test "a second parentage.csv takes the first one's place only if the breeder says so" {
  set_time_limit(120s)
  (answer, kinship) = each(("Keep both", "0.0625"), ("Replace", "0.0000"))
  tab = open_picker()
  for sheet in [older_sheet, trial_sheet] { drop(tab, "parentage.csv", sheet) }
  tab.click(answer)
  tab.type("Standard variety", "Std")
  tab.type("Available places", "5")
  start_and_keep(tab, ["A1", "C1"])
  tab.click("Crosses")
  expect listed_crosses(tab) == ["A1 C1 {kinship}"]
}

test "choosing the same file twice asks nothing, and lists it once" {
  tab = open_picker()
  for _ in 0..2 { drop(tab, "parentage.csv", older_sheet) }
  expect tab.count(css("dialog")) == 1
  expect tab.texts(css(".chosen-files li")) == ["parentage.csv 2 rows of parentage."]
}

// Files with the same `rows` differ only in ways that aren't read. Those with none can't be read.
data Contents { text: Str, rows: Int?, summary: Str }

const contents = [
  Contents { text: older_sheet, rows: 1, summary: "2 rows of parentage." },
  Contents {
    text: "name;father;mother\r\nCho;Old2;Old1\r\nAka;Old2;Old1\r\n",
    rows: 1,
    summary: "2 rows of parentage.",
  },
  Contents { text: "name,mother,father\nAka,Old1,Old2", rows: 2, summary: "1 row of parentage." },
  Contents { text: "name,mother,father\nAka,Old1,Old3", rows: 3, summary: "1 row of parentage." },
  Contents { text: "name,bench,yield\nA1,1,500", rows: 4, summary: "1 row of measurements." },
  Contents { text: "name,bench,yield\nA1,1,600", rows: 5, summary: "1 row of measurements." },
  Contents {
    text: "name,bench,yield\nA1,1,600\nA1,1,600",
    rows: 6,
    summary: "2 rows of measurements.",
  },
  Contents { text: "bench", rows: none, summary: "Line 1: There's no “name” column." },
]

fn labels(tab: BrowserTab) -> List<Text> {
  summaries = file_notes(tab)
  rows = tab.texts(css(".chosen-files li"))
  List.filled_by(rows.size, i => rows[i][..rows[i].size - summaries[i].size].trim())
}

test "in any run of choices, rows that were read go only when the breeder says so" {
  set_time_limit(120s)
  tab = open_picker()
  var rng = random.new(each(1, 2)), listed = List<(Str, Contents)>()
  for _ in 0..60 {
    if rng.below(10) < listed.size - 2 {
      at = rng.below(listed.size)
      tab.click("Remove {labels(tab)[at]}")
      _ = listed.remove(at)
    } else {
      (name, file) = (["a.csv", "a.csv", "b.csv"][rng.below(3)], contents[rng.below(contents.size)])
      drop(tab, name, file.text)
      others =
        listed.filter(it => it.0 != name or (it.1.rows is not none and it.1.rows != file.rows))
      if others.size == listed.size and listed.find_last_where(it => it.0 == name) is some(latest) {
        answer = ["Replace", "Keep both", "Keep both", "escape"][rng.below(4)]
        expect tab.is_visible("Replace {labels(tab)[latest]}?")
        if answer == "escape" { tab.press(answer) } else { tab.click(answer) }
        if answer == "Replace" { _ = listed.remove(latest) }
        if answer != "escape" { listed.push((name, file)) }
      } else {
        listed = others + [(name, file)]
      }
    }

    expect tab.count(css("dialog")) == 1
    expect file_notes(tab) == listed.map(it => Text(it.1.summary))
    shown = labels(tab)
    expect Set.of(shown).size == listed.size
    for i, label in shown { expect label.starts_with(listed[i].0) }
  }
}

test "files of one name that come faster than the answers are each asked about" {
  set_time_limit(120s)
  tab = open_picker()
  drop(tab, "p.csv", older_sheet)
  tab.add_file("p.csv", "text/csv", trial_sheet)
  tab.add_file("q.csv", "text/csv", older_sheet)
  tab.drop_files(css(".drop-zone"), ["p.csv", "p.csv", "p.csv", "p.csv", "q.csv"])
  for _ in 0..2 { tab.press("escape") }
  expect labels(tab) == ["p.csv"]

  // Enter takes the answer that loses nothing, and the last copy then has the same rows.
  tab.press("enter")
  expect labels(tab) == ["p.csv", "p.csv (2)", "q.csv"] and tab.count(css("dialog")) == 1
}

test "a corrected sheet that's chosen beside the old one, under another name, is averaged with it" {
  tab = open_tab("/")
  choose_sheets(tab, [three_sheet, three_sheet.replace("12.0", "10.0")], places: 3)
  tab.click("Start judging")
  expect leads_of(tab, "A1")[0] == "+1.0 °Bx"
}

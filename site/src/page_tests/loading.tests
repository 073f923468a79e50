// Loading a trial from its sheets.
import test_tabs { css, open_tab }
import ./helpers/load_form { choose_sheets, drop, file_notes, findings }
import ./helpers/page { card_name, download_from, places_filled }
import ./helpers/trials {
  open_small_trial, open_three, three_sheet, titles, two_measurements, two_parentage,
}

with test_tabs

test "two sheets become the trial, and undo can't reach back into the old one" {
  tab = open_small_trial()
  tab.click("Keep")
  tab.click("Load trial")
  drop(tab, "p.csv", two_parentage)
  expect findings(tab) == ["Add the measurements too."] and tab.is_disabled("Start judging")
  drop(tab, "m.csv", two_measurements)
  expect findings(tab) == [
    "2 seedlings on 2 benches, from 2 founding varieties.",
    "Named only as a parent, so taken as a founding variety: Beni.",
    "Yield wasn't measured: P2.",
  ]
  tab.type("Available places", "1")
  for target in ["Start judging", "Erase and load"] { tab.click(target) }
  expect tab.is_disabled("Undo")
  tab.reload()

  // P2 is sweeter, but it grew on the sweeter bench.
  expect card_name(tab) == "P1" and places_filled(tab) == "0 of 1 place filled"
}

test "a faulty file blocks the start until it's chosen again, and canceling changes nothing" {
  tab = open_small_trial()
  tab.click("Load trial")
  drop(tab, "p.csv", two_parentage)
  drop(tab, "m.csv", two_measurements.replace("12.5", "12..5"))
  expect tab.is_visible("Line 5: Sweetness “12..5” isn't a number.")
    and tab.is_disabled("Start judging")
  drop(tab, "m.csv", two_measurements)
  expect tab.is_enabled("Start judging")
  tab.click("Cancel")
  expect card_name(tab) == "S3"
}

test "with one bench, the breeder has to name the standard" {
  tab = open_small_trial()
  choose_sheets(tab, ["name,mother,father,bench,yield\nP1,Aka,Beni,1,0\nAka,,,1,500"])
  expect findings(tab) == ["Choose the standard variety."]
  tab.type("Standard variety", "Aka")
  tab.click("Start judging")
  expect tab.texts(css(".figures strong")) == ["−500 g"]
}

test "Shift JIS is read, and a workbook is turned away" {
  tab = open_small_trial()
  tab.click("Load trial")
  mother_and_father: [u8] = [0x95, 0xea, ',', 0x95, 0x83]
  drop(tab, "p.csv", concat(["name,", mother_and_father, "\nP1,Aka,Beni"]))
  drop(tab, "m.xlsx", ['P', 'K', 3, 4, 0, 0xff])
  expect file_notes(tab)
    == ["1 row of parentage.", "It isn't a CSV file. In Excel, save it as “CSV UTF-8”."]
}

test "the dash that Japanese Excel saves is an unknown parent, and not a founding variety" {
  tab = open_small_trial()
  tab.click("Load trial")
  dash: [u8] = [0x81, 0x5c]
  drop(tab, "p.csv", concat([two_parentage, "\nP3,Aka,", dash]))
  drop(tab, "m.csv", "{two_measurements}\nP3,1,11,2,500")
  expect findings(tab)[0] == "3 seedlings on 2 benches, from 2 founding varieties."
  expect findings(tab).has("A parent is unknown: P3.")
}

test "the page opens on the sample, whose example files load as they are" {
  tab = open_tab("/")
  expect tab.has_text(css(".notice"), "made-up") and places_filled(tab) == "8 of 24 places filled"
  for target in ["Load trial", "parentage", "measurements"] { tab.click(target) }
  for file in tab.downloads() { drop(tab, file.name, file.body) }
  tab.click("Start judging")
  expect tab.count(css(".notice")) == 0 and tab.is_visible("240 left to judge")
}

test "a sheet gives the same seedlings under the columns' other titles" {
  set_time_limit(120s)
  others = each(
    "個体番号,種子親,花粉親,ベンチ,糖度,硬度,収量",
    "id,female,male,bench,brix,firmness,yield",
    "seedling,seed parent,pollen parent,bench,sweetness,firmness,yield",
  )
  usual = download_from(open_three(), "Seedlings")
  expect usual.lines().size == 4
  expect download_from(open_three(three_sheet.replace(titles, others)), "Seedlings") == usual
}

test "a file is summed up, with the columns that aren't read" {
  tab = open_tab("/")
  choose_sheets(tab, [three_sheet.replace(titles, "{titles},notes")])
  expect file_notes(tab)
    == ["5 rows of parentage and 5 rows of measurements. Columns not read: notes."]
}

test "a file of just the titles can't be loaded" {
  tab = open_tab("/")
  choose_sheets(tab, [titles])
  expect file_notes(tab) == ["It has no rows."] and findings(tab) == ["Add the parentage too."]
  expect tab.is_disabled("Start judging")
}

// Loading a trial from its sheets.
import test_tabs { BrowserTab, css, open_tab, role }
import ./helpers/crosses_screen { add_cross, listed_crosses, listed_plan }
import ./helpers/load_form { choose_sheets, drop, file_notes, findings, start_and_keep }
import ./helpers/page { card_name, downloaded_rows, enter, places_filled }
import ./helpers/saves { store_text, unread_text }
import ./helpers/trials { older_sheet, open_small_trial, sheet_of }

with test_tabs

const parentage = "name,mother,father\nP1,Aka,Beni\nP2,Aka,Beni\nAka,,"

const measurements =
  "name,bench,sweetness,firmness,yield\nAka,1,10,2,500\nAka,2,12,2,500\nP1,1,11,2,500\nP2,2,12.5,2,"

test "two sheets become the trial, and undo can't reach back into the old one" {
  tab = open_small_trial()
  tab.click("Keep")
  tab.click("Load trial")
  drop(tab, "p.csv", parentage)
  expect findings(tab) == ["Add the measurements too."] and tab.is_disabled("Start judging")
  drop(tab, "m.csv", measurements)
  expect findings(tab) == [
    "2 seedlings on 2 benches, from 2 founding varieties.",
    "Named only as a parent, so taken as a founding variety: Beni.",
    "Yield wasn't measured: P2.",
  ]
  tab.type("Available places", "1")
  for target in ["Start judging", "Erase and load"] { tab.click(target) }
  expect tab.is_disabled("Undo")
  tab.reload()

  // P2 is sweeter, but it grew on the sweeter bench.
  expect card_name(tab) == "P1" and places_filled(tab) == "0 of 1 place filled"
}

test "a faulty file blocks the start until it's chosen again, and canceling changes nothing" {
  tab = open_small_trial()
  tab.click("Load trial")
  drop(tab, "p.csv", parentage)
  drop(tab, "m.csv", measurements.replace("12.5", "12..5"))
  expect tab.is_visible("Line 5: Sweetness “12..5” isn't a number.")
    and tab.is_disabled("Start judging")
  drop(tab, "m.csv", measurements)
  expect tab.is_enabled("Start judging")
  tab.click("Cancel")
  expect card_name(tab) == "S3"
}

test "with one bench, the breeder has to name the standard" {
  tab = open_small_trial()
  choose_sheets(tab, ["name,mother,father,bench,yield\nP1,Aka,Beni,1,0\nAka,,,1,500"])
  expect findings(tab) == ["Choose the standard variety."]
  tab.type("Standard variety", "Aka")
  tab.click("Start judging")
  expect tab.texts(css(".figures strong")) == ["−500 g"]
}

test "Shift JIS is read, and a workbook is turned away" {
  tab = open_small_trial()
  tab.click("Load trial")
  mother_and_father: [u8] = [0x95, 0xea, ',', 0x95, 0x83]
  drop(tab, "p.csv", concat(["name,", mother_and_father, "\nP1,Aka,Beni"]))
  drop(tab, "m.xlsx", ['P', 'K', 3, 4, 0, 0xff])
  expect file_notes(tab)
    == ["1 row of parentage.", "It isn't a CSV file. In Excel, save it as “CSV UTF-8”."]
}

test "the dash that Japanese Excel saves is an unknown parent, and not a founding variety" {
  tab = open_small_trial()
  tab.click("Load trial")
  dash: [u8] = [0x81, 0x5c]
  drop(tab, "p.csv", concat([parentage, "\nP3,Aka,", dash]))
  drop(tab, "m.csv", "{measurements}\nP3,1,11,2,500")
  expect findings(tab)[0] == "3 seedlings on 2 benches, from 2 founding varieties."
  expect findings(tab).has("A parent is unknown: P3.")
}

test "a selfed seedling has its mother's kin twice over" {
  set_time_limit(120s)
  tab = open_small_trial()
  sheets = [older_sheet, sheet_of(["S1,Aka,Self", "C1,Cho,Dai"])]
  choose_sheets(tab, sheets, standard: "Std", places: 5)
  expect findings(tab)[0] == "2 seedlings on 1 bench, from 3 founding varieties."
  start_and_keep(tab, ["S1", "C1"])
  tab.click("Crosses")
  expect listed_crosses(tab) == []
  enter(tab, "Kinship limit", "0.2")
  expect listed_crosses(tab) == ["S1 C1 0.1250"]
}

test "a mother written as self is refused, with its line" {
  tab = open_small_trial()
  choose_sheets(tab, [sheet_of(["C1,Cho,Dai", "S1,self,Aka"])])
  expect file_notes(tab)
    == ["Line 3: A mother can't be “self”. Give her name, and write “self” as the father."]
  expect tab.is_disabled("Start judging")
}

test "an open-pollinated seedling isn't crossed until the box is ticked" {
  set_time_limit(120s)
  tab = open_small_trial()
  sheet = sheet_of(["N1,Eve,ＯＰ", "N2,Fuji,なし", "A1,Aka,Beni"])
  choose_sheets(tab, [sheet], standard: "Std", places: 5)
  expect findings(tab)[0] == "3 seedlings on 1 bench, from 4 founding varieties."
  expect findings(tab).has("A parent is unknown: N1, N2.")
  start_and_keep(tab, ["N1", "N2", "A1"])
  tab.click("Crosses")
  expect listed_crosses(tab) == []
  tab.click(role(:checkbox))
  expect listed_crosses(tab).size == 3
}

test "the page opens on the sample, whose example files load as they are" {
  tab = open_tab("/")
  expect tab.has_text(css(".notice"), "made-up") and places_filled(tab) == "8 of 24 places filled"
  for target in ["Load trial", "parentage", "measurements"] { tab.click(target) }
  for file in tab.downloads() { drop(tab, file.name, file.body) }
  tab.click("Start judging")
  expect tab.count(css(".notice")) == 0 and tab.is_visible("240 left to judge")
}

test "saved work that can't be read isn't passed over in silence" {
  tab = open_tab("/")
  store_text(tab, "damaged")
  tab.reload()
  expect tab.has_text(css(".notice.danger"), "couldn't be read")
  choose_sheets(tab, [parentage, measurements])
  tab.click("Start judging")
  expect card_name(tab) == "P1" and unread_text(tab) == "damaged"
}

// Next to the small trial, S1 is gone, S5 is new, and S2 turns out to be a child of Rare.
const corrected_sheet = """
  name,mother,father,bench,yield
  S5,Aka,Beni,1
  S3,Aka,Beni,1,700
  S4,Aka,Beni,1
  S2,Aka,Rare,2
  Aka,,,1,500
  Aka,,,2
  """

test "verdicts and retastes carry over by name, if there are places for them" {
  tab = open_small_trial(verdicts: [:kept, :waiting, :waiting, :kept])
  tab.click("Add a reading")
  tab.type("Yield (g)", "800")
  for target in ["Add this reading", "Keep"] { tab.click(target) }
  choose_sheets(tab, [corrected_sheet], carries_over: true)
  tab.type("Available places", "1")
  expect tab.is_disabled("Start judging")
  expect tab.is_visible("The 2 plants that are kept need a place each.")
  tab.type("Available places", "2")
  tab.click("Start judging")
  expect places_filled(tab) == "2 of 2 places filled" and tab.is_visible("S5: Waiting")
  tab.click("S3: Kept")
  expect tab.texts(css(".figures strong")) == ["+250 g"]
}

test "a carried cull that now ends a line warns, and declining it keeps the other verdicts" {
  tab = open_small_trial(verdicts: [:waiting, :culled, :kept, :culled])
  choose_sheets(tab, [corrected_sheet], carries_over: true)
  tab.click("Start judging")
  expect tab.has_text(css("dialog"), "S2 is the last surviving descendant of Rare.")
  (answer, verdict) = each(("Don't cull", "Waiting"), ("Cull anyway", "Culled"))
  tab.click(answer)
  expect tab.is_visible("S2: {verdict}")
    and tab.is_visible("S3: Kept")
    and tab.is_visible("S4: Culled")
}

test "no cull is lost if the page is closed while it asks about a carried one" {
  tab = open_small_trial(verdicts: [:waiting, :culled, :kept, :culled])
  choose_sheets(tab, [corrected_sheet], carries_over: true)
  tab.click("Start judging")
  expect tab.is_visible("Lose Rare from the stock?")
  tab.reload()
  expect tab.is_visible("S2: Culled")
}

const titles = "name,mother,father,bench,sweetness,firmness,yield"
const standards = "Std,,,1,10,2,400\nStd,,,2,10,2,400"

const season_one = """
  {titles}
  26-1,Aka,Beni,1,11,2,500
  26-2,Aka,Beni,1,12,2,500
  E-12,Cho,Dai,2,12,2,500
  007,Cho,Dai,2,10,2,500
  {standards}
  """

// N1 and N2 are double first cousins.
const season_two = "{titles}\nN1,26-1,E-12,1,11,2,500\nN2,26-2,007,2,12,2,500\n{standards}"

fn download_from(tab: BrowserTab, screen: Str) -> Text {
  for target in [screen, "Download CSV"] { tab.click(target) }
  tab.downloads().last()?.text() else panic("nothing was downloaded")
}

fn keep_all_of_season_one() -> BrowserTab {
  tab = open_small_trial(places: 4)
  choose_sheets(tab, [season_one])
  for target in ["Start judging", "Keep", "Keep", "Keep", "Keep"] { tab.click(target) }
  tab
}

test "a download marks the names that a spreadsheet would change" {
  tab = keep_all_of_season_one()
  _ = download_from(tab, "Keep list")
  expect downloaded_rows(tab)[1..].map(row => "{row.cut(',').0}")
    == ["'26-2", "'E-12", "'26-1", "'007"]
}

test "last season's keep list, or rows pasted from it, gives the offspring their kinship" {
  tab = keep_all_of_season_one()
  keep_list = download_from(tab, "Keep list")
  pasted: Text = "name,mother,father\n'26-1,Aka,Beni\n'26-2,Aka,Beni\n'E-12,Cho,Dai\n'007,Cho,Dai"
  choose_sheets(tab, [each(keep_list, pasted), season_two])
  expect findings(tab)[0] == "2 seedlings on 2 benches, from 4 founding varieties."
  for target in ["Start judging", "Erase and load", "Keep", "Keep", "Crosses"] { tab.click(target) }
  expect tab.has_text(css(".tally"), "No pair is known to be under the limit.")
  expect tab.count(css(".crosses li")) == 0
  enter(tab, "Kinship limit", "0.13")
  expect tab.texts(css(".crosses :is(.link, .kinship)")) == ["N1", "N2", "0.1250"]
}

test "the plants on last season's keep list aren't taken for founders" {
  tab = keep_all_of_season_one()
  choose_sheets(tab, [download_from(tab, "Keep list"), season_two])
  for target in ["Start judging", "Erase and load", "N1: Waiting", "Cull"] { tab.click(target) }
  expect tab.count(css("dialog")) == 0 and tab.is_visible("N1: Culled")
  tab.click("Cull")
  expect tab.has_text(
    css("dialog"),
    "N2 is the last surviving descendant of Aka, Beni, Cho and Dai.",
  )
}

// The row of an ancestor whose parents are all there, half there or missing.
fn ancestor_row(name: Str, parents: [Str], known: Int) -> Text {
  if known == 0 { "" } else { "{name},{parents[..known].join(",")}" }
}

test "each ancestor that had more parents in the open trial is named, whoever it was there" {
  set_time_limit(120s)
  tab = open_small_trial()
  for of_line in 0..=2 {
    for of_seedling in 0..=2 {
      older = [
        ancestor_row("ＬＩＮＥ", ["Wild", "Beni"], of_line),
        ancestor_row("s3", ["Aka", "Cho"], of_seedling),
      ]
      choose_sheets(tab, ["{titles}\nN1,Line,S3,1\n{older.join("\n")}\n{standards}"])
      notice = tab.texts(css(".forgotten")).join("").replace("ＬＩＮＥ", "Line").replace("s3", "S3")
      expect notice.contains("Line") == (of_line < 2) and notice.contains("S3") == (of_seedling < 2)
      tab.click("Cancel")
    }
  }
}

test "verdicts carry over to the downloaded list of seedlings" {
  tab = keep_all_of_season_one()
  choose_sheets(tab, [download_from(tab, "Seedlings"), "{titles}\n{standards}"], carries_over: true)
  tab.click("Start judging")
  expect places_filled(tab) == "4 of 4 places filled"
}

test "a download that's loaded shows the same names, and downloads as the same file" {
  bench_standards = "Std,,,1-2,10,2,400\nStd,,,3-4,10,2,400"
  seedlings = "=A1,25-3,25-4,1-2,11,2,500\nP2,'Akihime',Beni,3-4,12,2,500"
  tab = open_small_trial()
  choose_sheets(tab, ["{titles}\n{seedlings}\n{bench_standards}"])
  tab.click("Start judging")
  downloaded = download_from(tab, "Seedlings")
  choose_sheets(tab, [downloaded, "{titles}\n{bench_standards}"])
  tab.click("Start judging")
  for (name, origin, lead) in [
    ("P2", "'Akihime' × Beni · Bench 3-4", "+2.0 °Bx"),
    ("=A1", "25-3 × 25-4 · Bench 1-2", "+1.0 °Bx"),
  ] {
    tab.click("{name}: Waiting")
    expect card_name(tab) == name and tab.texts(css(".origin")) == [origin]
    expect tab.texts(css(".figures strong"))[0] == lead
  }

  expect download_from(tab, "Seedlings") == downloaded
}

fn large_sheet() -> Text {
  var sheet = "name,mother,father,bench,yield\n"
  for i in 30..200 {
    sheet += "Line {i},Line {i * 7 % 29},Line {i - 1 - i % 20}\n"
  }

  for bench in 0..20 { sheet += "Standard,,,{bench},500\n" }
  for i in 0..1000 {
    sheet += "P{i},Line {150 + i % 50},Line {100 + i % 40},{i / 50},{i}\n"
  }

  sheet
}

test "a thousand seedlings with a deep pedigree can be judged, crossed and carried over" {
  set_time_limit(120s)
  tab = open_small_trial(places: 40)
  choose_sheets(tab, [large_sheet()])
  tab.click("Start judging")
  for _ in 0..41 { tab.press("k") }

  // P960 and up are kept. P958 and P959 both score 65.9, and a tie keeps the sheet's order.
  expect card_name(tab) == "P958" and places_filled(tab) == "40 of 40 places filled"
  tab.click("Keep list")
  expect tab.count(css("tbody .link")) == 40
  tab.click("Crosses")
  expect tab.count(css(".crosses li")) == 12
  enter(tab, "Kinship limit", "1")
  for mother in ["P999", "P998"] { add_cross(tab, mother, "P960") }
  choose_sheets(tab, [large_sheet().replace("P999,", "Q1,").replace("P", "ｐ")], carries_over: true)
  expect tab.is_visible("Kept: P999.") and tab.is_visible("This pin will go: P999 × P960.")
  tab.click("Start judging")
  expect places_filled(tab) == "39 of 40 places filled"
  tab.click("Crosses")
  expect listed_plan(tab).filter(cross => cross.ends_with("*")) == ["ｐ998 × ｐ960*"]
}

test "the weak can be culled from a thousand seedlings" {
  set_time_limit(120s)
  tab = open_small_trial()
  choose_sheets(tab, [large_sheet()])
  for target in ["Start judging", "Cull the weak"] { tab.click(target) }
  tab.type("Quality", "Yield")
  tab.type("Least lead (g)", "400")
  expect tab.texts(css(".weaklings span")) == List.filled_by(900, i => "P{i}")
  tab.click("Cull 900 seedlings")
  expect tab.is_visible("100 left to judge")
}

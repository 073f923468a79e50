// Loading what the page has downloaded, as next season's parentage or as the same trial.
import test_tabs { BrowserTab, css }
import ./helpers/load_form { choose_sheets, findings }
import ./helpers/page { card_name, download_from, downloaded_rows, enter, places_filled }
import ./helpers/trials { open_small_trial, standards, titles }

with test_tabs

const season_one = """
  {titles}
  26-1,Aka,Beni,1,11,2,500
  26-2,Aka,Beni,1,12,2,500
  E-12,Cho,Dai,2,12,2,500
  007,Cho,Dai,2,10,2,500
  {standards}
  """

// N1 and N2 are double first cousins.
const season_two = "{titles}\nN1,26-1,E-12,1,11,2,500\nN2,26-2,007,2,12,2,500\n{standards}"

fn keep_all_of_season_one() -> BrowserTab {
  tab = open_small_trial(places: 4)
  choose_sheets(tab, [season_one])
  for target in ["Start judging", "Keep", "Keep", "Keep", "Keep"] { tab.click(target) }
  tab
}

test "a download marks the names that a spreadsheet would change" {
  tab = keep_all_of_season_one()
  _ = download_from(tab, "Keep list")
  expect downloaded_rows(tab)[1..].map(row => "{row.cut(',').0}")
    == ["'26-2", "'E-12", "'26-1", "'007"]
}

test "last season's keep list, or rows pasted from it, gives the offspring their kinship" {
  tab = keep_all_of_season_one()
  keep_list = download_from(tab, "Keep list")
  pasted: Text = "name,mother,father\n'26-1,Aka,Beni\n'26-2,Aka,Beni\n'E-12,Cho,Dai\n'007,Cho,Dai"
  choose_sheets(tab, [each(keep_list, pasted), season_two])
  expect findings(tab)[0] == "2 seedlings on 2 benches, from 4 founding varieties."
  for target in ["Start judging", "Erase and load", "Keep", "Keep", "Crosses"] { tab.click(target) }
  expect tab.has_text(css(".tally"), "No pair is known to be under the limit.")
  expect tab.count(css(".crosses li")) == 0
  enter(tab, "Kinship limit", "0.13")
  expect tab.texts(css(".crosses :is(.link, .kinship)")) == ["N1", "N2", "0.1250"]
}

test "the plants on last season's keep list aren't taken for founders" {
  tab = keep_all_of_season_one()
  choose_sheets(tab, [download_from(tab, "Keep list"), season_two])
  for target in ["Start judging", "Erase and load", "N1: Waiting", "Cull"] { tab.click(target) }
  expect tab.count(css("dialog")) == 0 and tab.is_visible("N1: Culled")
  tab.click("Cull")
  expect tab.has_text(
    css("dialog"),
    "N2 is the last surviving descendant of Aka, Beni, Cho and Dai.",
  )
}

test "verdicts carry over to the downloaded list of seedlings" {
  tab = keep_all_of_season_one()
  choose_sheets(tab, [download_from(tab, "Seedlings"), "{titles}\n{standards}"], carries_over: true)
  tab.click("Start judging")
  expect places_filled(tab) == "4 of 4 places filled"
}

test "a download that's loaded shows the same names, and downloads as the same file" {
  bench_standards = "Std,,,1-2,10,2,400\nStd,,,3-4,10,2,400"
  seedlings = "=A1,25-3,25-4,1-2,11,2,500\nP2,'Akihime',Beni,3-4,12,2,500"
  tab = open_small_trial()
  choose_sheets(tab, ["{titles}\n{seedlings}\n{bench_standards}"])
  tab.click("Start judging")
  downloaded = download_from(tab, "Seedlings")
  choose_sheets(tab, [downloaded, "{titles}\n{bench_standards}"])
  tab.click("Start judging")
  for (name, origin, lead) in [
    ("P2", "'Akihime' × Beni · Bench 3-4", "+2.0 °Bx"),
    ("=A1", "25-3 × 25-4 · Bench 1-2", "+1.0 °Bx"),
  ] {
    tab.click("{name}: Waiting")
    expect card_name(tab) == name and tab.texts(css(".origin")) == [origin]
    expect tab.texts(css(".figures strong"))[0] == lead
  }

  expect download_from(tab, "Seedlings") == downloaded
}

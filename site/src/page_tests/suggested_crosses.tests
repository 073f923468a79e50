// The suggested crosses, the kinship limit that they keep to, and their chart.
import random
import test_tabs { BrowserTab, css, role, wait }
import ../rules/kinship { Kinship }
import ./helpers/crosses_screen { listed_crosses }
import ./helpers/page { downloaded_rows, enter }
import ./helpers/trials { open_cousins, open_small_trial }

with test_tabs

fn open_crosses() -> BrowserTab {
  tab = open_small_trial(verdicts: [:kept, :kept, :kept, :kept], places: 4)
  tab.click("Crosses")
  tab
}

test "the crosses follow the limit, which is remembered" {
  tab = open_crosses()
  expect listed_crosses(tab) == []
    and tab.has_text(css(".tally"), "No pair is known to be under the limit.")
  enter(tab, "Kinship limit", "0.25")
  tab.reload()
  tab.click("Crosses")
  expect listed_crosses(tab) == ["S1 S3 0.1875", "S2 S3 0.1875"]
  expect tab.is_visible("Pairs that may be crossed: 2 of 6")
  tab.click("Download CSV")

  // The three plants score 50.9, 45.5 and 60.7.
  expect downloaded_rows(tab) == [
    "mother,father,kinship,sweetness lead,firmness lead,yield lead,score,status",
    "S1,S3,0.1875,1.5,,,55.8,Suggested",
    "S2,S3,0.1875,0.5,,,53.1,Suggested",
  ]
}

test "a cross lacks each figure that either of its parents lacks, and says so" {
  tab = open_crosses()
  tab.click(role(:checkbox))
  enter(tab, "Crosses wanted", "1")
  expect tab.texts(css(".merit > span"))
    == ["No figure for sweetness", "No figure for firmness", "No figure for yield", "No score"]
  tab.click("Download CSV")
  expect downloaded_rows(tab)[1..] == ["S1,S4,0.0625,,,,,Suggested"]
}

test "a limit that makes no sense lists nothing, until it's corrected" {
  tab = open_crosses()
  enter(tab, "Kinship limit", "0.25")
  for typed in ["25", "-1", "", "low"] {
    enter(tab, "Kinship limit", typed)
    expect listed_crosses(tab) == [] and tab.attribute("Kinship limit", "aria-invalid") == "true"
    enter(tab, "Kinship limit", "0.25")
    expect listed_crosses(tab).size == 2
  }
}

const what_is_allowed = "Give a limit from 0.0001 to 1, such as 0.125."

// The button may be disabled, so this presses the pointer where it is.
fn click_download(tab: BrowserTab) {
  tab.hover("Download CSV")
  tab.pointer_down()
  tab.pointer_up()
}

test "a limit with more decimals is cut, even if the next click is the download" {
  set_time_limit(120s)
  tab = open_cousins(["A1", "C1", "G1"])
  tab.click("Crosses")
  for (typed, cut) in [("0.03125", "0.0312"), ("0.06259", "0.0625")] {
    tab.type("Kinship limit", typed)
    click_download(tab)
    expect downloaded_rows(tab)[1..]
      == ["A1,G1,0.0000,1.0,0.00,100,50.0,Suggested", "C1,G1,0.0000,1.0,0.00,100,50.0,Suggested"]
    expect listed_crosses(tab) == ["A1 G1 0.0000", "C1 G1 0.0000"]
    expect tab.value("Kinship limit") == cut
  }
}

test "a limit that isn't allowed stays in the field, with nothing to list or download" {
  set_time_limit(120s)
  tab = open_cousins(["A1", "C1", "G1"])
  tab.click("Crosses")
  enter(tab, "Kinship limit", "0.06259")
  for typed in ["1/32", "0.00009"] {
    tab.type("Kinship limit", typed)
    click_download(tab)
    expect tab.downloads().is_empty() and listed_crosses(tab) == []
    expect tab.value("Kinship limit") == typed and tab.is_visible(what_is_allowed)
  }

  tab.reload()
  tab.click("Crosses")
  expect tab.value("Kinship limit") == "0.0625" and not tab.is_visible(what_is_allowed)
}

// Every pair in the small trial, least related first, with its kinship in ten-thousandths.
const pairs = [
  ("S1 S4 0.0625", 625),
  ("S2 S4 0.0625", 625),
  ("S3 S4 0.1250", 1250),
  ("S1 S3 0.1875", 1875),
  ("S2 S3 0.1875", 1875),
  ("S1 S2 0.2500", 2500),
]

// `limit` is in ten-thousandths, and is none if the field has no allowed limit.
fn expect_crosses_under(tab: BrowserTab, limit: Int?) {
  expected = pairs.filter(pair => pair.1 < (limit else 0)).map(pair => Text(pair.0))
  expect listed_crosses(tab).sorted() == expected.sorted()
  expect tab.count(css("rect.under")) == 2 * expected.size
  expect tab.count(css(".tally"), showing: "may be crossed: {expected.size} of 6")
    == min(expected.size, 1)
  expect tab.is_visible(what_is_allowed) == (limit is none)
  expect tab.is_disabled("Download CSV") == expected.is_empty()
}

test "whatever is in the field, the page has just the crosses under it, entered or not" {
  set_time_limit(120s)
  tab = open_crosses()
  tab.click(role(:checkbox))
  enter(tab, "Most per parent", "3")
  var rng = random.new(1), last_good = 1250
  for _ in 0..80 {
    units = [0, 625, 1250, 1875, 2500, 10_000][rng.below(6)] + rng.below(2)
    cut = "{units / 10_000}.{(units % 10_000).zero_pad(4)}"
    (ending, is_number) =
      [("", true), ("5", true), ("9".repeat(20), true), ("/2", false), ("5%", false)][rng.below(5)]
    limit = if is_number and 1 <= units <= 10_000 { some(units) } else { none }
    tab.type("Kinship limit", "{cut}{ending}")
    expect_crosses_under(tab, limit)
    match rng.below(3) {
      0 => tab.press("enter")
      1 => enter(tab, "Crosses wanted", "{6 + rng.below(9)}")
      else => {
        for screen in ["Queue", "Crosses"] { tab.click(screen) }
        last_good = limit else last_good
        expect tab.value("Kinship limit") == Kinship.units(last_good).text()
        expect_crosses_under(tab, last_good)
        continue
      }
    }

    last_good = limit else last_good
    expect tab.value("Kinship limit") == if limit is none { "{cut}{ending}" } else { cut }
    expect_crosses_under(tab, limit)
    if tab.is_enabled("Download CSV") {
      wait(2s)  // Chromium drops a download that's the eleventh in a burst.
      tab.click("Download CSV")
      expect downloaded_rows(tab)[1..].map(row => row.split(',').list()[..3].join(" "))
        == listed_crosses(tab)
    }
  }
}

test "the other rules shape the list" {
  tab = open_crosses()
  enter(tab, "Kinship limit", "0.25")
  tab.click(role(:checkbox))
  enter(tab, "Most per parent", "1")
  expect listed_crosses(tab) == ["S1 S4 0.0625", "S2 S3 0.1875"]
  enter(tab, "Crosses wanted", "1")
  expect listed_crosses(tab) == ["S1 S4 0.0625"]
  expect tab.attribute(css(".offspring .color-0"), "title") == "Aka 25%"
}

test "the chart colors each pair, and marks a cross where its plants meet" {
  tab = open_crosses()
  enter(tab, "Kinship limit", "0.25")
  enter(tab, "Crosses wanted", "1")
  expect ["over", "under", "doubtful"].map(kind => tab.count(css("rect.{kind}"))) == [2, 4, 6]

  // S1 has the first column, and S3 the third row.
  expect tab.attribute(css("circle.suggested"), "cx") == "74"
  expect tab.attribute(css("circle.suggested"), "cy") == "114"
}

test "with nothing kept, the screen says what to do" {
  tab = open_small_trial()
  tab.click("Crosses")
  expect tab.has_text(css(".tally"), "Keep at least two seedlings")
}

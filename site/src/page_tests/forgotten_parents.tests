// The dialog names each ancestor that has fewer parents in the sheets than in the open trial.
import test_tabs { css }
import ./helpers/load_form { choose_sheets }
import ./helpers/trials { open_small_trial, standards, titles }

with test_tabs

test "sheets that lack an ancestor's parents say so, since its founders would vanish" {
  tab = open_small_trial(verdicts: [:kept, :waiting, :kept, :waiting])
  seedlings = "S1,Aka,Beni,Sun\nS2,Aka,Beni,Sun\nS3,Aka,Line,Sun\nS4,Line,,Sun"
  sheet = "name,mother,father,bench\n{seedlings}\nAka,,,Sun\nAka,,,Shade"
  choose_sheets(tab, [sheet], carries_over: true)
  expect tab.texts(css(".forgotten")) == [
    "These sheets lack parents that the open trial has for Line. Add the older parentage, or kinship may come out too low and founders may go unnoticed.",
  ]
}

// The row of an ancestor whose parents are all there, half there or missing.
fn ancestor_row(name: Str, parents: [Str], known: Int) -> Text {
  if known == 0 { "" } else { "{name},{parents[..known].join(",")}" }
}

test "each ancestor that had more parents in the open trial is named, whoever it was there" {
  set_time_limit(120s)
  tab = open_small_trial()
  for of_line in 0..=2 {
    for of_seedling in 0..=2 {
      older = [
        ancestor_row("ＬＩＮＥ", ["Wild", "Beni"], of_line),
        ancestor_row("s3", ["Aka", "Cho"], of_seedling),
      ]
      choose_sheets(tab, ["{titles}\nN1,Line,S3,1\n{older.join("\n")}\n{standards}"])
      notice = tab.texts(css(".forgotten")).join("").replace("ＬＩＮＥ", "Line").replace("s3", "S3")
      expect notice.contains("Line") == (of_line < 2) and notice.contains("S3") == (of_seedling < 2)
      tab.click("Cancel")
    }
  }
}

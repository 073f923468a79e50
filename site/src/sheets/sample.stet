// A made-up trial. It's written as the two sheets that a breeder would load, so that they also
// serve as templates. None of these varieties is real.
import random { Rng }
import ../rules/measures { Quality }
import ../rules/scores { Weights, best_first, score_all }
import ../rules/selection { Selection }
import ./intake
import ./sheet { read_sheet }

const standard = "Harumaru"
const places = 24
const kept_per_judged_bench = 4

const ancestors = """
  Benisuzu,,
  Hinodori,,
  Yukimizu,,
  Asagiri,,
  Komorebi,,
  Pacific Belle,,
  Tsubame,,
  Yamabiko,,
  Harumaru,Benisuzu,Hinodori
  Akanegumo,Benisuzu,Yukimizu
  Shiokaze,Pacific Belle,Asagiri
  Mitsuboshi,Harumaru,Akanegumo
  Koharubi,Komorebi,Hinodori
  Line 14,Harumaru,Shiokaze
  Line 22,Tsubame,Yukimizu
  Line 31,Yamabiko,Asagiri
  """

// The three numbers are how far the family tends to lead the standard, in °Bx, N and g.
data SampleFamily { parents: Str, size: Int, leads: [F64; 3] }

const families = [
  SampleFamily { parents: "Mitsuboshi,Line 14", size: 46, leads: [0.7, 0.1, 20.0] },
  SampleFamily { parents: "Mitsuboshi,Koharubi", size: 38, leads: [1.0, -0.1, 0.0] },
  SampleFamily { parents: "Harumaru,Akanegumo", size: 34, leads: [0.5, 0.0, 10.0] },
  SampleFamily { parents: "Akanegumo,Shiokaze", size: 32, leads: [-0.4, 0.2, 40.0] },
  SampleFamily { parents: "Koharubi,Line 22", size: 28, leads: [0.3, -0.05, 10.0] },
  SampleFamily { parents: "Shiokaze,Komorebi", size: 26, leads: [-0.5, 0.2, 30.0] },
  SampleFamily { parents: "Line 14,Line 22", size: 27, leads: [0.0, 0.1, 0.0] },
  SampleFamily { parents: "Koharubi,", size: 6, leads: [0.2, -0.1, -20.0] },
  SampleFamily { parents: "Line 31,Tsubame", size: 3, leads: [0.2, 0.1, -20.0] },
]

const benches = ["A", "B", "C", "D", "E", "F", "G", "H"]
const usual = [10.4, 2.1, 560.0]
const deviations = [0.8, 0.2, 70.0]

pub data SampleSheets { parentage: Text, measurements: Text }

pub const sheets = write_sheets()

fn write_sheets() -> SampleSheets {
  var rng = random.new(15)
  var seeds = families.flat_map(family => List.filled(family.size, family))
  rng.shuffle(edit seeds)

  var parentage = "name,mother,father\n{ancestors}\n"
  var measurements = "name,bench,sweetness,firmness,yield\n"
  per_bench = seeds.size / benches.size
  for i, bench in benches {
    // Light and warmth differ from bench to bench, which is why each has its own standard.
    level = List.filled_by(3, q => usual[q] + deviations[q] * rng.normal())
    for _ in 0..3 {
      measurements += "{standard},{bench},{measure(edit rng, level, 0.25)}\n"
    }

    for pot in 0..per_bench {
      family = seeds[i * per_bench + pot]
      name = "{bench}-{(pot + 1).zero_pad(2)}"
      expected = List.filled_by(3, q => level[q] + family.leads[q])
      parentage += "{name},{family.parents}\n"
      measurements += "{name},{bench},{measure(edit rng, expected, 1.0)}\n"
    }
  }

  SampleSheets { parentage, measurements }
}

// The three cells of one reading, now and then with a gap.
fn measure(edit rng: Rng, expected: [F64], noise: F64) -> Text {
  var cells = List<Text>()
  for q, quality in Quality.all {
    amount = expected[q] + noise * deviations[q] * rng.normal()
    cells.push(if rng.chance(0.04) { "" } else { amount.to_fixed(quality.decimals) })
  }

  cells.join(",")
}

// The sample opens with its first two benches judged, so that there's a stock to compare with.
pub const under_way = judge_two_benches() catch e { panic("{e.message}") }

fn judge_two_benches() -> Selection {
  trial =
    intake.assemble([read_sheet(sheets.parentage), read_sheet(sheets.measurements)], standard).trial
  trial_scores = score_all(trial, Weights {})
  var judged = Selection(trial, places)
  for bench in 0..2 {
    ranked = best_first(trial.plants_on(bench), trial_scores)
    _ = judged.adopt(judged.verdicts_with(ranked[..kept_per_judged_bench], :kept), [])
    _ = judged.adopt(judged.verdicts_with(ranked[kept_per_judged_bench..], :culled), [])
  }

  judged
}

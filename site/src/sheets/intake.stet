// Puts the sheets together as a trial, and says what the breeder should know about it.
import ../rules/trial { Bench, Seedling, Trial }
import ./intake_notes { founder_notes, gap_notes, left_out_notes }
import ./names { name_key }
import ./parentage { Parentage }
import ./problem { Problem }
import ./sheet { MeasuredRow, Sheet }

pub data Intake { trial: Trial, notes: List<Text> }

// Every plant that was measured. Those on the most benches come first, as the likeliest standards.
pub fn possible_standards_in(sheets: [Sheet]) -> List<Text> {
  rows_by_plant(sheets).values().sorted_by(rows => -count_benches(rows)).map(rows => rows[0].name)
}

// The plant that's on more benches than any other, if there is one.
pub fn guess_standard(sheets: [Sheet]) -> Text? {
  plants = rows_by_plant(sheets).values()
  most = try plants.map(rows => count_benches(rows)).max()
  [only] = plants.filter(rows => count_benches(rows) == most) else return none
  only[0].name
}

fn rows_by_plant(sheets: [Sheet]) -> Map<Text, List<MeasuredRow>> {
  var plants = Map<Text, List<MeasuredRow>>()
  for row in sheets.flat_map(sheet => sheet.measurements) {
    plants.get_or_insert(name_key(row.name), []).push(row)
  }

  plants
}

fn count_benches(rows: [MeasuredRow]) -> Int { Set.of(rows.map(row => name_key(row.bench))).size }

pub fn assemble(sheets: [Sheet], standard: Str) -> Intake fails Problem {
  var parentage = Parentage(sheets.flat_map(sheet => sheet.parentage))
  benches = benches_of(sheets, standard)
  plants = rows_by_plant(sheets)
  var seedlings = List<Seedling>()
  for key, rows in plants {
    is_check_variety = count_benches(rows) > 1 and not parentage.has_parents_for(key)
    if key == name_key(standard) or is_check_variety { continue }
    seedlings.push(seedling_from(rows, benches.keys(), edit parentage))
  }

  // A parent that's grown beside its offspring isn't up for selection.
  seedlings.retain(seedling => not parentage.is_ancestor(seedling.name))
  check_seedlings(seedlings, plants)
  trial = Trial { standard, pedigree: parentage.pedigree(), benches: benches.values(), seedlings }
  measured = plants.values().map(rows => rows[0].name)
  notes =
    founder_notes(trial, parentage) + left_out_notes(trial, parentage, measured) + gap_notes(trial)
  Intake { trial, notes }
}

fn benches_of(sheets: [Sheet], standard: Str) -> Map<Text, Bench> {
  var benches = Map<Text, Bench>()
  for row in sheets.flat_map(sheet => sheet.measurements) {
    edit bench = benches.get_or_insert(name_key(row.bench), Bench { name: row.bench })
    if name_key(row.name) == name_key(standard) { bench.standard.push(row.reading) }
  }

  benches
}

fn seedling_from(rows: [MeasuredRow], bench_keys: [Text], edit parentage: Parentage) -> Seedling {
  name = rows[0].name

  // A misspelled name would otherwise hide a founder's last descendant.
  if not parentage.lists(name) {
    fail Problem {
      message: "{name} isn't in the parentage. Add it, with blank parents if they're unknown.",
    }
  }

  parents = parentage.trace(name) catch TooDeep(_) {
    fail Problem { message: "The parentage of {name} goes back too many generations." }
  }

  bench = bench_keys.find(name_key(rows[0].bench)) else panic("every bench is listed")
  Seedling { name, bench, parents, readings: rows.map(row => row.reading) }
}

fn check_seedlings(seedlings: [Seedling], plants: Map<Text, List<MeasuredRow>>) {
  if seedlings.is_empty() {
    fail Problem { message: "There are no seedlings in the measurements." }
  }

  for seedling in seedlings {
    if plants.get(name_key(seedling.name)) is some(rows) and count_benches(rows) > 1 {
      fail Problem { message: "{seedling.name} is on several benches, but isn't the standard." }
    }
  }
}

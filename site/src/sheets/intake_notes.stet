// What the breeder is told about a trial before it's loaded.
import ../rules/measures { Quality }
import ../rules/trial { Trial }
import ./names { name_key }
import ./parentage { Parentage }

// A misspelled parent shows up here.
pub fn founder_notes(trial: Trial, parentage: Parentage) -> List<Text> {
  names = trial.pedigree.ancestors.map(ancestor => ancestor.name)
  unlisted = names.filter(name => not parentage.lists(name))
  note("Named only as a parent, so taken as a founding variety", unlisted, most: unlisted.size)
}

// `measured` names every plant that's on a bench.
pub fn left_out_notes(trial: Trial, parentage: Parentage, measured: [Text]) -> List<Text> {
  used = Set.of(trial.seedlings.map(it => name_key(it.name)) + [name_key(trial.standard)])
  others = measured.filter(name => not used.has(name_key(name)))
  benched = Set.of(measured.map(name => name_key(name)))
  unbenched = parentage.bred_plants().filter(name => {
    not parentage.is_ancestor(name) and not benched.has(name_key(name))
  })

  note("Left out, as a parent or a second check variety", others, most: others.size)
    + note("Left out, for want of a bench", unbenched)
}

pub fn gap_notes(trial: Trial) -> List<Text> {
  orphans = trial.seedlings.filter(seedling => not seedling.parents.are_known())
  var notes = note("A parent is unknown", orphans.map(seedling => seedling.name))
  for quality in Quality.all {
    unmeasured = trial.seedlings.filter(seedling => seedling.measured(quality) is none)
    notes += note("{quality.label} wasn't measured", unmeasured.map(seedling => seedling.name))
    bare = trial.benches.filter(bench => measures.average(bench.standard, quality) is none)
    notes += note(
      "{quality.label} can't be adjusted, since the standard has no reading",
      bare.map(bench => "bench {bench.name}"),
    )
  }

  notes
}

// There's no note if there are no names. Those beyond the first `most` are only counted, so a note
// on a guess has to ask for them all, or the breeder couldn't check it.
fn note(about: Str, names: [Text], most: Size = 5) -> List<Text> {
  if names.is_empty() { return [] }
  if names.size <= most { return ["{about}: {names.join(", ")}."] }
  ["{about}: {names[..most].join(", ")} and {names.size - most} more."]
}

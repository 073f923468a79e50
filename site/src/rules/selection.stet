// The breeder's verdict on each seedling. A selection's verdicts change only through `adopt`, so a
// single cull, a mass cull, an undo and a redo all meet the same rules.
import json { Json }
import ./measures { Reading }
import ./trial { Trial, descends }

// Seedlings that are set aside for a retaste come back in the order of their turns.
pub table Verdict    | label: Str   | style: Literal {
  waiting            | "Waiting"    | "waiting"
  retaste(turn: Int) | "To retaste" | "retaste"
  kept               | "Kept"       | "kept"
  culled             | "Culled"     | "culled"
}

pub Verdict is Json

pub fn Verdict.is_undecided(self) -> Bool { self is :waiting | :retaste(_) }

pub type Places = Int where it >= 1, "There has to be at least one place."

pub type Selection {
  pub readonly trial: Trial,
  pub readonly places: Places,
  pub readonly verdicts: List<Verdict>,
}
  // Kept plants never outnumber the available places.
  claim @verdicts.count(verdict => verdict == :kept) <= @places
  claim @verdicts.size == @trial.seedlings.size
  claim every method except [adopt] { @verdicts == old @verdicts }
  // Nor can a line be ended by a change of parentage.
  claim every method {
    @trial.pedigree == old @trial.pedigree
      and @trial.seedlings.map(it => it.parents) == (old @trial).seedlings.map(it => it.parents)
  }

pub Selection is Json

pub fn Selection.new(take trial: Trial, places: Places) -> Selection {
  claim every verdict in result.verdicts { verdict == :waiting }

  verdicts = List.filled(trial.seedlings.size, Verdict.waiting)
  Selection { trial, places, verdicts }
}

// A selection that begins with verdicts. It's none if more plants are kept than there are places.
pub fn Selection.resumed(take trial: Trial, places: Places, verdicts: [Verdict]) -> Selection? {
  require verdicts.size == trial.seedlings.size
  claim (result is none) == (verdicts.count(verdict => verdict == :kept) > places)
  claim if result is some(resumed) {
    resumed.trial == old trial and resumed.places == places and resumed.verdicts == verdicts
  }

  if count_kept(verdicts) > places { return none }
  Selection { trial, places, verdicts }
}

fn count_kept(verdicts: [Verdict]) -> Size { verdicts.count(verdict => verdict == :kept) }

pub fn Selection.kept(self) -> List<Size> {
  claim every plant in result { plant < @verdicts.size and @verdicts[plant] == :kept }
  claim result.size == @verdicts.count(verdict => verdict == :kept)
  claim every later in 0..result.size {
    every earlier in 0..later { result[earlier] < result[later] }
  }

  var kept = List<Size>()
  for plant, verdict in @verdicts {
    if verdict == :kept { kept.push(plant) }
  }

  kept
}

pub fn Selection.is_full(self) -> Bool { count_kept(@verdicts) == @places }

pub fn Selection.has_work(self) -> Bool {
  @verdicts.any(verdict => verdict != :waiting)
    or @trial.seedlings.any(seedling => not seedling.retastes.is_empty())
}

// Returns false if more plants than that are already kept.
pub fn Selection.set_places(edit self, places: Places) -> Bool {
  claim result == (old @verdicts.count(verdict => verdict == :kept) <= places)
  claim @places == if result { places } else { old @places }
  claim identical(@trial, old @trial)

  if count_kept(@verdicts) > places { return false }
  @places = places
  true
}

pub fn Selection.add_retaste(edit self, plant: Size, reading: Reading) {
  @trial.seedlings[plant].retastes.push(reading)
}

pub fn Selection.remove_retaste(edit self, plant: Size, reading: Reading) {
  at = @trial.seedlings[plant].retastes.find(reading) else return
  _ = @trial.seedlings[plant].retastes.remove(at)
}

// A founder survives as long as any seedling that descends from it hasn't been culled.
pub spec fn survives(trial: Trial, verdicts: [Verdict], founder: Size) -> Bool {
  any plant in 0..verdicts.size {
    verdicts[plant] != :culled and descends(trial, plant, founder)
  }
}

pub fn has_survivor(trial: Trial, verdicts: [Verdict], founder: Size) -> Bool {
  require verdicts.size == trial.seedlings.size
  claim result == survives(trial, verdicts, founder)

  for plant, is_descendant in trial.descendants_of(founder) {
    if is_descendant and verdicts[plant] != :culled { return true }
  }

  false
}

// The founders that would lose their last surviving descendant if the verdicts became `next`.
pub fn Selection.founders_lost_by(self, next: [Verdict]) -> List<Size> {
  require next.size == @verdicts.size
  claim every founder: Size {
    result.has(founder)
      == (@trial.pedigree.is_founder(founder)
        and survives(@trial, @verdicts, founder)
        and not survives(@trial, next, founder))
  }

  @trial.pedigree.founders().filter(founder => {
    has_survivor(@trial, @verdicts, founder) and not has_survivor(@trial, next, founder)
  })
}

// The verdicts as they would be if these plants were all given the same one.
pub fn Selection.verdicts_with(self, plants: [Size], verdict: Verdict) -> List<Verdict> {
  claim result.size == @verdicts.size
  claim every plant in 0..result.size {
    result[plant] == if plants.has(plant) { verdict } else { @verdicts[plant] }
  }

  var next = copy @verdicts
  for plant in plants { next[plant] = verdict }
  next
}

pub fn Selection.changed_by(self, next: [Verdict]) -> List<Size> {
  @trial.plants().filter(plant => next[plant] != @verdicts[plant])
}

// Those of the plants that haven't been culled, and descend from one of the founders.
pub fn Selection.survivors_among(self, plants: [Size], founders: [Size]) -> List<Size> {
  claim every plant: Size {
    result.has(plant)
      == (plants.has(plant)
        and @verdicts.get(plant) != some(Verdict.culled)
        and any founder in founders { descends(@trial, plant, founder) })
  }

  lines = founders.map(founder => @trial.descendants_of(founder))
  plants.filter(plant => @verdicts[plant] != :culled and lines.any(line => line[plant]))
}

// The plants that `next` would cull, and that descend from a founder that it would lose.
pub fn Selection.last_of_their_lines(self, next: [Verdict]) -> List<Size> {
  require next.size == @verdicts.size
  claim every plant in result { plant < next.size }
  claim every plant, verdict in next {
    result.has(plant)
      == (verdict == :culled
        and @verdicts[plant] != :culled
        and any founder in @founders_lost_by(next) { descends(@trial, plant, founder) })
  }

  @survivors_among(@changed_by(next), @founders_lost_by(next))
}

pub type Outcome = adopted | no_place | needs_warning

// Replaces the verdicts. `warned_of` has the founders that the breeder has agreed to lose.
pub fn Selection.adopt(edit self, next: [Verdict], warned_of: [Size]) -> Outcome {
  require next.size == @verdicts.size

  // No founding variety dies out unless the breeder was warned of that very one.
  claim every founder: Size {
    if @trial.pedigree.is_founder(founder) and survives(@trial, old @verdicts, founder) {
      survives(@trial, @verdicts, founder) or warned_of.has(founder)
    }
  }

  // Nothing is refused without cause, and a refusal changes nothing.
  claim (result == :no_place) == (next.count(verdict => verdict == :kept) > @places)
  claim if result == :needs_warning {
    any founder in old @founders_lost_by(next) { not warned_of.has(founder) }
  }

  claim if result == :adopted { @verdicts == next } else { @verdicts == old @verdicts }
  claim identical(@trial, old @trial) and @places == old @places

  if count_kept(next) > @places { return :no_place }
  if @founders_lost_by(next).any(founder => not warned_of.has(founder)) { return :needs_warning }
  @verdicts = next
  :adopted
}

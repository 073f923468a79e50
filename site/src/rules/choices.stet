// The crosses that the breeder has pinned or struck out. They know nothing of verdicts or limits,
// so a pin stays here whether or not it's allowed just now.
import json { Json }

pub data Pair is Json { mother: Size, father: Size }

pub fn Pair.swapped(self) -> Pair { Pair { mother: @father, father: @mother } }

// Whether these are the same two plants, either way round.
pub fn Pair.matches(self, other: Pair) -> Bool {
  claim result
    == (min(@mother, @father) == min(other.mother, other.father)
      and max(@mother, @father) == max(other.mother, other.father))

  self == other or self == other.swapped()
}

pub fn Pair.is_among(self, pairs: [Pair]) -> Bool { pairs.any(other => @matches(other)) }

fn Pair.is_within(self, plants: Size) -> Bool { @mother < plants and @father < plants }

pub spec fn are_distinct(pairs: [Pair]) -> Bool {
  every j in 0..pairs.size {
    every i in 0..j { not pairs[i].matches(pairs[j]) }
  }
}

// The pins are in the order that they were pinned.
pub type Choices { pub readonly pins: List<Pair> = [], pub readonly strikes: List<Pair> = [] }
  // allow(slow-guard): each of these took a press of a button, so there are few.
  claim are_distinct(@pins)
    and are_distinct(@strikes)
    and every pin in @pins { not pin.is_among(@strikes) }

pub Choices is Json

pub fn Choices.new() -> Choices {
  claim result.is_empty()

  Choices {}
}

pub fn Choices.is_empty(self) -> Bool { @pins.is_empty() and @strikes.is_empty() }

pub fn Choices.are_within(self, plants: Size) -> Bool {
  @pins.all(pair => pair.is_within(plants)) and @strikes.all(pair => pair.is_within(plants))
}

// Whether the pair is pinned or struck out, either way round.
pub fn Choices.cover(self, pair: Pair) -> Bool { pair.is_among(@pins) or pair.is_among(@strikes) }

// Pinning a pair that's struck out restores it.
pub fn Choices.pin(edit self, pair: Pair) {
  claim @pins == if pair.is_among(old @pins) { old @pins } else { old @pins + [pair] }
  claim @strikes == (old @strikes).filter(other => not other.matches(pair))

  @restore(pair)
  if not pair.is_among(@pins) { @pins.push(pair) }
}

pub fn Choices.unpin(edit self, pair: Pair) {
  claim @pins == (old @pins).filter(other => other != pair) and @strikes == old @strikes

  @pins.retain(other => other != pair)
}

pub fn Choices.swap(edit self, pair: Pair) {
  claim @pins.size == (old @pins).size and @strikes == old @strikes
  claim every i, pin in old @pins {
    @pins[i] == if pin == pair { pair.swapped() } else { pin }
  }

  if @pins.find(pair) is some(at) { @pins[at] = pair.swapped() }
}

// Only a suggestion can be struck out, so this leaves a pin alone.
pub fn Choices.strike(edit self, pair: Pair) {
  spec is_new = not pair.is_among(old @pins) and not pair.is_among(old @strikes)
  claim @strikes == if is_new { old @strikes + [pair] } else { old @strikes }
  claim @pins == old @pins

  if not @cover(pair) { @strikes.push(pair) }
}

pub fn Choices.restore(edit self, pair: Pair) {
  claim @strikes == (old @strikes).filter(other => not other.matches(pair)) and @pins == old @pins

  @strikes.retain(other => not other.matches(pair))
}

// The same two plants in another trial, if it has both. `earlier` has the position that each of its
// plants had in this one.
pub fn Pair.renumbered(self, earlier: [Size?]) -> Pair? {
  claim (result is none) == not (earlier.has(some(@mother)) and earlier.has(some(@father)))
  claim if result is some(pair) {
    earlier.get(pair.mother) == some(some(@mother))
      and earlier.get(pair.father) == some(some(@father))
  }

  Pair { mother: try earlier.find(some(@mother)), father: try earlier.find(some(@father)) }
}

pub fn Choices.renumbered(self, earlier: [Size?]) -> Choices {
  claim result.pins == @pins.filter_map(pair => pair.renumbered(earlier))
  claim result.strikes == @strikes.filter_map(pair => pair.renumbered(earlier))

  Choices {
    pins: @pins.filter_map(pair => pair.renumbered(earlier)),
    strikes: @strikes.filter_map(pair => pair.renumbered(earlier)),
  }
}

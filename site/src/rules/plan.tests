// Made-up pins, strikes, verdicts and rules go through the plan, and through a plain model of it.
import random { Rng }
import ./crosses { Count }
import ./pedigree { Ancestor, Parents, Pedigree }
import ./trial { Bench, Seedling }

const plants = 9
const founders = 4

// With so few founders there are many siblings, some from opposite crosses and some selfed.
fn made_up_selection(edit rng: Rng) -> Selection {
  var seedlings = List<Seedling>(), verdicts = List<Verdict>()
  for plant in 0..plants {
    father: Size? = if rng.chance(0.2) { none } else { Size(rng.below(founders)) }
    parents = Parents { mother: Size(rng.below(founders)), father }
    seedlings.push(Seedling { name: "P{plant}", bench: 0, parents })
    verdicts.push(if rng.chance(0.85) { :kept } else { :waiting })
  }

  pedigree = Pedigree { ancestors: List.filled_by(founders, i => Ancestor { name: "F{i}" }) }
  trial = Trial { standard: "Std", pedigree, benches: [Bench { name: "1" }], seedlings }
  Selection.resumed(trial, plants, verdicts) else panic("every plant has a place")
}

fn made_up_pair(edit rng: Rng) -> Pair {
  Pair { mother: Size(rng.below(plants)), father: Size(rng.below(plants)) }
}

// The model knows a family by its parents' names, in alphabetical order.
fn family_name(trial: Trial, plant: Size) -> Text {
  Seedling { name, parents, .. } = trial.seedlings[plant]
  names = [trial.pedigree.name(parents.mother), trial.pedigree.name(parents.father)]
  if names.has("unknown") { name } else { names.sorted().join("+") }
}

// Each thing that a cross counts toward, with its cap.
fn charges(pair: Pair, trial: Trial, rules: CrossRules) -> List<(Cap, Text, Int)> {
  families = [family_name(trial, pair.mother), family_name(trial, pair.father)].sorted()
  [
    (:crosses, "all", rules.most_crosses),
    (:per_parent, "{pair.mother}", rules.most_per_parent),
    (:per_parent, "{pair.father}", rules.most_per_parent),
    (:per_families, families.join(" "), rules.most_per_families else 1000),
  ]
}

test "the plan is the allowed pins, and then whatever fits, in the order of the open list" (
  seed: u64,
) {
  var rng = random.new(seed), choices = Choices()
  selection = made_up_selection(edit rng)
  (trial, table) = (selection.trial, KinshipTable(selection.trial.pedigree))
  var scores = List<Score?>()
  for _ in 0..plants {
    scores.push(if rng.chance(0.1) { none } else { Score.units(rng.below(9)) })
  }

  for _ in 0..rng.below(8) { choices.strike(made_up_pair(edit rng)) }
  for _ in 0..rng.below(8) { choices.pin(made_up_pair(edit rng)) }
  rules = CrossRules {
    limit: if rng.chance(0.5) { 0.25 } else { 0.6 },
    most_crosses: 1 + rng.below(9),
    most_per_parent: 1 + rng.below(3),
    most_per_families: Count.of(rng.below(3)),
    allows_unknown_parents: rng.chance(0.5),
  }

  uncapped = CrossRules { ..rules, most_crosses: 99, most_per_parent: 99, most_per_families: none }
  open = suggest(selection, table, scores, uncapped).map(cross => cross.pair())
  pinned = choices.pins.filter(pin => open.has(pin) or open.has(pin.swapped()))
  var counted = pinned.flat_map(pin => charges(pin, trial, rules)), suggested = List<Pair>()
  over = counted.filter(charge => counted.count(it => it == charge) > charge.2).map(it => it.0)
  for pair in open {
    is_chosen = (choices.pins + choices.strikes).any(it => it == pair or it == pair.swapped())
    fits = charges(pair, trial, rules).all(charge => counted.count(it => it == charge) < charge.2)
    if fits and not is_chosen {
      suggested.push(pair)
      counted += charges(pair, trial, rules)
    }
  }

  plan = draw_up(choices, selection, table, scores, rules)
  expect plan.crosses().map(cross => cross.pair()) == pinned + suggested
  expect plan.held.map(hold => hold.pin) == choices.pins.filter(pin => not pinned.has(pin))
  expect exceeded_caps(plan.pinned, trial, rules) == Cap.all.filter(cap => over.has(cap))
}

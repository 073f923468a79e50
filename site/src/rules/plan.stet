// The plan for next season: the pins that are allowed now, and suggestions to fill what's left.
import ./choices { Choices, Pair }
import ./crosses {
  Cross, CrossRules, has_no_repeats, is_allowed, is_eligible, is_crowded_out,
  is_least_related_first, keeps_to_caps, suggest, times_paired, times_used,
}
import ./kinship { KinshipTable }
import ./kinship_rounding { shown_kinship }
import ./scores { Score }
import ./selection { Selection, Verdict }
import ./trial { Trial }

// Why a pair can't be pinned, or why a pin is on hold.
pub type Obstacle = one_plant | already_pinned | no_limit | not_kept | too_close | unknown_parent

pub data Hold { key pin: Pair, obstacle: Obstacle }

pub data Plan { pinned: List<Cross> = [], suggested: List<Cross> = [], held: List<Hold> = [] }

pub table Status | label: Str  | style: Literal {
  pinned         | "Pinned"    | "pinned"
  suggested      | "Suggested" | "suggested"
}

pub fn Plan.crosses(self) -> List<Cross> { @pinned + @suggested }

// The status of the cross at this position among `crosses`.
pub fn Plan.status(self, position: Int) -> Status {
  if position < @pinned.size { :pinned } else { :suggested }
}

type Ruling = allowed(Cross) | barred(Obstacle)

// There are no rules while the limit needs correcting.
fn rule_on(pair: Pair, selection: Selection, table: KinshipTable, rules: CrossRules?) -> Ruling {
  proved require table.pedigree == selection.trial.pedigree
  claim (result is :allowed(_)) == may_be_crossed(pair, selection, rules)
  claim if result is :allowed(cross) {
    cross.pair() == pair and rules is some(valid) and is_allowed(cross, selection, valid)
  }

  Pair { mother, father } = pair
  valid = rules else return :barred(:no_limit)
  if mother == father { return :barred(:one_plant) }
  if not is_kept(selection, mother) or not is_kept(selection, father) { return :barred(:not_kept) }
  (a, b) = (selection.trial.seedlings[mother].parents, selection.trial.seedlings[father].parents)
  kinship = table.between(a, b)
  if kinship >= valid.limit { return :barred(:too_close) }
  if not valid.allow(table, a, b) { return :barred(:unknown_parent) }
  :allowed(Cross { mother, father, kinship })
}

fn is_kept(selection: Selection, plant: Size) -> Bool {
  selection.verdicts.get(plant) == some(Verdict.kept)
}

spec fn may_be_crossed(pair: Pair, selection: Selection, rules: CrossRules?) -> Bool {
  Trial { pedigree, seedlings, .. } = selection.trial
  (some(valid), some(a), some(b)) =
    (rules, seedlings.get(pair.mother), seedlings.get(pair.father)) else return false
  pair.mother != pair.father
    and selection.verdicts[pair.mother] == :kept
    and selection.verdicts[pair.father] == :kept
    and shown_kinship(pedigree, a.parents, b.parents) < valid.limit.units
    and (valid.allows_unknown_parents or (a.parents.are_known() and b.parents.are_known()))
}

// Why "Add a cross" refuses this pair, if it does.
pub fn refusal(
  pair: Pair,
  choices: Choices,
  selection: Selection,
  table: KinshipTable,
  rules: CrossRules?,
) -> Obstacle? {
  proved require table.pedigree == selection.trial.pedigree
  claim (result is none)
    == (may_be_crossed(pair, selection, rules) and not pair.is_among(choices.pins))

  if pair.is_among(choices.pins) { return :already_pinned }
  if rule_on(pair, selection, table, rules) is :barred(obstacle) { obstacle } else { none }
}

pub fn draw_up(
  choices: Choices,
  selection: Selection,
  table: KinshipTable,
  scores: [Score?],
  rules: CrossRules?,
) -> Plan {
  proved require table.pedigree == selection.trial.pedigree

  // Every cross is of two kept plants under the limit, so without a limit there are none.
  claim every cross in result.pinned + result.suggested {
    rules is some(valid) and is_allowed(cross, selection, valid)
  }

  // Each pin is there as it was set and in its order: in the plan if it's allowed, or else on hold.
  claim result.pinned.map(cross => cross.pair())
    == choices.pins.filter(pin => may_be_crossed(pin, selection, rules))
  claim result.held.map(hold => hold.pin)
    == choices.pins.filter(pin => not may_be_crossed(pin, selection, rules))

  // No suggestion is struck out, repeats a pin, or takes a count over its cap.
  claim every cross in result.suggested {
    not cross.pair().is_among(choices.strikes) and not cross.pair().is_among(choices.pins)
  }

  claim if rules is some(valid) {
    keeps_to_caps(result.suggested, result.pinned, selection.trial, valid)
  }

  claim has_no_repeats(result.suggested) and is_least_related_first(result.suggested)

  // Nothing else keeps a pair out.
  claim if rules is some(valid) {
    every cross: Cross {
      if is_eligible(cross, selection, valid) {
        result.suggested.has(cross)
          or cross.pair().is_among(choices.pins)
          or cross.pair().is_among(choices.strikes)
          or is_crowded_out(cross, result.suggested, result.pinned, selection.trial, valid)
      }
    }
  }

  var pinned = List<Cross>(), held = List<Hold>()
  for pin in choices.pins {
    match rule_on(pin, selection, table, rules) {
      :allowed(cross) => pinned.push(cross)
      :barred(obstacle) => held.push(Hold { pin, obstacle })
    }
  }

  valid = rules else return Plan { held }
  suggested = suggest(selection, table, scores, valid, pinned: pinned, choices: choices)
  Plan { pinned, suggested, held }
}

pub table Cap  | label: Str {
  crosses      | "Crosses wanted"
  per_parent   | "Most per parent"
  per_families | "Most per pair of families"
}

// The caps that the pins alone are over.
pub fn exceeded_caps(pinned: [Cross], trial: Trial, rules: CrossRules) -> List<Cap> {
  Cap.all.filter(cap => match cap {
    :crosses => pinned.size > rules.most_crosses
    :per_parent => pinned.any(cross => {
      max(times_used(pinned, cross.mother), times_used(pinned, cross.father))
        > rules.most_per_parent
    })
    :per_families => rules.most_per_families is some(most)
      and pinned.any(cross => times_paired(pinned, trial, cross) > most)
  })
}

// How much of a plant, or of the whole kept stock, comes from each founding variety.
import ./pedigree { Parents, Pedigree }
import ./selection { Selection }

// Each founder's share, in the order of `Pedigree.founders`. The shares add up to less than 1 if
// some parent wasn't recorded.
pub data Mix { shares: List<F64> }

pub fn Mix.unknown(self) -> F64 {
  rest = 1.0 - @shares.sum()
  if rest < 1e-9 { 0.0 } else { rest }
}

// The effective number of founders: how many would give the same variety if their shares were all
// equal. It falls as a few founders take over, and is none if no ancestry is known.
pub fn Mix.breadth(self) -> Breadth? {
  known = @shares.sum()
  if known == 0.0 { return none }
  Breadth.from_float(known * known / @shares.sum(share => share * share), :half_up)
}

pub type Breadth = Decimal(2)

pub type Ancestry { pub readonly founders: List<Size>, of_ancestor: List<Mix> }

pub fn Ancestry.new(pedigree: Pedigree) -> Ancestry {
  founders = pedigree.founders()
  var ancestry = Ancestry { founders, of_ancestor: [] }
  for position, ancestor in pedigree.ancestors {
    mix = if pedigree.is_founder(position) {
      Mix { shares: founders.map(founder => if founder == position { 1.0 } else { 0.0 }) }
    } else {
      ancestry.mix_of([ancestor.parents])
    }

    ancestry.of_ancestor.push(mix)
  }

  ancestry
}

// The mix of a group of plants, given the parents of each.
pub fn Ancestry.mix_of(self, group: [Parents]) -> Mix {
  var shares = List.filled(@founders.size, 0.0)
  for parents in group {
    for parent in [parents.mother, parents.father] {
      for i, share in @of_ancestor[parent else continue].shares { shares[i] += share }
    }
  }

  Mix { shares: shares.map(total => total / F64(2 * max(group.size, 1))) }
}

// How a founder's descendants are faring.
pub data Lineage { kept: Int = 0, undecided: Int = 0, culled: Int = 0 }

pub fn Lineage.surviving(self) -> Int { @kept + @undecided }

pub fn lineage_of(selection: Selection, founder: Size) -> Lineage {
  var lineage = Lineage {}
  for plant, is_descendant in selection.trial.descendants_of(founder) {
    if not is_descendant { continue }
    match selection.verdicts[plant] {
      :kept => lineage.kept += 1
      :waiting | :retaste(_) => lineage.undecided += 1
      :culled => lineage.culled += 1
    }
  }

  lineage
}

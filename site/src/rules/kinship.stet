// The kinship of two plants is the chance that a gene picked from each is the same one, inherited
// from a shared ancestor. It's 0.25 for full siblings, 0.125 for half siblings and 0.0625 for first
// cousins. Founders, and parents that nobody recorded, count as unrelated to each other.
import ./kinship_rounding { certain, rounded, shown_kinship }
import ./pedigree { Parents, Pedigree }

pub type Kinship = Decimal(4)

type Chance = Int where 0 <= it <= certain

fn halfway(a: Chance, b: Chance) -> Chance {
  claim 0 <= 2 * result - (a + b) <= 1

  (a + b + 1) / 2
}

// Each ancestor has a row, with its kinship to every earlier ancestor and then to itself.
// `pedigree` lets a proof tell which trial the table belongs to.
pub type KinshipTable { pub readonly pedigree: ProofOnly<Pedigree>, rows: List<List<Chance>> }
  claim @rows.size == @pedigree.ancestors.size and are_rows_of(@rows, @pedigree)

spec fn are_rows_of(rows: [List<Chance>], pedigree: Pedigree) -> Bool {
  every a in 0..rows.size {
    rows[a].size == a + 1 and every b in 0..=a { rows[a][b] == rounded(pedigree, a, b) }
  }
}

pub fn KinshipTable.new(pedigree: Pedigree) -> KinshipTable {
  claim result.pedigree == pedigree

  var rows = List<List<Chance>>()
  for position, ancestor in pedigree.ancestors {
    invariant rows.size == position and are_rows_of(rows, pedigree)

    parents = ancestor.parents
    var row = List.filled_by(position, earlier => child_with(rows, parents, Size(earlier)))
    row.push(halfway(certain, lookup(rows, parents.mother, parents.father)))
    rows.push(row)
  }

  KinshipTable { pedigree: proof_only(pedigree), rows }
}

fn lookup(rows: [List<Chance>], first: Size?, second: Size?) -> Chance {
  (some(a), some(b)) = (first, second) else return 0
  rows[max(a, b)][min(a, b)]
}

fn child_with(rows: [List<Chance>], parents: Parents, other: Size?) -> Chance {
  halfway(lookup(rows, parents.mother, other), lookup(rows, parents.father, other))
}

// The kinship of two different seedlings, given the parents of each.
pub fn KinshipTable.between(self, a: Parents, b: Parents) -> Kinship {
  claim result.units == shown_kinship(@pedigree, a, b)

  to_kinship(halfway(child_with(@rows, a, b.mother), child_with(@rows, a, b.father)))
}

fn to_kinship(chance: Chance) -> Kinship {
  // Dropping the later decimals never moves a pair to the other side of a limit.
  claim every limit: Kinship {
    (result < limit) == (chance * 10_000 < limit.units * certain)
  }

  Kinship.units(chance * 10_000 / certain)
}

// The average kinship of all the pairs in a group of seedlings. It's none if there's no pair.
pub fn KinshipTable.average_within(self, group: [Parents]) -> Kinship? {
  if group.size < 2 { return none }
  var total: Kinship = 0
  for i, plant in group { total += group[..i].sum(other => @between(plant, other)) }
  total.div(group.size * (group.size - 1) / 2, :half_up)
}

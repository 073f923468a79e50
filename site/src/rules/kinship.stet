// The kinship of two plants is the chance that a gene picked from each is the same one, inherited
// from a shared ancestor. It's 0.25 for full siblings, 0.125 for half siblings and 0.0625 for first
// cousins. Founders, and parents that nobody recorded, count as unrelated to each other.
import ./pedigree { Parents, Pedigree }

pub type Kinship = Decimal(4)

// Chances are counted in parts of this, which stays exact through 19 generations on each side.
// Beyond that, a half is rounded up, so that a cross never looks safer than it is.
const certain = 1 << 40

type Chance = Int where 0 <= it <= certain

fn halfway(a: Chance, b: Chance) -> Chance {
  claim 0 <= 2 * result - (a + b) <= 1

  (a + b + 1) / 2
}

// Each ancestor has a row, with its kinship to every earlier ancestor and then to itself.
pub type KinshipTable { rows: List<List<Chance>> }

pub fn KinshipTable.new(pedigree: Pedigree) -> KinshipTable {
  var table = KinshipTable { rows: [] }
  for position, ancestor in pedigree.ancestors {
    parents = ancestor.parents
    var row = List.filled_by(position, earlier => table.child_with(parents, Size(earlier)))
    row.push(halfway(certain, table.lookup(parents.mother, parents.father)))
    table.rows.push(row)
  }

  table
}

fn KinshipTable.lookup(self, first: Size?, second: Size?) -> Chance {
  (some(a), some(b)) = (first, second) else return 0
  @rows[max(a, b)][min(a, b)]
}

fn KinshipTable.child_with(self, parents: Parents, other: Size?) -> Chance {
  halfway(@lookup(parents.mother, other), @lookup(parents.father, other))
}

// The kinship of two different seedlings, given the parents of each.
pub fn KinshipTable.between(self, a: Parents, b: Parents) -> Kinship {
  to_kinship(halfway(@child_with(a, b.mother), @child_with(a, b.father)))
}

fn to_kinship(chance: Chance) -> Kinship {
  // Dropping the later decimals never moves a pair to the other side of a limit.
  claim every limit: Kinship {
    (result < limit) == (chance * 10_000 < limit.units * certain)
  }

  Kinship.units(chance * 10_000 / certain)
}

// The average kinship of all the pairs in a group of seedlings. It's none if there's no pair.
pub fn KinshipTable.average_within(self, group: [Parents]) -> Kinship? {
  if group.size < 2 { return none }
  var total: Kinship = 0
  for i, plant in group { total += group[..i].sum(other => @between(plant, other)) }
  total.div(group.size * (group.size - 1) / 2, :half_up)
}

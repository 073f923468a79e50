import ./pedigree { Ancestor }

fn cross(mother: Size?, father: Size?) -> Parents { Parents { mother, father } }

fn table_of(crosses: [Parents]) -> KinshipTable {
  KinshipTable(Pedigree { ancestors: crosses.map(parents => Ancestor { name: "", parents }) })
}

test "the textbook relationships have their textbook kinship" {
  // There are four founders, and then two full siblings.
  table = table_of(List.filled(4, Parents {}) + [cross(0, 1), cross(0, 1)])
  expect table.between(cross(0, 1), cross(2, 3)) == 0
  expect table.between(cross(0, 1), cross(1, 0)) == 0.25
  expect table.between(cross(0, 1), cross(0, 2)) == 0.125
  expect table.between(cross(4, 2), cross(5, 3)) == 0.0625
  expect table.between(cross(4, 5), cross(4, 5)) == 0.375
  expect table.between(cross(0, 0), cross(0, 0)) == 0.5
}

test "two unrecorded fathers aren't taken for the same plant" {
  expect table_of([Parents {}]).between(cross(0, none), cross(0, none)) == 0.125
}

test "a group's average covers each pair once" {
  table = table_of(List.filled(3, Parents {}))
  expect table.average_within([cross(0, 1)]) is none
  expect table.average_within([cross(0, 1), cross(0, 1), cross(0, 2)]) == 0.1667
}

// This model shares nothing with the table. It deals out the founders' genes in every way that
// they could be inherited, and counts how often the last two plants' genes match.
fn kinship_by_dealing_genes(plants: [Parents]) -> Kinship {
  deals = 1 << (2 * plants.count(parents => parents != Parents {}))
  var matches = 0
  for deal in 0..deals {
    var genes = List<Int>(), coins = deal
    for parents in plants {
      for parent in [parents.mother, parents.father] {
        genes.push(if parent is some(known) { genes[2 * known + coins % 2] } else { genes.size })
        if parents != Parents {} { coins /= 2 }
      }
    }

    last = genes[genes.size - 4..]
    matches += last[..2].sum(gene => last[2..].count(other => other == gene))
  }

  Kinship.units(matches * 10_000 / (4 * deals))
}

// The choice that's one past the last ancestor stands for an unrecorded parent.
fn pick_parent(choice: u8, ancestors: Size) -> Size? {
  position = Int(choice) % (ancestors + 1)
  if position < ancestors { position } else { none }
}

test "the table agrees with dealing out genes" (choices: [(u8, u8); 5]) {
  var plants = List.filled(2, Parents {})
  for (mother, father) in choices {
    ancestors = min(plants.size, 5)
    plants.push(cross(pick_parent(mother, ancestors), pick_parent(father, ancestors)))
  }

  expect table_of(plants[..5]).between(plants[5], plants[6]) == kinship_by_dealing_genes(plants)
}

// What the page writes has to load again as what it was.
import unicode
import ../rules/crosses { CrossRules, suggest }
import ../rules/kinship { KinshipTable }
import ../rules/pedigree { Ancestor, Parents, Pedigree }
import ../rules/trial { Bench, Seedling }
import ./intake { assemble }
import ./names { name_key }
import ./parents { ParentRow }
import ./sheet { read_sheet }

// Whatever a spreadsheet or a CSV reader might take for more than text.
const pieces = [
  "26-1", "E-12", "007", "1", "Mar", "true", "Aka", "苺", "'", "\"", "=", "＝", "+", "-", "@", ",",
  ";", "|", " ", "\t", "\n", "\r", "",
]

type Piece = Int where 0 <= it < pieces.size
type Spelling = List<Piece> where 1 <= it.size <= 4

// Loading trims a name, takes a blank or dashes alone for a gap, and refuses a lone quotation mark,
// so it gives no trial such a name.
fn name_from(spelling: Spelling) -> Text {
  name: Text = unicode.trim(spelling.map(piece => pieces[piece]).join(""))
  if name.bytes.all(byte => byte == '-') or name == "\"" { "{name}1" } else { name }
}

fn trial_of(siblings: [Text], mother: Str, father: Str, bench: Str) -> Trial {
  parents = Parents { mother: 0, father: 1 }
  Trial {
    standard: "Std",
    pedigree: Pedigree { ancestors: [Ancestor { name: mother }, Ancestor { name: father }] },
    benches: [Bench { name: bench }],
    seedlings: siblings.map(name => Seedling { name, bench: 0, parents }),
  }
}

// The list that the page writes for full siblings on one bench.
fn list_of(siblings: [Text], mother: Str, father: Str, bench: Str) -> Text {
  trial = trial_of(siblings, mother, father, bench)
  unscored = List<Score?>.filled(siblings.size, none)
  seedling_list(Selection(trial, 1), unscored, trial.plants())
}

fn expect_read_back(name: Text, mother: Text, father: Text, bench: Text) {
  loaded = read_sheet(list_of([name], mother, father, bench))
  expect loaded.parentage == [ParentRow { name, mother: :named(mother), father: :named(father) }]
  expect loaded.measurements.map(row => (row.name, row.bench)) == [(name, bench)]

  var selection = Selection(trial_of([name], mother, father, bench), 1)
  expect selection.adopt([:kept], []) == :adopted
  expect read_sheet(parentage_list(selection)).parentage == [
    ParentRow { name: mother, mother: :gap, father: :gap },
    ParentRow { name: father, mother: :gap, father: :gap },
    ParentRow { name, mother: :named(mother), father: :named(father) },
  ]
}

test "any name in a list is read back as that name" (spellings: [Spelling; 4]) {
  names = spellings.map(spelling => name_from(spelling))
  expect_read_back(names[0], names[1], names[2], names[3])
}

test "semicolons and line breaks in its names don't make a list unreadable" {
  expect_read_back("26-1", ";\n26-1", ";\n26-1", ";26-1")
}

test "every name of up to three pieces is read back" {
  for a in 0..pieces.size {
    for b in 0..pieces.size {
      for c in 0..pieces.size {
        name = name_from([a, b, c])
        expect_read_back(name, name, name, name)
      }
    }
  }
}

test "cousins keep their kinship, whatever their downloaded parents are called" (
  spellings: [Spelling; 2],
) {
  sisters = spellings.map(spelling => name_from(spelling))
  if name_key(sisters[0]) == name_key(sisters[1]) { return }
  last_season = read_sheet(list_of(sisters, "Beni", "Cho", "A"))
  var this_season = read_sheet("name,bench\nN1,A\nN2,A")
  this_season.parentage = [
    ParentRow { name: "N1", mother: :named(sisters[0]), father: :named("Dai") },
    ParentRow { name: "N2", mother: :named("Wild"), father: :named(sisters[1]) },
  ]

  trial = assemble([last_season, this_season], "Std").trial
  expect trial.seedlings.map(seedling => seedling.name) == ["N1", "N2"]
  var selection = Selection(trial, 2)
  expect selection.adopt([:kept, :kept], []) == :adopted
  table = KinshipTable(trial.pedigree)
  expect suggest(selection, table, [none, none], CrossRules { limit: 0.0625 }) == []
  expect suggest(selection, table, [none, none], CrossRules { limit: 0.0626 })
    == [Cross { mother: 0, father: 1, kinship: 0.0625 }]
}

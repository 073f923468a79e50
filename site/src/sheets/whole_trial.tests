// Made-up trials go from untidy CSV to the page's figures, and are compared with a plain model.
// This covers the reading of the sheets, which comes before any proof begins.
import random { Rng }
import ../rules/crosses { CrossRules, allowed }
import ../rules/kinship { KinshipTable }
import ../rules/measures { Quality }
import ../rules/selection { Selection, Verdict }
import ../rules/trial { Trial }
import ./intake { assemble }
import ./names { name_key }
import ./reports
import ./sheet { read_sheet }

const ancestors = 80
const seedlings = 12
const benches = 3

// The model numbers the ancestors, oldest first, and then the seedlings. Each plant has a list of
// its known parents.
type FamilyTree = List<List<Size>>

// With a short reach, the parents are recent, which gives dozens of generations of inbreeding.
fn made_up_tree(edit rng: Rng) -> FamilyTree {
  reach = [3, 10, ancestors][rng.below(3)]
  var tree = FamilyTree()
  for plant in 0..ancestors + seedlings {
    older = min(plant, ancestors)
    known = if plant < 4 { 0 } else if rng.chance(0.15) { rng.below(2) } else { 2 }
    var parents = List<Size>()
    for _ in 0..known { parents.push(older - 1 - rng.below(min(older, reach))) }
    tree.push(parents)
  }

  tree
}

fn spelled(edit rng: Rng, plant: Int) -> Text { "{["P", "p", "Ｐ", " ｐ"][rng.below(4)]}{plant}" }

fn number_in(name: Str) -> Size {
  Size(name_key(name)[1..].to_int() else panic("{name} has a number"))
}

const unknown_parents = [
  "", "0", "０", "-", "Unknown", "不明", "ＯＰ", "o.p.", "Open", "open pollinated", "NONE", "なし",
  "自然交雑",
]

const selfings = ["self", "Ｓｅｌｆ", "SELFED", "自殖"]
const gaps = ["", " ", "-", "－", "NA", "#N/A", "欠測"]

fn parentage_of(tree: FamilyTree, edit rng: Rng) -> Text {
  var rows = List<Text>()
  for plant, parents in tree {
    var cells = List<Text>()
    for parent in parents { cells.push(spelled(edit rng, parent)) }
    while cells.size < 2 { cells.push(unknown_parents[rng.below(unknown_parents.size)]) }
    rng.shuffle(edit cells)
    is_selfed = parents.is_empty() or (parents is [mother, father] and mother == father)
    if is_selfed and rng.chance(0.5) { cells[1] = selfings[rng.below(selfings.size)] }
    rows.push("{spelled(edit rng, plant)},{cells.join(",")}")
  }

  rng.shuffle(edit rows)
  "name,mother,father\n{rows.join("\n")}"
}

fn load(tree: FamilyTree, edit rng: Rng) -> Trial {
  potted = List.filled_by(seedlings, i => "P{ancestors + i},A").join("\n")
  assemble(
    [read_sheet(parentage_of(tree, edit rng)), read_sheet("name,bench\n{potted}")],
    "Std",
  ).trial
}

// This is Henderson's method, which is nothing like the page's. Each plant adds some variation of
// its own, and two plants are related by the shares of it that they both inherit.
data Inheritance { shares: List<List<F64>> = [], variation: List<F64> = [] }

fn Inheritance.new(tree: FamilyTree) -> Inheritance {
  var model = Inheritance {}
  for plant, parents in tree {
    model.variation.push(0.5 - parents.sum(parent => model.kinship(parent, parent)) / 4.0)
    model.shares.push(List.filled_by(tree.size, source => {
      if source == plant { 1.0 } else { parents.sum(parent => model.shares[parent][source]) / 2.0 }
    }))
  }

  model
}

fn Inheritance.kinship(self, a: Size, b: Size) -> F64 {
  var total = 0.0
  for source, own in @variation { total += @shares[a][source] * @shares[b][source] * own }
  total
}

test "every pair has the kinship that the sheets give it, and is crossed only if it may be" (
  seed: u64,
) {
  var rng = random.new(seed)
  tree = made_up_tree(edit rng)
  (trial, model) = (load(tree, edit rng), Inheritance(tree))
  table = KinshipTable(trial.pedigree)
  var fitting = List<(Size, Size)>()
  for a in trial.plants() {
    for b in trial.plants()[a + 1..] {
      exact = model.kinship(ancestors + a, ancestors + b)
      shown = table.between(trial.seedlings[a].parents, trial.seedlings[b].parents)

      // The page may round up by a billionth before it cuts to four decimals.
      expect -1e-5 <= exact * 10_000.0 - F64(shown.units) < 1.0
      if exact < 0.25 and tree[ancestors + a].size == 2 and tree[ancestors + b].size == 2 {
        fitting.push((a, b))
      }
    }
  }

  var selection = Selection(trial, seedlings)
  expect selection.adopt(List.filled(seedlings, :kept), []) == :adopted
  expect allowed(selection, table, CrossRules { limit: 0.25 }).map(it => (it.mother, it.father))
    == fitting
}

test "each cull loses just the founders that the sheets say it does" (seed: u64) {
  var rng = random.new(seed)
  tree = made_up_tree(edit rng)
  (trial, model) = (load(tree, edit rng), Inheritance(tree))
  var selection = Selection(trial, 1)
  for plant in 0..seedlings {
    (own, later) = (model.shares[ancestors + plant], model.shares[ancestors + plant + 1..])
    var ended = List<Size>()
    for founder, parents in tree[..ancestors] {
      if parents.is_empty() and own[founder] > 0.0 and later.all(shares => shares[founder] == 0.0) {
        ended.push(founder)
      }
    }

    next = selection.verdicts_with([plant], :culled)
    lost = selection.founders_lost_by(next)
    expect lost.map(founder => number_in(trial.pedigree.name(founder))).sorted() == ended
    expect selection.adopt(next, lost) == :adopted
  }
}

test "with just the download, next season has the kinships and founders of the whole family" (
  seed: u64,
) {
  var rng = random.new(seed)
  var tree = made_up_tree(edit rng), selection = Selection(load(tree, edit rng), seedlings)
  var verdicts = List<Verdict>()
  for _ in 0..seedlings {
    verdicts.push([Verdict.kept, :culled, :waiting][rng.below(3)])
  }

  expect selection.adopt(verdicts, selection.trial.pedigree.founders()) == :adopted

  // Any kept plant may be a parent, and so may any ancestor, even of a seedling that was culled.
  shares = Inheritance(tree).shares
  stock = List.filled_by(tree.size, plant => Size(plant)).filter(plant => {
    if plant >= ancestors { return verdicts[plant - ancestors] == :kept }
    shares[ancestors..].any(own => own[plant] > 0.0)
  })

  first = tree.size
  var sheet = "name,mother,father,bench"
  for plant in first..first + seedlings {
    (mother, father) =
      (stock[rng.below(stock.size)], stock[stock.size - 1 - rng.below(stock.size) / 4])
    tree.push([mother, father])
    sheet += "\nP{plant},P{mother},P{father},A"
  }

  download = read_sheet(reports.parentage_list(selection))
  (trial, model) = (assemble([download, read_sheet(sheet)], "Std").trial, Inheritance(tree))
  expect trial.seedlings.map(it => number_in(it.name)) == List.filled_by(seedlings, i => first + i)
  table = KinshipTable(trial.pedigree)
  for a in trial.plants() {
    for b in trial.plants()[a + 1..] {
      shown = table.between(trial.seedlings[a].parents, trial.seedlings[b].parents)
      expect -1e-5 <= model.kinship(first + a, first + b) * 10_000.0 - F64(shown.units) < 1.0
    }
  }

  founders = stock.filter(plant => {
    tree[plant].is_empty() and model.shares[first..].any(own => own[plant] > 0.0)
  })

  expect trial.pedigree.founders().map(it => number_in(trial.pedigree.name(it))).sorted()
    == founders
  expect download.parentage.map(row => number_in(row.name)).sorted() == stock
  for i, row in download.parentage {
    earlier = download.parentage[..i].map(it => it.name)
    expect [row.mother, row.father].all(parent => parent is not :named(name) or earlier.has(name))
  }
}

// Adds one to three rows for a plant, with many gaps. Returns the average of each quality.
fn measure(name: Str, bench: Int, edit rows: List<Text>, edit rng: Rng) -> List<Int?> {
  var amounts = List.filled(Quality.all.size, List<Int>())
  for _ in 0..=rng.below(3) {
    var row = "{name},{bench}"
    for i, quality in Quality.all {
      if rng.chance(0.5) {
        row += ",{gaps[rng.below(gaps.size)]}"
      } else {
        // Multiples of six have whole averages. A yield is often a real zero.
        amount = 6 * (quality.least + rng.below(5))
        row += ",{quality.number(amount)}"
        amounts[i].push(amount)
      }
    }

    rows.push(row)
  }

  amounts.map(known => if known.is_empty() { none } else { some(known.sum() / known.size) })
}

test "a lead comes from just the cells that were filled in, on its own bench" (seed: u64) {
  var rng = random.new(seed), rows = List<Text>()
  var usual = List<List<Int?>>(), own = List<List<Int?>>()
  for bench in 0..benches { usual.push(measure("Std", bench, edit rows, edit rng)) }
  for i in 0..seedlings { own.push(measure("P{i}", i % benches, edit rows, edit rng)) }
  rng.shuffle(edit rows)
  parentage = read_sheet(parentage_of(List.filled(seedlings, []), edit rng))
  measurements = read_sheet("name,bench,sweetness,firmness,yield\n{rows.join("\n")}")
  trial = assemble([parentage, measurements], "Std").trial
  expect trial.seedlings.size == seedlings
  for plant, seedling in trial.seedlings {
    number = number_in(seedling.name)
    for i, quality in Quality.all {
      expect trial.lead(plant, quality) == match (own[number][i], usual[number % benches][i]) {
        (some(amount), some(standard)) => some(amount - standard)
        else => none
      }
    }
  }
}

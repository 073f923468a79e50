// Turns rows of parentage, which may come in any order, into a pedigree.
import ../rules/pedigree { Ancestor, Parents, Pedigree }
import ./names { name_key }
import ./parents { ParentRow }
import ./problem { Problem }

// Both maps go by `name_key`. A plant has a position once it's known to be someone's ancestor.
pub type Parentage {
  rows: Map<Text, ParentRow>,
  positions: Map<Text, Size> = Map(),
  ancestors: List<Ancestor> = [],
}

pub fn Parentage.new(listed: [ParentRow]) -> Parentage {
  // No plant is given a parent that one of its rows says is unknown.
  claim if succeeds {
    every row in listed {
      result.rows.get(name_key(row.name)) is some(used)
        and (row.mother != :unknown or used.mother is not :named(_))
        and (row.father != :unknown or used.father is not :named(_))
    }
  }

  // A plant that's measured twice may have its parents on just one of its rows.
  var rows = Map<Text, ParentRow>()
  for row in listed {
    edit known = rows.get_or_insert(name_key(row.name), row)
    if not has_parents(known) { known = row }
  }

  for row in listed {
    known = rows.get(name_key(row.name)) else panic("every plant has a row")
    if contradicts(row, known) {
      fail Problem { message: "{row.name} is listed twice, with different parents." }
    }
  }

  Parentage { rows }
}

fn has_parents(row: ParentRow) -> Bool { row.mother is :named(_) or row.father is :named(_) }

// `known` names a parent if any of the plant's rows does.
fn contradicts(row: ParentRow, known: ParentRow) -> Bool {
  if has_parents(row) { return parent_keys(row) != parent_keys(known) }
  (row.mother == :unknown and known.mother is :named(_))
    or (row.father == :unknown and known.father is :named(_))
}

fn parent_keys(row: ParentRow) -> (Text?, Text?) {
  (row.mother.name().map(name => name_key(name)), row.father.name().map(name => name_key(name)))
}

pub fn Parentage.lists(self, name: Str) -> Bool { @rows.has(name_key(name)) }

pub fn Parentage.has_parents_for(self, name: Str) -> Bool {
  @rows.get(name_key(name)) is some(row) and has_parents(row)
}

// The names of the plants that have a recorded parent.
pub fn Parentage.bred_plants(self) -> List<Text> {
  @rows.values().filter(has_parents).map(row => row.name)
}

pub fn Parentage.is_ancestor(self, name: Str) -> Bool { @positions.has(name_key(name)) }

pub fn Parentage.pedigree(self) -> Pedigree { Pedigree { ancestors: @ancestors } }

// Adds all of a plant's ancestors to the pedigree, and returns where its parents are. `path` has
// the descendants that led here.
pub fn Parentage.trace(edit self, name: Str, path: [Text] = []) -> Parents fails Problem | TooDeep {
  max_depth 400

  key = name_key(name)
  if path.has(key) {
    fail Problem { message: "{name} is listed as its own ancestor." }
  }

  row = copy (@rows.get(key) else return Parents {})
  longer = path + [key]
  mother = @place(row.mother.name(), longer)
  father = @place(row.father.name(), longer)
  Parents { mother, father }
}

fn Parentage.place(edit self, parent: Text?, path: [Text]) -> Size? fails Problem | TooDeep {
  name = try parent
  key = name_key(name)
  if @positions.get(key) is some(position) { return position }
  parents = @trace(name, path)
  @positions[key] = @ancestors.size
  @ancestors.push(Ancestor { name: @rows.get(key)?.name else name, parents })
  @ancestors.size - 1
}

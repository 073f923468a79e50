// Reads a row's mother and father, and the words that stand for an unknown or a selfed parent.
import ./header { Column }
import ./names { name_key }
import ./problem { Problem }

// A word such as OP says that the parent is `unknown`, where a `gap` says nothing.
pub type Parent = named(Text) | unknown | gap

pub fn Parent.name(self) -> Text? {
  if self is :named(name) { name } else { none }
}

pub data ParentRow { name: Text, mother: Parent, father: Parent }

// Pedigree programs write an unknown parent as 0, and breeders as a word for open pollination.
const unknown_parent_words = [
  "0", "op", "o.p.", "open", "open pollinated", "none", "なし", "自然交雑",
]

const selfing_words = ["self", "selfed", "自殖"]

pub fn parent_row(name: Str, cells: Map<Column, Text>) -> ParentRow {
  (mother, father) = (parent(cells, :mother), parent(cells, :father))
  if mother is :named(word) and means_selfed(word) {
    fail Problem {
      message: "A mother can't be “{word}”. Give her name, and write “{word}” as the father.",
    }
  }

  if father is :named(word) and means_selfed(word) {
    return ParentRow { name, mother, father: if mother == :gap { :unknown } else { mother } }
  }

  ParentRow { name, mother, father }
}

fn parent(cells: Map<Column, Text>, column: Column) -> Parent {
  name = cells.get(column) else return :gap
  if unknown_parent_words.has(name_key(name)) { :unknown } else { :named(name) }
}

fn means_selfed(cell: Str) -> Bool { selfing_words.has(name_key(cell)) }

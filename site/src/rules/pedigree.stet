// The varieties and breeding lines that the seedlings descend from.
import json { Json }

// A parent is a position in the pedigree, or none if nobody recorded it.
pub data Parents is Json { mother: Size? = none, father: Size? = none }

pub fn Parents.are_known(self) -> Bool { @mother is not none and @father is not none }

pub fn Parents.count_known(self) -> Int { [@mother, @father].count(parent => parent is not none) }

pub fn Parents.are_before(self, position: Int) -> Bool {
  (@mother else -1) < position and (@father else -1) < position
}

pub data Ancestor is Json { name: Text, parents: Parents = Parents {} }

// Parents come before their offspring, so no plant can be its own ancestor.
pub data Pedigree is Json { ancestors: List<Ancestor> } where is_in_order(ancestors)

fn is_in_order(ancestors: [Ancestor]) -> Bool {
  every i in 0..ancestors.size { ancestors[i].parents.are_before(i) }
}

// A founding variety is an ancestor that has no recorded parents.
pub fn Pedigree.is_founder(self, ancestor: Size) -> Bool {
  ancestor < @ancestors.size and @ancestors[ancestor].parents == Parents {}
}

pub fn Pedigree.founders(self) -> List<Size> {
  claim every ancestor: Size { result.has(ancestor) == @is_founder(ancestor) }

  var founders = List<Size>()
  for ancestor in 0..@ancestors.size {
    if @is_founder(ancestor) { founders.push(ancestor) }
  }

  founders
}

// Whether `plant` is the founder, or descends from it.
pub spec fn is_in_line(pedigree: Pedigree, founder: Size, plant: Size) -> Bool {
  decreases plant

  if plant >= pedigree.ancestors.size { return false }
  parents = pedigree.ancestors[plant].parents
  plant == founder
    or (parents.mother is some(mother) and is_in_line(pedigree, founder, mother))
    or (parents.father is some(father) and is_in_line(pedigree, founder, father))
}

// Marks the founder and each ancestor that descends from it.
pub fn Pedigree.line_of(self, founder: Size) -> List<Bool> {
  claim result.size == @ancestors.size
  claim every plant in 0..result.size { result[plant] == is_in_line(self, founder, plant) }

  var line = List<Bool>()
  for plant, ancestor in @ancestors {
    line.push(plant == founder or ancestor.parents.include_any(line))
  }

  line
}

pub fn Parents.include_any(self, marked: [Bool]) -> Bool {
  (@mother is some(mother) and marked[mother]) or (@father is some(father) and marked[father])
}

pub fn Pedigree.name(self, ancestor: Size?) -> Text {
  if ancestor is some(known) { @ancestors[known].name } else { "unknown" }
}

// A cross is written with the mother first.
pub fn Pedigree.cross_name(self, parents: Parents) -> Text {
  "{@name(parents.mother)} × {@name(parents.father)}"
}

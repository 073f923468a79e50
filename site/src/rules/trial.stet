// One season's seedlings, with their parentage and their measurements.
import json { Json }
import ./measures { Quality, Reading }
import ./pedigree { Parents, Pedigree, is_in_line }

// `standard` has the readings of the standard variety's plants on this bench.
pub data Bench is Json { name: Text, standard: List<Reading> = [] }

// `readings` came from the sheet, and `retastes` were typed in on the page.
pub data Seedling is Json {
  name: Text,
  bench: Size,
  parents: Parents,
  readings: List<Reading> = [],
  retastes: List<Reading> = [],
}

pub fn Seedling.all_readings(self) -> List<Reading> { @readings + @retastes }

pub fn Seedling.measured(self, quality: Quality) -> Int? {
  measures.average(@all_readings(), quality)
}

// Everywhere else, a `plant` is a seedling's position in this list.
pub data Trial is Json {
  standard: Text,
  pedigree: Pedigree,
  benches: List<Bench>,
  seedlings: List<Seedling>,
} where are_placed(seedlings, benches.size, pedigree.ancestors.size)

fn are_placed(seedlings: [Seedling], benches: Size, ancestors: Size) -> Bool {
  seedlings.all(seedling => seedling.bench < benches and seedling.parents.are_before(ancestors))
}

// A seedling's adjusted measurement, which is its lead over the standard on its own bench.
pub fn Trial.lead(self, plant: Size, quality: Quality) -> Int? {
  seedling = @seedlings[plant]
  measures.lead(seedling.all_readings(), @benches[seedling.bench].standard, quality)
}

pub fn Trial.plants(self) -> List<Size> { List.filled_by(@seedlings.size, plant => Size(plant)) }

pub fn Trial.plant_named(self, name: Str) -> Size? {
  @seedlings.find_where(seedling => seedling.name == name)
}

pub fn Trial.plants_on(self, bench: Size) -> List<Size> {
  @plants().filter(plant => @seedlings[plant].bench == bench)
}

pub fn Trial.parents_of(self, plants: [Size]) -> List<Parents> {
  plants.map(plant => @seedlings[plant].parents)
}

pub spec fn descends(trial: Trial, plant: Size, founder: Size) -> Bool {
  parents = trial.seedlings.get(plant)?.parents else return false
  (parents.mother is some(mother) and is_in_line(trial.pedigree, founder, mother))
    or (parents.father is some(father) and is_in_line(trial.pedigree, founder, father))
}

// Marks each seedling that descends from the founder.
pub fn Trial.descendants_of(self, founder: Size) -> List<Bool> {
  claim result.size == @seedlings.size
  claim every plant in 0..result.size { result[plant] == descends(self, plant, founder) }

  line = @pedigree.line_of(founder)
  @seedlings.map(seedling => seedling.parents.include_any(line))
}

// One season's seedlings, with their parentage and their measurements.
import json { Json }
import ./measures { Quality, Reading, is_average }
import ./pedigree { Parents, Pedigree, is_in_line }

// `standard` has the readings of the standard variety's plants on this bench.
pub data Bench is Json { name: Text, standard: List<Reading> = [] }

// `readings` came from the sheet, and `retastes` were typed in on the page.
pub data Seedling is Json {
  name: Text,
  bench: Size,
  parents: Parents,
  readings: List<Reading> = [],
  retastes: List<Reading> = [],
}

pub fn Seedling.all_readings(self) -> List<Reading> { @readings + @retastes }

spec fn lack(readings: [Reading], quality: Quality) -> Bool {
  every reading in readings { reading.get(quality) is none }
}

pub fn Seedling.measured(self, quality: Quality) -> Int? {
  claim (result is none) == (lack(@readings, quality) and lack(@retastes, quality))
  claim if result is some(mean) { is_average(mean, @readings + @retastes, quality) }

  measures.average(@all_readings(), quality)
}

// Everywhere else, a `plant` is a seedling's position in this list.
pub data Trial is Json {
  standard: Text,
  pedigree: Pedigree,
  benches: List<Bench>,
  seedlings: List<Seedling>,
} where are_placed(seedlings, benches.size, pedigree.ancestors.size)

fn are_placed(seedlings: [Seedling], benches: Size, ancestors: Size) -> Bool {
  seedlings.all(seedling => seedling.bench < benches and seedling.parents.are_before(ancestors))
}

// Whether both the seedling and the standard on its bench were ever measured for this quality.
pub spec fn has_lead(trial: Trial, plant: Size, quality: Quality) -> Bool {
  seedling = trial.seedlings.get(plant) else return false
  not (lack(seedling.readings, quality) and lack(seedling.retastes, quality))
    and not lack(trial.benches[seedling.bench].standard, quality)
}

// A seedling's adjusted measurement, which is its lead over the standard on its own bench.
pub fn Trial.lead(self, plant: Size, quality: Quality) -> Int? {
  require plant < @seedlings.size
  spec own = @seedlings[plant]
  spec standard = @benches[own.bench].standard
  claim (result is none) == not has_lead(self, plant, quality)
  claim if (own.measured(quality), measures.average(standard, quality))
      is (some(amount), some(usual)) {
    result == some(amount - usual)
  }

  seedling = @seedlings[plant]
  measures.lead(seedling.all_readings(), @benches[seedling.bench].standard, quality)
}

pub fn Trial.plants(self) -> List<Size> { List.filled_by(@seedlings.size, plant => Size(plant)) }

pub fn Trial.plant_named(self, name: Str) -> Size? {
  @seedlings.find_where(seedling => seedling.name == name)
}

pub fn Trial.plants_on(self, bench: Size) -> List<Size> {
  @plants().filter(plant => @seedlings[plant].bench == bench)
}

pub fn Trial.parents_of(self, plants: [Size]) -> List<Parents> {
  plants.map(plant => @seedlings[plant].parents)
}

pub spec fn descends(trial: Trial, plant: Size, founder: Size) -> Bool {
  parents = trial.seedlings.get(plant)?.parents else return false
  (parents.mother is some(mother) and is_in_line(trial.pedigree, founder, mother))
    or (parents.father is some(father) and is_in_line(trial.pedigree, founder, father))
}

// Marks each seedling that descends from the founder.
pub fn Trial.descendants_of(self, founder: Size) -> List<Bool> {
  claim result.size == @seedlings.size
  claim every plant in 0..result.size { result[plant] == descends(self, plant, founder) }

  line = @pedigree.line_of(founder)
  @seedlings.map(seedling => seedling.parents.include_any(line))
}

// The seedlings that descend from any of the founders.
pub fn Trial.plants_from(self, founders: [Size]) -> List<Size> {
  claim every plant: Size {
    result.has(plant) == any founder in founders { descends(self, plant, founder) }
  }

  lines = founders.map(founder => @descendants_of(founder))
  @plants().filter(plant => lines.any(line => line[plant]))
}

// The whole trial at a glance: every pot on every bench, and how each founder's line is faring.
import ../judging
import ../rules/ancestry { lineage_of }
import ../screens
import ../season
import ./mix_bar { Swatch }

pub view BenchMap() {
  <section class="panel bench-map">
    <h2 class="eyebrow">"Benches"</h2>
    for position, bench in season.trial.benches key position {
      <div class="bench" role="group" aria-label="Bench {bench.name}">
        <b>{bench.name}</b>
        <div class="pots">
          for plant in season.trial.plants_on(position) { <Pot plant={plant}/> }
        </div>
      </div>
    }
  </section>
}

view Pot(plant: Size) {
  live verdict = season.selection.verdicts[plant]
  live label = "{season.name(plant)}: {@verdict.label}"

  <button
    class="plain pot dot {@verdict.style}"
    aria-label={@label}
    title={@label}
    aria-current={if judging.current == plant { "true" }}
    on.click={screens.show_card(plant)}
  ></button>
}

// A founder with no kept descendant is pointed out once this few are left to judge.
const few_left = 3

pub view Founders() {
  <section class="panel founders">
    <h2 class="eyebrow">"Founders' descendants"</h2>
    <ul>
      for i, founder in season.ancestry.founders key founder {
        lineage = lineage_of(season.selection, founder)
        <li>
          <Swatch index={i}/>
          <FounderName founder={founder}/>
          if lineage.surviving() == 0 {
            <small class="badge danger">"Lost"</small>
          } else if lineage.kept == 0 and lineage.undecided <= few_left {
            <small class="badge warning">"None kept, {lineage.undecided} to judge"</small>
          } else {
            <small>"{lineage.kept} kept, {lineage.undecided} to judge"</small>
          }
        </li>
      }
    </ul>
  </section>
}

// The name leads to the founder's next descendant in the queue, if there is one.
view FounderName(founder: Size) {
  live descendants = season.trial.descendants_of(founder)

  if season.queue.first_where(plant => @descendants[plant]) is some(plant) {
    <button
      class="link"
      title="Open its next descendant's card"
      on.click={screens.show_card(plant)}
    >
      {season.pedigree.name(founder)}
    </button>
  } else {
    <span>{season.pedigree.name(founder)}</span>
  }
}

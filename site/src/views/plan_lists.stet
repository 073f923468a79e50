// The plan's numbered crosses, the pins that are on hold, and the pairs that are struck out.
import ../commands { is_first_click }
import ../rules/choices { Pair }
import ../rules/crosses { Cross }
import ../rules/measures { Quality }
import ../rules/merit
import ../rules/plan { Hold, Obstacle, Plan, Status }
import ../screens
import ../season
import ../words
import ./mix_bar { MixBar }

// A press takes its button away, or moves its row, so each handler says where the keyboard goes on.
pub view PlanList(plan: Plan) {
  fn pin(pair: Pair) {
    position = plan.pinned.size
    if season.pin(pair) == :done { focus_row(".crosses", position) }
  }

  <ol class="crosses">
    for i, cross in plan.crosses()
        key (min(cross.mother, cross.father), max(cross.mother, cross.father)) {
      pair = cross.pair()
      <CrossRow number={i + 1} cross={cross} status={plan.status(i)}>
        if plan.status(i) == :pinned {
          <Act verb="Swap" pair={pair} on.click={if is_first_click(event) { season.swap(pair) }}/>
          <Act
            verb="Unpin"
            pair={pair}
            on.click={
              season.unpin(pair)
              focus_row(".crosses", i)
            }
          />
        } else {
          <Act verb="Pin" pair={pair} on.click={pin(pair)}/>
          <Act
            verb="Strike out"
            pair={pair}
            on.click={
              season.strike(pair)
              focus_row(".crosses", i)
            }
          />
        }
      </CrossRow>
    }
  </ol>
}

// If the list has no such row once it's redrawn, this takes its last, or else the screen's heading.
fn focus_row(list: Str, position: Int) {
  row = "{list} > li:is(:nth-child({position + 1}), :last-child)"
  Window.focus_match("{row}, main:not(:has({list} > li)) #plan-heading", 0)
}

view Act(verb: Str, pair: Pair, ...button) {
  <button class="small screen-only" aria-label="{verb} {season.cross_name(pair)}" ...>
    {verb}
  </button>
}

view CrossRow(number: Int, cross: Cross, status: Status, children: view()) {
  <li class={status.style} tabindex="-1">
    <span class="cross-number">"{number}"</span>
    <Parent plant={cross.mother}/>
    <span class="muted">"×"</span>
    <Parent plant={cross.father}/>
    <div class="offspring">
      <small class="muted">"Kinship "<b class="kinship">"{cross.kinship}"</b></small>
      <MixBar mix={season.mix_of([cross.mother, cross.father])}/>
    </div>
    <Merit cross={cross}/>
    <div class="row cross-actions">
      <small class="cross-status">{status.label}</small>children()
    </div>
  </li>
}

view Merit(cross: Cross) {
  <p class="merit legend">
    for quality in Quality.all {
      if merit.lead(cross, season.trial, quality) is some(lead) {
        <span>"{quality.label} "<b>{quality.signed(lead)}</b></span>
      } else {
        <span>"No figure for {quality.name}"</span>
      }
    }
    if merit.score(cross, season.scores) is some(score) {
      <span>"Score "<b>"{score}"</b></span>
    } else {
      <span>"No score"</span>
    }
  </p>
}

view Parent(plant: Size) {
  <div class="parent">
    <button class="link" on.click={screens.show_card(plant)}>{season.name(plant)}</button>
    <small class="muted">{season.pedigree.cross_name(season.trial.seedlings[plant].parents)}</small>
  </div>
}

pub view HeldList(held: [Hold]) {
  if held.is_empty() { return }
  <h3>"On hold"</h3>
  <ul class="apart held">
    for i, hold in held {
      <li tabindex="-1">
        <div>
          <b>{season.cross_name(hold.pin)}</b>
          <small class="muted">{explain(hold.obstacle, hold.pin)}</small>
        </div>
        <Act
          verb="Unpin"
          pair={hold.pin}
          on.click={
            season.unpin(hold.pin)
            focus_row(".held", i)
          }
        />
      </li>
    }
  </ul>
}

pub view StruckList() {
  if season.choices.strikes.is_empty() { return }
  <h3>"Struck out"</h3>
  <ul class="apart struck">
    for i, pair in season.choices.strikes key pair {
      <li tabindex="-1">
        <div><b>{season.cross_name(pair)}</b></div>
        <Act
          verb="Restore"
          pair={pair}
          on.click={
            season.restore(pair)
            focus_row(".struck", i)
          }
        />
      </li>
    }
  </ul>
}

pub fn explain(obstacle: Obstacle, pair: Pair) -> Text {
  parents: List<Size> = [pair.mother, pair.father]
  match obstacle {
    :one_plant => "The mother and the father have to be different plants."
    :already_pinned => "This pair is already pinned."
    :no_limit => "The limit needs correcting."
    :not_kept => {
      "{subject(parents.filter(plant => not season.kept.has(plant)), "isn't", "aren't")} kept."
    }
    :too_close => {
      "Their kinship of {season.kinship(pair.mother, pair.father)} is at or over the limit."
    }
    :unknown_parent => {
      doubtful = parents.filter(plant => not season.trial.seedlings[plant].parents.are_known())
      "{subject(doubtful, "has", "have")} an unknown parent, and “Also cross” isn't ticked."
    }
  }
}

// The plants' names, with whichever verb agrees with them.
fn subject(plants: [Size], singular: Str, plural: Str) -> Text {
  names = words.listed(plants.map(plant => season.name(plant)))
  "{names} {if plants.size == 1 { singular } else { plural }}"
}

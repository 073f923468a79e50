// The half of a card that shows what keeping the seedling does to the breeding stock.
import ../founder_warning { founder_names }
import ../rules/ancestry { Mix, lineage_of }
import ../rules/kinship { Kinship }
import ../season
import ../words
import ./mix_bar { MixBar, Swatch }

pub view StockEffect(plant: Size) {
  // A plant that's already kept is compared with the rest of the stock.
  live others = season.kept.filter(other => other != plant)

  <section class="stock-effect">
    <h3 class="eyebrow">"What keeping it does"</h3>
    <Shift plant={plant} others={@others}/>
    if not @others.is_empty() { <Relatives plant={plant} others={@others}/> }
    <Cautions plant={plant}/>
    <AllFigures plant={plant} others={@others}/>
  </section>
}

table Effect | words: Str                               | tone: Literal {
  narrows    | "Narrows the stock's ancestry"           | "danger"
  broadens   | "Broadens the stock's ancestry"          | "success"
  holds      | "Leaves the ancestry as broad as it was" | "muted"
  starts     | "Starts the stock's ancestry"            | "success"
  unknown    | "Its ancestry is unknown"                | "warning"
}

fn effect_of(own: Mix, without: Mix, along: Mix) -> Effect {
  if own.breadth() is none { return :unknown }
  (some(from), some(to)) = (without.breadth(), along.breadth()) else return :starts
  if to < from { :narrows } else if to > from { :broadens } else { :holds }
}

const breadth_meaning = "How many founders would give the same variety, if their shares were equal"

view Shift(plant: Size, others: [Size]) {
  live own = season.mix_of([plant])
  live without = season.mix_of(others)
  live along = season.mix_of(others + [plant])
  live effect = effect_of(@own, @without, @along)

  <div>
    <p class="effect {@effect.tone}">{@effect.words}</p>
    if @along.breadth() is some(to) {
      <p class="breadth muted" title={breadth_meaning}>
        "Effective founders: "
        if @without.breadth() is some(from) { "{from} → " }
        "{to}"
      </p>
    }
  </div>
  <div class="mixes">
    <span>"This one"</span>
    <MixBar mix={@own} class="own-mix"/>
    if not others.is_empty() {
      <span>"Stock without"</span>
      <MixBar mix={@without} class="mix-without"/>
      <span>"Stock with it"</span>
      <MixBar mix={@along} class="mix-with"/>
    }
  </div>
  <p class="legend shifts">
    for i, founder in season.ancestry.founders if @own.shares[i] > 0.0 key founder {
      <span>
        <Swatch index={i}/>
        "{season.pedigree.name(founder)} {words.percent(@without.shares[i])} → {words.percent(@along.shares[i])}"
      </span>
    }
  </p>
}

const relatives_shown = 3

fn closest_first(plant: Size, others: [Size]) -> List<(Size, Kinship)> {
  others.map(other => (other, season.kinship(plant, other))).sorted_by(pair => -pair.1.units)
}

view Relatives(plant: Size, others: [Size]) {
  live relatives = closest_first(plant, others).filter(pair => pair.1 > 0)

  <dl class="facts">
    <dt>"Average kinship of the stock"</dt>
    <dd class="average-kinship">
      if season.average_kinship(others) is some(from) { "{from} → " }
      if season.average_kinship(others + [plant]) is some(to) { "{to}" }
    </dd>
    <dt>"Closest kept kin"</dt>
    <dd class="relatives">
      if @relatives.is_empty() { "None is related" }
      for i, (other, kinship) in @relatives if i < relatives_shown key other {
        <span class="badge">"{season.name(other)} {kinship}"</span>
      }
    </dd>
    <dt>"Could be crossed with"</dt>
    <dd class="partners">
      "{others.count(other => season.may_cross(plant, other, season.cross_rules))} of {others.size} kept"
    </dd>
  </dl>
}

// What the bars and the kinship chart tell only to a mouse that rests on them.
view AllFigures(plant: Size, others: [Size]) {
  live own = season.mix_of([plant])

  <details class="all-figures">
    <summary>"All the figures"</summary>
    <h4>"Its own ancestry"</h4>
    <p class="legend own-shares">
      for i, founder in season.ancestry.founders if @own.shares[i] > 0.0 key founder {
        <span>
          <Swatch index={i}/>"{season.pedigree.name(founder)} {words.percent(@own.shares[i])}"
        </span>
      }
      if @own.unknown() > 0.0 { <span>"Unknown {words.percent(@own.unknown())}"</span> }
    </p>
    if not others.is_empty() {
      <h4>"Its kinship with each kept plant"</h4>
      <p class="legend all-kin">
        for (other, amount) in closest_first(plant, others) key other {
          <span>"{season.name(other)} {amount}"</span>
        }
      </p>
    }
    <h4>"Effective founders"</h4>
    <p class="legend">"{breadth_meaning}."</p>
  </details>
}

view Cautions(plant: Size) {
  live last_of = season.ancestry.founders.filter(founder => {
    season.trial.descendants_of(founder)[plant]
      and lineage_of(season.selection, founder).surviving() == 1
  })

  if season.selection.verdicts[plant] != :culled and not @last_of.is_empty() {
    <p class="alert danger">
      "This is the last surviving descendant of {founder_names(season.trial, @last_of)}."
    </p>
  }
  if not season.trial.seedlings[plant].parents.are_known() {
    <p class="alert warning">"A parent is unknown, so its true kinship may be higher."</p>
  }
}

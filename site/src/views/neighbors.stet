// The half of a card that compares the seedling with the others on its bench.
import ../judging
import ../rules/measures { Quality, average }
import ../rules/scores { rank }
import ../season
import ../words
import ./readings { ReadingsDialog }

pub view Neighbors(plant: Size) {
  var is_entering = false

  fn enter_reading() {
    // A new reading changes the score, which would otherwise swap the card for a better one.
    judging.open_card(plant)
    @is_entering = true
  }

  <section class="neighbors">
    <div class="row">
      <h3 class="eyebrow">"Beside its bench neighbors"</h3>
      <button class="link end" on.click={enter_reading()}>"Add a reading"</button>
    </div>
    if @is_entering {
      <ReadingsDialog plant={plant} on.close={@is_entering = false}/>
    }
    for quality in Quality.all { <Comparison plant={plant} quality={quality}/> }
    <p class="legend">
      <span><i class="dot own"></i>"This one"</span>
      <span><i class="dot kept"></i>"Kept"</span>
      <span><i class="dot waiting"></i>"Waiting"</span>
      <span><i class="dot retaste"></i>"To retaste"</span>
      <span><i class="dot culled"></i>"Culled"</span>
    </p>
  </section>
}

view Comparison(plant: Size, quality: Quality) {
  live seedling = season.trial.seedlings[plant]
  live neighbors = season.trial.plants_on(@seedling.bench)
  live amounts = @neighbors.map(other => season.trial.seedlings[other].measured(quality))
  live standard = average(season.trial.benches[@seedling.bench].standard, quality)

  <div class="comparison {quality.name}">
    <p class="figures">
      <b>{quality.label}</b>
      if @seedling.measured(quality) is some(amount) {
        standing = rank(amount, @amounts)
        <span>
          "{quality.with_unit(amount)}, {words.ordinal(standing.place)} of {standing.out_of}"
        </span>
        if season.trial.lead(plant, quality) is some(lead) {
          <strong
            class="end"
            class.success={lead > 0}
            class.danger={lead < 0}
            title="Against {season.trial.standard} on this bench"
          >
            {quality.signed(lead)}
          </strong>
        } else {
          <span class="end badge warning">"No standard to adjust by"</span>
        }
      } else {
        <span class="end badge warning">"Not measured"</span>
      }
    </p>
    <Strip
      plant={plant}
      quality={quality}
      neighbors={@neighbors}
      amounts={@amounts}
      standard={@standard}
    />
  </div>
}

data Axis { low: Int, high: Int }

// How far along the strip an amount is, in percent.
fn Axis.at(self, amount: Int) -> Text {
  if @low == @high { return "50" }
  (100.0 * F64(amount - @low) / F64(@high - @low)).to_fixed(1)
}

// Every measured plant on the bench is a dot, and the standard is a line.
view Strip(plant: Size, quality: Quality, neighbors: [Size], amounts: [Int?], standard: Int?) {
  known = (amounts + [standard]).filter_map(amount => amount)
  axis = Axis { low: known.min() else return, high: known.max() else return }

  <svg
    class="strip"
    role="img"
    aria-label="{quality.label} on this bench runs from {quality.with_unit(axis.low)} to {quality.with_unit(axis.high)}"
  >
    <line class="track" x1="0%" x2="100%" y1="18" y2="18"/>
    if standard is some(usual) {
      is_on_left = usual - axis.low < axis.high - usual
      <line class="standard" x1="{axis.at(usual)}%" x2="{axis.at(usual)}%" y1="2" y2="50"/>
      <text
        x="{axis.at(usual)}%"
        y="49"
        dx={if is_on_left { 6 } else { -6 }}
        text-anchor={if is_on_left { "start" } else { "end" }}
      >
        "{season.trial.standard} (standard) {quality.with_unit(usual)}"
      </text>
    }
    for i, other in neighbors if other != plant key other {
      // The dots are staggered, so that equal amounts seldom hide each other.
      amount = amounts[i] else continue
      <circle
        class="neighbor dot {season.selection.verdicts[other].style}"
        cx="{axis.at(amount)}%"
        cy={10 + i % 5 * 4}
        r="4"
      >
        <title>"{season.name(other)}: {quality.with_unit(amount)}"</title>
      </circle>
    }
    if season.trial.seedlings[plant].measured(quality) is some(amount) {
      <circle class="dot own" cx="{axis.at(amount)}%" cy="18" r="9"/>
    }
  </svg>
}

// One seedling's card.
import ../rules/measures { Quality }
import ../rules/scores { rank }
import ../season
import ../words
import ./berry { Berry }
import ./neighbors { Neighbors }
import ./stock_effect { StockEffect }

pub view Card(plant: Size) {
  live seedling = season.trial.seedlings[plant]
  live verdict = season.selection.verdicts[plant]

  <article class="panel seedling-card" aria-label="Card of {@seedling.name}">
    <header>
      <Berry/>
      <div class="title">
        <div class="row">
          <h2 class="seedling-name">{@seedling.name}</h2>
          if @verdict != :waiting {
            <span class="badge verdict"><i class="dot {@verdict.style}"></i>{@verdict.label}</span>
          }
        </div>
        <p class="origin">
          "{season.pedigree.cross_name(@seedling.parents)} · Bench {season.trial.benches[@seedling.bench].name}"
        </p>
      </div>
      <ScoreSummary plant={plant}/>
    </header>
    <div class="halves">
      <Neighbors plant={plant}/>
      <StockEffect plant={plant}/>
    </div>
  </article>
}

view ScoreSummary(plant: Size) {
  live gaps = Quality.all.filter(quality => season.trial.lead(plant, quality) is none)

  <div class="score">
    if season.scores[plant] is some(score) {
      standing = rank(score, season.scores)
      <b title="The average seedling scores 50.">"Score {score}"</b>
      <small>"{words.ordinal(standing.place)} of {standing.out_of} in the trial"</small>
      if not @gaps.is_empty() {
        <small class="warning">
          "Scored without {words.listed(@gaps.map(quality => quality.name))}"
        </small>
      }
    } else {
      <b>"No score"</b>
      <small>"It has no adjusted measurement that counts."</small>
    }
  </div>
}

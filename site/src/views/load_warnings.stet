// What the loading dialog warns would be lost or changed.
import ../loading { counted_choices }
import ../rules/carry_over { dropped_pins, dropped_plants, with_forgotten_parents }
import ../rules/trial { Trial }
import ../season
import ../words

// The sample is replaced without a question, but no pin may go unannounced.
pub view ErasedSample() {
  if season.choices.is_empty() { return }
  <p class="alert warning">
    "This erases the sample, with your {words.listed(counted_choices(season.choices))}."
  </p>
}

pub view ErasedTrial() {
  <p class="warning">"This erases the open trial and its verdicts, and can't be undone."</p>
}

pub view ChangedStandard(standard: Str) {
  <p class="alert warning changed-standard" role="status">
    "This changes the standard from {season.trial.standard} to {standard}, "
    "so every lead will be against {standard}."
  </p>
}

// This applies to next season's trial too, whose parents are the open one's seedlings.
pub view ForgottenParents(trial: Trial) {
  live names = with_forgotten_parents(trial.pedigree, season.trial).map(ancestor => ancestor.name)

  if not @names.is_empty() {
    <p class="alert warning forgotten" role="status">
      "These sheets lack parents that the open trial has for {words.listed(@names)}. "
      "Add the older parentage, or kinship may come out too low and founders may go unnoticed."
    </p>
  }
}

// The plants that carrying over to this trial would drop. Every kept one is named, and so is
// every pin that goes with them.
pub view Dropped(trial: Trial) {
  live plants = dropped_plants(trial, season.trial)
  live kept = @plants.filter(plant => season.kept.has(plant))
  live others = @plants.filter(plant => not season.kept.has(plant))
  live pins = dropped_pins(trial, season.trial, season.choices).map(pin => season.cross_name(pin))

  if not @plants.is_empty() {
    <div class="alert warning dropped" role="status">
      <div>
        <p>
          "The new trial lacks {@plants.size.with_noun("seedling", "seedlings")} of the open one, whose verdicts and retastes will be erased."
        </p>
        if not @kept.is_empty() {
          <p><b>"Kept: {words.listed(@kept.map(plant => season.name(plant)))}."</b></p>
        }
        if not @others.is_empty() {
          <p>"Not kept: {words.listed(@others.map(plant => season.name(plant)), most: 6)}."</p>
        }
        if not @pins.is_empty() {
          <p>
            <b>
              "{if @pins.size == 1 { "This pin" } else { "These pins" }} will go: {words.listed(@pins)}."
            </b>
          </p>
        }
      </div>
    </div>
  }
}

// The dialog for the number of places, and for how the score is weighted.
import widgets/dialog { Dialog }
import ../judging
import ../rules/scores { Weight }
import ../rules/selection { Places }
import ../season { Settings }

pub view SettingsDialog(on.close) {
  // The saved settings that the fields were filled from.
  var shown = season.settings
  var places: Places? = season.selection.places
  var weights = season.weights
  var problem = ""

  fn show_newer() {
    @shown = season.settings
    @places = @shown.places
    @weights = @shown.weights
    @problem = ""
  }

  fn save() {
    count = @places else return
    if @weights.sweetness + @weights.firmness + @weights.yield == 0 {
      @problem = "Give at least one quality some weight."
      return
    }

    match season.configure(@shown, Settings { places: count, weights: @weights }) {
      :done => on.close()
      :refused => {
        @problem =
          "{season.kept.size} plants are kept. Release some before you take their places away."
      }
      :overtaken => if season.settings != @shown { show_newer() }
    }
  }

  fn start_over() {
    judging.start_over()
    on.close()
  }

  <Dialog aria-label="Selection settings" on.close={on.close()}>
    <form on.submit={save()}>
      <h2>"Settings"</h2>
      <label>"Available places" <input required inputmode="numeric" value={edit @places}/></label>
      <fieldset>
        <legend>"How much each quality counts toward the score"</legend>
        <WeightSlider label="Sweetness" weight={edit @weights.sweetness}/>
        <WeightSlider label="Firmness" weight={edit @weights.firmness}/>
        <WeightSlider label="Yield" weight={edit @weights.yield}/>
      </fieldset>
      if not @problem.is_empty() { <p class="alert danger" role="alert">{@problem}</p> }
      <footer>
        <button type="button" class="ghost start-over" on.click={start_over()}>
          "Clear all verdicts"
        </button>
        <button type="button" on.click={on.close()}>"Cancel"</button>
        <button class="primary">"Save"</button>
      </footer>
    </form>
  </Dialog>
}

view WeightSlider(label: Str, edit weight: Weight) {
  <label class="weight">
    <span>{label}</span>
    <input
      type="range"
      aria-label="Weight of {label.lower_ascii()}"
      min="0"
      max="5"
      value={edit @weight}
    />
    <b>"×{@weight}"</b>
  </label>
}

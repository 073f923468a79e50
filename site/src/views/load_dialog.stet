// The dialog in which a breeder's own sheets become the trial.
import widgets/dialog { AlertDialog }
import ../judging
import ../rules/carry_over {
  dropped_pins, dropped_plants, earlier_verdicts, name_among, with_forgotten_parents,
}
import ../rules/selection { Places }
import ../rules/trial { Trial }
import ../screens
import ../season
import ../sheets/intake { Intake, assemble, guess_standard, standard_choices }
import ../sheets/sheet { Sheet }
import ../words
import ./sheet_picker { ChosenFile, SheetPicker }

type Preview = incomplete(Text) | faulty(Text) | ready(Intake)

fn preview_of(chosen: [ChosenFile], standard: Str) -> Preview {
  sheets = chosen.map(file => file.sheet)
  if chosen.any(file => file.problem is not none) {
    return :faulty("Correct or remove the file that can't be read.")
  }

  if sheets.all(sheet => sheet.parentage.is_empty()) {
    return :incomplete("Add the parentage too.")
  }

  if sheets.all(sheet => sheet.measurements.is_empty()) {
    return :incomplete("Add the measurements too.")
  }

  if standard.is_empty() { return :incomplete("Choose the standard variety.") }
  :ready(assemble(sheets, standard) catch e { return :faulty(e.message) })
}

pub view LoadDialog(on.close) {
  var chosen = List<ChosenFile>()
  var picked_standard = ""
  var places: Places? = season.selection.places
  var carries_over = false

  // The saved places that the field was filled from.
  var shown_places = season.selection.places

  live sheets: List<Sheet> = @chosen.map(file => file.sheet)
  live choices = standard_choices(@sheets)
  live open_standard = name_among(@choices, season.trial.standard)
  live default_standard = if @carries_over and @open_standard is some(name) {
    name
  } else {
    guess_standard(@sheets) else ""
  }

  live standard = name_among(@choices, @picked_standard) else @default_standard
  live preview = preview_of(@chosen, @standard)
  live places_needed = if @carries_over and @preview is :ready(intake) {
    earlier_verdicts(intake.trial, season.selection).count(verdict => verdict == :kept)
  } else {
    0
  }

  live lacks_places = @places is some(count) and count < @places_needed
  live has_older_places = season.selection.places != @shown_places

  fn show_newer_places() {
    @shown_places = season.selection.places
    @places = @shown_places
  }

  fn start() {
    (:ready(intake), some(count)) = (@preview, @places) else return
    if season.check([:places(@shown_places)]) == :overtaken { return show_newer_places() }
    outcome = if @carries_over {
      await judging.carry_over_to(intake.trial, count)
    } else {
      await judging.start_afresh(intake.trial, count)
    }

    if outcome == :overtaken and @has_older_places { show_newer_places() }
    if outcome != :done { return }
    judging.resume_queue()
    screens.show(:queue)
    await on.close()
  }

  <AlertDialog class="wide-dialog" aria-label="Load a trial" on.close={on.close()}>
    <form on.submit={await start()}>
      <h2>"Load a trial"</h2>
      <SheetPicker chosen={edit @chosen}/>
      <div class="fields">
        <label>
          "Standard variety"
          <select
            disabled={@choices.is_empty()}
            value={@standard}
            on.change={@picked_standard = value}
          >
            <option value="">"Choose one"</option>
            for name in @choices { <option value={name}>{name}</option> }
          </select>
        </label>
        <label>"Available places" <input required inputmode="numeric" value={edit @places}/></label>
      </div>
      if not @chosen.is_empty() { <Findings preview={@preview}/> }
      if not season.is_sample {
        if @preview is :ready(intake) { <ForgottenParents trial={intake.trial}/> }
        <label>
          <input type="checkbox" checked={edit @carries_over}/>
          "It's the same trial, so carry over my verdicts, retastes, pins and strikes by name"
        </label>
        if not @carries_over {
          <p class="warning">"This erases the open trial and its verdicts, and can't be undone."</p>
        } else if @preview is :ready(intake) {
          <Dropped trial={intake.trial}/>
        }
      } else if not season.choices.is_empty() {
        // The sample is replaced without a question, but no pin may go unannounced.
        <p class="alert warning">
          "This erases the sample, with your {words.listed(judging.counted_choices(season.choices))}."
        </p>
      }
      if @carries_over and not @standard.is_empty() and @open_standard != @standard {
        <p class="alert warning changed-standard" role="status">
          "This changes the standard from {season.trial.standard} to {@standard}, "
          "so every lead will be against {@standard}."
        </p>
      }
      if @lacks_places {
        <p class="alert danger">"The {@places_needed} plants that are kept need a place each."</p>
      }
      <footer>
        <button type="button" on.click={on.close()}>"Cancel"</button>
        <button class="primary" disabled={@preview is not :ready(_) or @lacks_places}>
          "Start judging"
        </button>
      </footer>
    </form>
  </AlertDialog>
}

view Findings(preview: Preview) {
  <div class="findings" role="status">
    match preview {
      :incomplete(step) => <p class="alert">{step}</p>
      :faulty(problem) => <p class="alert danger">{problem}</p>
      :ready(Intake { trial, notes }) => {
        <p class="alert success">
          "{trial.seedlings.size.with_noun("seedling", "seedlings")} on "
          "{trial.benches.size.with_noun("bench", "benches")}, from "
          "{trial.pedigree.founders().size.with_noun("founding variety", "founding varieties")}."
        </p>
        <ul>
          for note in notes { <li>{note}</li> }
        </ul>
      }
    }
  </div>
}

// This applies to next season's trial too, whose parents are the open one's seedlings.
view ForgottenParents(trial: Trial) {
  live names = with_forgotten_parents(trial.pedigree, season.trial).map(ancestor => ancestor.name)

  if not @names.is_empty() {
    <p class="alert warning forgotten" role="status">
      "These sheets lack parents that the open trial has for {words.listed(@names)}. "
      "Add the older parentage, or kinship may come out too low and founders may go unnoticed."
    </p>
  }
}

// The plants that carrying over to this trial would drop. Every kept one is named, and so is
// every pin that goes with them.
view Dropped(trial: Trial) {
  live plants = dropped_plants(trial, season.trial)
  live kept = @plants.filter(plant => season.kept.has(plant))
  live others = @plants.filter(plant => not season.kept.has(plant))
  live pins = dropped_pins(trial, season.trial, season.choices).map(pin => season.cross_name(pin))

  if not @plants.is_empty() {
    <div class="alert warning dropped" role="status">
      <div>
        <p>
          "The new trial lacks {@plants.size.with_noun("seedling", "seedlings")} of the open one, whose verdicts and retastes will be erased."
        </p>
        if not @kept.is_empty() {
          <p><b>"Kept: {words.listed(@kept.map(plant => season.name(plant)))}."</b></p>
        }
        if not @others.is_empty() {
          <p>"Not kept: {words.listed(@others.map(plant => season.name(plant)), most: 6)}."</p>
        }
        if not @pins.is_empty() {
          <p>
            <b>
              "{if @pins.size == 1 { "This pin" } else { "These pins" }} will go: {words.listed(@pins)}."
            </b>
          </p>
        }
      </div>
    </div>
  }
}

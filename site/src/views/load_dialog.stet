// The dialog in which a breeder's own sheets become the trial.
import widgets/dialog { AlertDialog }
import ../judging
import ../loading
import ../rules/selection { Places }
import ../screens
import ../season
import ../sheets/intake { Intake }
import ../sheets/preview { Preview }
import ../sheets/sheet { Sheet }
import ./load_warnings { ChangedStandard, Dropped, ErasedSample, ErasedTrial, ForgottenParents }
import ./sheet_picker { ChosenFile, SheetPicker }

pub view LoadDialog(on.close) {
  var chosen = List<ChosenFile>()
  var picked_standard = ""
  var places: Places? = season.selection.places
  var carries_over = false

  // The saved places that the field was filled from.
  var shown_places = season.selection.places

  live sheets: List<Sheet> = @chosen.map(file => file.sheet)
  live has_faulty_file = @chosen.any(file => file.problem is not none)
  live draft = loading.draft(@sheets, @has_faulty_file, @picked_standard, @carries_over)
  live lacks_places = @places is some(count) and count < @draft.places_needed

  fn show_newer_places() {
    @shown_places = season.selection.places
    @places = @shown_places
  }

  fn start() {
    (:ready(intake), some(count)) = (@draft.preview, @places) else return
    match await loading.load(intake.trial, count, @shown_places, @carries_over) {
      :done => {
        judging.resume_queue()
        screens.show(:queue)
        await on.close()
      }
      :refused => return
      :overtaken => if season.selection.places != @shown_places { show_newer_places() }
    }
  }

  <AlertDialog class="wide-dialog" aria-label="Load a trial" on.close={on.close()}>
    <form on.submit={await start()}>
      <h2>"Load a trial"</h2>
      <SheetPicker chosen={edit @chosen}/>
      <div class="fields">
        <label>
          "Standard variety"
          <select
            disabled={@draft.possible_standards.is_empty()}
            value={@draft.standard}
            on.change={@picked_standard = value}
          >
            <option value="">"Choose one"</option>
            for name in @draft.possible_standards { <option value={name}>{name}</option> }
          </select>
        </label>
        <label>"Available places" <input required inputmode="numeric" value={edit @places}/></label>
      </div>
      if not @chosen.is_empty() { <Findings preview={@draft.preview}/> }
      if season.is_sample {
        <ErasedSample/>
      } else {
        <CarryingOver preview={@draft.preview} is_ticked={edit @carries_over}/>
      }
      if @draft.changes_standard { <ChangedStandard standard={@draft.standard}/> }
      if @lacks_places {
        <p class="alert danger">
          "The {@draft.places_needed} plants that are kept need a place each."
        </p>
      }
      <footer>
        <button type="button" on.click={on.close()}>"Cancel"</button>
        <button class="primary" disabled={@draft.preview is not :ready(_) or @lacks_places}>
          "Start judging"
        </button>
      </footer>
    </form>
  </AlertDialog>
}

view Findings(preview: Preview) {
  <div class="findings" role="status">
    match preview {
      :incomplete(step) => <p class="alert">{step}</p>
      :faulty(problem) => <p class="alert danger">{problem}</p>
      :ready(Intake { trial, notes }) => {
        <p class="alert success">
          "{trial.seedlings.size.with_noun("seedling", "seedlings")} on "
          "{trial.benches.size.with_noun("bench", "benches")}, from "
          "{trial.pedigree.founders().size.with_noun("founding variety", "founding varieties")}."
        </p>
        <ul>
          for note in notes { <li>{note}</li> }
        </ul>
      }
    }
  </div>
}

// The box to carry over, and what the breeder's open trial would lose with or without it.
view CarryingOver(preview: Preview, edit is_ticked: Bool) {
  if preview is :ready(intake) { <ForgottenParents trial={intake.trial}/> }
  <label>
    <input type="checkbox" checked={edit @is_ticked}/>
    "It's the same trial, so carry over my verdicts, retastes, pins and strikes by name"
  </label>
  if not @is_ticked {
    <ErasedTrial/>
  } else if preview is :ready(intake) {
    <Dropped trial={intake.trial}/>
  }
}

// The dialog that pins any two kept plants.
import widgets/dialog { Dialog }
import ../rules/choices { Pair }
import ../rules/crosses { CrossRules }
import ../rules/plan { refusal }
import ../season
import ./plan_lists { explain }

pub view AddCrossDialog(rules: CrossRules?, on.close) {
  // These go by name, since another tab may load another trial.
  var mother_name = ""
  var father_name = ""

  live pair = pair_named(@mother_name, @father_name)
  live obstacle = if @pair is some(pair) {
    refusal(pair, season.choices, season.selection, season.kinships, rules)
  } else {
    none
  }

  fn add() {
    if @pair is some(pair) and @obstacle is none and season.pin(pair) == :done { on.close() }
  }

  <Dialog aria-label="A new cross" on.close={on.close()}>
    <form on.submit={add()}>
      <h2>"Add a cross"</h2>
      <div class="fields">
        <KeptPlant label="Mother" name={edit @mother_name}/>
        <KeptPlant label="Father" name={edit @father_name}/>
      </div>
      <div class="new-cross stack" role="status">
        if @pair is some(pair) {
          if pair.mother != pair.father {
            <p>"Kinship "<b>"{season.kinship(pair.mother, pair.father)}"</b></p>
          }
          if @obstacle is some(obstacle) { <p class="alert danger">{explain(obstacle, pair)}</p> }
        } else {
          <p class="muted">"Choose two kept plants to see their kinship."</p>
        }
      </div>
      <footer>
        <button type="button" on.click={on.close()}>"Cancel"</button>
        <button class="primary" disabled={@pair is none or @obstacle is not none}>
          "Pin this cross"
        </button>
      </footer>
    </form>
  </Dialog>
}

fn pair_named(mother: Str, father: Str) -> Pair? {
  Pair {
    mother: try season.trial.plant_named(mother),
    father: try season.trial.plant_named(father),
  }
}

view KeptPlant(label: Str, edit name: Text) {
  <label>
    {label}
    <select value={edit @name}>
      <option value="">"Choose one"</option>
      for plant in season.kept {
        <option value={season.name(plant)}>{season.name(plant)}</option>
      }
    </select>
  </label>
}

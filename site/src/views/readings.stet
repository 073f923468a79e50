// The dialog in which a retaste's figures are entered.
import icons { Icon }
import widgets/dialog { Dialog }
import ../commands { is_first_click }
import ../numbers/measurement { read_amount }
import ../rules/measures { Quality, Reading }
import ../season
import ../sheets/problem { Problem }

pub view ReadingsDialog(plant: Size, on.close) {
  var typed: List<Text> = ["", "", ""]
  var problem = ""

  fn add() {
    reading = read_typed(@typed) catch e {
      @problem = e.message
      return
    }

    if season.add_retaste(plant, reading) == :done { on.close() }
  }

  <Dialog aria-label="Readings" on.close={on.close()}>
    <form on.submit={add()}>
      <h2>"Readings of {season.name(plant)}"</h2>
      <EarlierReadings plant={plant}/>
      <div class="fields">
        for i, quality in Quality.all key i {
          <label>
            "{quality.label} ({quality.unit})"
            <input inputmode="decimal" autofocus={i == 0} value={edit @typed[i]}/>
          </label>
        }
      </div>
      <p class="muted">"The card shows the average of the readings. A blank is left out of it."</p>
      if not @problem.is_empty() { <p class="alert danger" role="alert">{@problem}</p> }
      <footer>
        <button type="button" on.click={on.close()}>"Close"</button>
        <button class="primary">"Add this reading"</button>
      </footer>
    </form>
  </Dialog>
}

fn read_typed(typed: [Text]) -> Reading {
  reading = Reading {
    sweetness: read_amount(typed[Int(Quality.sweetness)], :sweetness),
    firmness: read_amount(typed[Int(Quality.firmness)], :firmness),
    yield: read_amount(typed[Int(Quality.yield)], :yield),
  }

  if reading == Reading {} { fail Problem { message: "Enter at least one measurement." } }
  reading
}

view EarlierReadings(plant: Size) {
  <ul class="list readings">
    for i, reading in season.trial.seedlings[plant].readings key i {
      <li><div><span>{describe(reading)}</span><small>"From the sheet"</small></div></li>
    }
    for i, reading in season.trial.seedlings[plant].retastes key i {
      <li>
        <div><span>{describe(reading)}</span><small>"Retaste {i + 1}"</small></div>
        <button
          type="button"
          class="ghost icon"
          aria-label="Remove retaste {i + 1}"
          on.click={if is_first_click(event) { season.remove_retaste(plant, reading) }}
        >
          <Icon name={icons.x}/>
        </button>
      </li>
    }
  </ul>
}

fn describe(reading: Reading) -> Text {
  parts = Quality.all.map(quality => {
    reading.get(quality).map(amount => quality.with_unit(amount)) else "{quality.name} not measured"
  })

  parts.join(" · ")
}

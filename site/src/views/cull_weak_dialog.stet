// The dialog that culls every waiting seedling whose lead is too low.
import widgets/dialog { Dialog }
import ../judging
import ../rules/measures { Quality }
import ../rules/selection { Selection }
import ../numbers/typed_least { read_least }
import ../rules/weak { Weakling, count_without_lead, falling_short }
import ../season

pub view CullWeakDialog(on.close) {
  var quality = Quality.sweetness
  var typed = "0"

  live least = read_least(@typed, @quality)

  <Dialog class="weak-dialog" aria-label="Weak seedlings" on.close={on.close()}>
    <CullForm seen={season.selection} quality={@quality} least={@least} on.close={on.close()}>
      <label>
        "Quality"
        <select value={edit @quality}>
          for choice in Quality.all { <option value={choice.name}>{choice.label}</option> }
        </select>
      </label>
      <label>
        "Least lead ({@quality.unit})"
        // It has no inputmode, since a phone's pad of digits may have no minus.
        <input
          autocomplete="off"
          aria-invalid={@least is none}
          aria-describedby="weak-summary"
          value={edit @typed}
        />
      </label>
    </CullForm>
  </Dialog>
}

// A view's parameters hold what was last drawn, so the cull goes by just what the list went by.
view CullForm(seen: Selection, quality: Quality, least: Int?, children: view(), on.close) {
  live named: List<Weakling> = least.map(lead => falling_short(seen, quality, lead)) else []

  fn cull() {
    lead = least else return
    if await judging.cull_the_weak(seen, quality, lead) == :done { await on.close() }
  }

  <form on.submit={await cull()}>
    <h2>"Cull the weak"</h2>
    <div class="fields">children()</div>
    <div id="weak-summary" role="status">
      if least is some(lead) {
        <Summary count={@named.size} quality={quality} least={lead}/>
        <WithoutLead count={count_without_lead(seen, quality)}/>
      } else {
        <p class="alert danger">
          "Give a number no finer than {quality.with_unit(1)}, with a + or a - in front if you like, such as 0 or -{quality.number(5)}."
        </p>
      }
    </div>
    if not @named.is_empty() {
      <ol class="weaklings" tabindex="0" aria-label="Seedlings that fall short">
        for weak in @named {
          <li><span>{season.name(weak.plant)}</span><b>{quality.signed(weak.lead)}</b></li>
        }
      </ol>
    }
    <footer>
      <button type="button" on.click={on.close()}>"Cancel"</button>
      <button class="danger" disabled={@named.is_empty()}>
        "Cull {@named.size.with_noun("seedling", "seedlings")}"
      </button>
    </footer>
  </form>
}

view Summary(count: Int, quality: Quality, least: Int) {
  subject = match count {
    0 => "No waiting seedling has"
    1 => "1 waiting seedling has"
    else => "{count.with_commas()} waiting seedlings have"
  }

  <p>"{subject} a lead under {quality.signed(least)}."</p>
}

view WithoutLead(count: Int) {
  if count == 0 { return }
  <p class="muted">"{count.with_noun("seedling", "seedlings")} whose lead is unknown will stay."</p>
}

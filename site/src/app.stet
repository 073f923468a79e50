import icons { Icon }
import widgets/dialog
import widgets/tabs
import widgets/toasts
import ./commands
import ./founder_warning { agrees_to_carry_culls, agrees_to_drop, agrees_to_lose }
import ./loading { agrees_to_erase }
import ./rules/carry_over { culled_founders, dropped_founders }
import ./rules/selection { Selection }
import ./screens { Screen }
import ./season
import ./views/berry { Berry }
import ./views/crosses_screen { CrossesScreen }
import ./views/keep_list { KeepListScreen }
import ./views/load_dialog { LoadDialog }
import ./views/queue_screen { QueueScreen }
import ./views/seedling_table { SeedlingsScreen }
import ./views/settings_dialog { SettingsDialog }

// The rules let a founder die out only if it's in `warned_of`. No handler passes them a founder
// there until the breeder has said yes to a warning about it.
claim before Selection.adopt(_, _, warned_of) {
  warned_of.is_empty() or agrees_to_lose(warned_of, _) returned true
}

claim never uses Selection.adopt except [season.adopt]

// Nor does carrying over drop a founder's last descendants until the breeder has said yes.
claim before season.renew(seen, _, newer, _, _) {
  lost = dropped_founders(newer, seen)
  lost.is_empty() or agrees_to_drop(lost, _) returned true
}

// Nor do the carried culls end a line, unless the breeder has said yes to that.
claim before season.renew(seen, _, newer, _, spared) {
  culled = culled_founders(newer, seen)
  culled.is_empty() or spared == culled or agrees_to_carry_culls(culled, _) returned true
}

// A carried cull is taken back only if the breeder said no to it.
claim before season.renew(_, _, _, _, spared) {
  spared.is_empty() or agrees_to_carry_culls(spared, _) returned false
}

claim never uses Selection.resumed except [season.renew]

// Only starting afresh makes a selection with no verdicts. Carried work is saved whole, so closing
// the page can't leave half of it.
claim never uses Selection.new except [season.begin]

// Starting afresh erases no verdict, retaste, pin or strike of the breeder's own trial without a
// yes.
claim before season.begin(seen, chosen, _, _) {
  is_untouched = every verdict in seen.verdicts { verdict == :waiting }
    and every seedling in seen.trial.seedlings { seedling.retastes.is_empty() }
    and chosen.pins.is_empty()
    and chosen.strikes.is_empty()
  season.is_sample or is_untouched or agrees_to_erase(seen, chosen) returned true
}

view Page() {
  <div class="page" on.keydown={if screens.showing == :queue { commands.press(event) }}>
    <header id="top" class="top-bar">
      <h1><Berry/>"Keep or Cull"</h1>
      <tabs.Tabs
        id="screens"
        aria-label="Screens"
        items={Screen.all}
        selected={screens.showing}
        on.select={screens.show(value)}
      >
        view label(screen) { {screen.label} }
      </tabs.Tabs>
      <Places/>
      <Tools/>
    </header>
    <main>
      <Notice/>
      <tabs.Panel id="screens">
        match screens.showing {
          :queue => <QueueScreen/>
          :seedlings => <SeedlingsScreen/>
          :keep_list => <KeepListScreen/>
          :crosses => <CrossesScreen/>
        }
      </tabs.Panel>
    </main>
    <dialog.ConfirmDialog/>
    <toasts.ToastList/>
  </div>
}

view Places() {
  <label class="places">
    <span>
      <b>"{season.kept.size}"</b>" of {season.selection.places.with_noun("place", "places")} filled"
    </span>
    <progress max={season.selection.places} value={season.kept.size}></progress>
  </label>
}

view Tools() {
  var is_loading = false
  var is_configuring = false

  <div class="row">
    <button aria-label="Settings" on.click={@is_configuring = true}>
      <Icon name={icons.sliders_horizontal}/><span class="wide-only">"Settings"</span>
    </button>
    <button aria-label="Load trial" on.click={@is_loading = true}>
      <Icon name={icons.upload}/><span class="wide-only">"Load trial"</span>
    </button>
  </div>
  if @is_configuring { <SettingsDialog on.close={@is_configuring = false}/> }
  if @is_loading { <LoadDialog on.close={@is_loading = false}/> }
}

view Notice() {
  if season.is_unreadable {
    <p class="notice alert danger">
      "The trial that was saved in this browser couldn't be read, so this is the sample."
    </p>
  } else if season.is_sample {
    <p class="notice muted">
      "Fill the places with the best strawberry seedlings, without letting their ancestry narrow. "
      "This is a made-up trial to try it on. Your own never leaves this browser."
    </p>
  }
}

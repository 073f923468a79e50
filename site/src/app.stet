import widgets/dialog
import widgets/toasts
import ./commands
import ./founder_warning { agrees_to_lose }
import ./rules/selection { Selection }
import ./season
import ./views/berry { Berry }
import ./views/queue_screen { QueueScreen }

// The rules let a founder die out only if it's in `warned_of`. No handler passes them a founder
// there until the breeder has said yes to a warning about it.
claim before season.adopt(_, _, warned_of) {
  warned_of.is_empty() or agrees_to_lose(warned_of, _) returned true
}

claim never uses Selection.adopt except [season.adopt]

view Page() {
  <div class="page" on.keydown={commands.press(event)}>
    <header class="top-bar">
      <h1><Berry/>"Keep or Cull"</h1>
      <Places/>
    </header>
    <main><QueueScreen/></main>
    <dialog.ConfirmDialog/>
    <toasts.ToastList/>
  </div>
}

view Places() {
  <label class="places">
    <span>
      <b>"{season.kept.size}"</b>" of {season.selection.places.with_noun("place", "places")} filled"
    </span>
    <progress max={season.selection.places} value={season.kept.size}></progress>
  </label>
}

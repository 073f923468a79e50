import widgets/dialog
import widgets/toasts
import ./judging
import ./season
import ./views/berry { Berry }
import ./views/queue_screen { QueueScreen }

// The rules let a founder die out only if it's in `warned_of`. No handler passes them a founder
// there until the breeder has said yes to a warning about it.
claim before season.adopt(_, _, warned_of) {
  warned_of.is_empty() or judging.agrees_to_lose(warned_of, _) returned true
}

view Page() {
  <div class="page">
    <header class="top-bar">
      <h1><Berry/>"Keep or Cull"</h1>
      <Places/>
    </header>
    <main><QueueScreen/></main>
    <dialog.ConfirmDialog/>
    <toasts.ToastList/>
  </div>
}

view Places() {
  <label class="places">
    <span>
      <b>"{season.kept.size}"</b>" of {season.selection.places.with_noun("place", "places")} filled"
    </span>
    <progress max={season.selection.places} value={season.kept.size}></progress>
  </label>
}

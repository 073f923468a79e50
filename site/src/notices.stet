// Warnings that show for a few seconds over the page.
import widgets/toasts

// The toasts never let one warning replace another, so repeats would pile up.
pub fn warn(text: Str) {
  if Window.find(".toast", "").any(((showing, _)) => showing.contains(text)) { return }
  toasts.show(text, kind: :warning)
}

// The queue's keyboard shortcuts, and which presses count.
import widgets/shortcuts { Command, Listener }
import ./judging

type Shortcut = keep | retaste | cull | undo | redo

const commands = [
  Command { id: Shortcut.keep, label: "Keep", keys: "k" },
  Command { id: Shortcut.retaste, label: "Retaste", keys: "r" },
  Command { id: Shortcut.cull, label: "Cull", keys: "c" },
  Command { id: Shortcut.undo, label: "Undo", keys: "mod+z" },
  Command { id: Shortcut.redo, label: "Redo", keys: "mod+shift+z" },
]

var listener = Listener()

pub fn press(key: KeyEvent) {
  // A key that's held down would judge cards that nobody has seen.
  if key.repeat { return }

  shortcut = @listener.press(key, commands) else return
  match shortcut {
    :keep => judging.keep()
    :retaste => judging.retaste()
    :cull => judging.cull()
    :undo => judging.undo()
    :redo => judging.redo()
  }
}

// The rest of a double click would fall on whatever card or row the first click brought up.
pub fn is_first_click(click: PointerEvent) -> Bool { click.click_count <= 1 }

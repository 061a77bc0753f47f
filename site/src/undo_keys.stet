// The keys for Undo and Redo, which the two pads share.
import widgets/shortcuts { Command }
import ./bench
import ./pads { Pad }
import ./seed_pad

type Shortcut = undo | redo

const commands: List<Command<Shortcut>> = [
  Command { id: Shortcut.undo, label: "Undo", keys: "mod+z" },
  Command { id: Shortcut.redo, label: "Redo", keys: "mod+shift+z" },
]

var listener = shortcuts.Listener()

// A panel hears a key before the page does, and keeps it even if its pad has no step left.
pub fn press(event: KeyEvent, pad: Pad) {
  shortcut = @listener.press(event, commands) else return
  event.stop_propagation()
  match (pad, shortcut) {
    (:seed, :undo) => seed_pad.go_back()
    (:seed, :redo) => seed_pad.go_forward()
    (:bench, :undo) => bench.go_back()
    (:bench, :redo) => bench.go_forward()
  }
}

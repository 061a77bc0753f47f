import widgets/dialog { Dialog }
import ./double_presses

// Every dialog is one of these, so that a double-click which closes it does no more than that.
pub view Modal(on.close, children: view(), ...dialog) {
  <Dialog
    on.close={on.close()}
    on.pointerdown={double_presses.note_press_in_dialog(event)}
    on.keydown={double_presses.note_key_in_dialog(event)}
    ...
  >
    children()
  </Dialog>
}

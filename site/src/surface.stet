import ./double_presses

// A part of the page that acts on a press itself, and not on its click, as the pads and the window
// do. `on.press` is `on.pointerdown`, less the rest of a double-click that has closed a dialog.
pub view Surface(on.press: PointerEvent, children: view(), ...div) {
  <div on.pointerdown={if not double_presses.is_dropped(event) { on.press(event) }} ...>
    children()
  </div>
}

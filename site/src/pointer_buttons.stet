// The buttons of a mouse or a pen, by name. A finger and a pen's tip count as the main one.
import browser

// The browser gives a button that's pressed or let go as its `number`, and those that are being
// held as the sum of their `bit`s.
pub table Button | number: Int | bit: Int {
  main           | 0           | 1
  middle         | 1           | 4
  right          | 2           | 2
  back           | 3           | 8
  forward        | 4           | 16
  pen_eraser     | 5           | 32
}

// The button that was pressed or let go, unless it's one that has no name.
pub fn button_of(event: PointerEvent) -> Button? {
  // The pads' and the window's claims name these buttons, so a slip in the table mustn't pass.
  claim (result is some(:main)) == (event.button == 0)
  claim (result is some(:right | :pen_eraser)) == (event.button is 2 | 5)

  Button.all.first_where(button => button.number == event.button)
}

// Whether some of these buttons are being held, and no others.
pub fn holds_only(event: PointerEvent, buttons: [Button]) -> Bool {
  held = browser.event_of(event.handle)?.as<MouseEvent>()?.buttons else return false
  held != 0 and (held & ~buttons.sum(button => button.bit)) == 0
}

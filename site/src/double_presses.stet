// Drops the rest of a double-click or double tap whose first press has closed a dialog. It would
// otherwise fall on whatever the dialog had covered.
//
// A `Modal` notes the first press. A `Surface` doesn't act on the second, and `DoublePressGuard`
// keeps its click from every other control.
import browser
import ./plane { Vector }

const reach_milliseconds = 500.0
const reach_pixels = 20.0

// The time is the event's own, since a page that's busy drawing a chamber hears a press late. In a
// page test, only a handler's event has the test's time, so a capturing listener can't decide this.
data Press { pixel: Vector, milliseconds: F64 }

fn Press.new(event: PointerEvent) -> Press {
  Press { pixel: Vector { x: event.client_x, y: event.client_y }, milliseconds: event.time_stamp }
}

// The page hears no press while a dialog is open, so if it hears the next one, this one closed it.
var press_in_dialog: Press? = none
var drops_click = false

pub fn note_press_in_dialog(event: PointerEvent) {
  @press_in_dialog = Press(event)
  @drops_click = false
}

// If a key comes after the press, it's the key that closes the dialog.
pub fn note_key_in_dialog(event: KeyEvent) {
  if not event.repeat { @press_in_dialog = none }
}

pub fn is_dropped(event: PointerEvent) -> Bool {
  first = @press_in_dialog else return false
  second = Press(event)
  second.milliseconds - first.milliseconds <= reach_milliseconds
    and (second.pixel - first.pixel).length() <= reach_pixels
}

// This goes round the whole page.
pub view DoublePressGuard(children: view(), ...div) {
  <div on.mount={intercept_clicks()} on.pointerdown={drop_or_let_through(event)} ...>
    children()
  </div>
}

fn drop_or_let_through(event: PointerEvent) {
  @drops_click = is_dropped(event)
  if @drops_click {
    // This keeps the focus where the first press left it.
    event.prevent_default()
  } else if @press_in_dialog.take() is not none {
    lift_stets_own_guard(event)
  }
}

// This listener captures, so it hears a click before any button does. A key's has a `detail` of 0.
fn intercept_clicks() {
  document.on_click(click => {
    restore_stets_own_guard(click)
    if @drops_click and click.detail > 0 {
      @drops_click = false
      click.stop_propagation()
    }
  }, capture: true)
}

// Stet drops a double tap on a button too, but its guard reaches 30 pixels. So it's lifted for a
// press that this one has let through, until the click.
fn lift_stets_own_guard(event: PointerEvent) {
  button = browser.event_of(event.handle)?.target_element?.closest("button") else return
  button.dataset.allow_double_press = ""
}

fn restore_stets_own_guard(click: Event) {
  button = click.target_element?.closest("button") else return
  button.remove_attribute("data-allow-double-press")
}

// Drops the rest of a double-click or double tap whose first press has closed a dialog. It would
// otherwise fall on whatever the dialog had covered.
import browser
import widgets/dialog { Dialog }
import ./plane { Vector }

const reach_milliseconds = 500.0
const reach_pixels = 20.0

// The time is the event's own, since a page that's busy drawing a chamber hears a press late.
data Press { pixel: Vector, milliseconds: F64 }

fn Press.new(event: PointerEvent) -> Press {
  Press { pixel: Vector { x: event.client_x, y: event.client_y }, milliseconds: event.time_stamp }
}

// The page hears no press while a dialog is open, so if it hears the next one, this one closed it.
var press_in_dialog: Press? = none
var drops_click = false

// Every dialog is one of these. If a key comes after the press, it's the key that closes it.
pub view Modal(on.close, children: view(), ...dialog) {
  <Dialog
    on.close={on.close()}
    on.pointerdown={
      @press_in_dialog = Press(event)
      @drops_click = false
    }
    on.keydown={if not event.repeat { @press_in_dialog = none }}
    ...
  >
    children()
  </Dialog>
}

// Whatever acts on a press itself, and not on its click, has to ask this first.
pub fn is_dropped(event: PointerEvent) -> Bool {
  first = @press_in_dialog else return false
  second = Press(event)
  second.milliseconds - first.milliseconds <= reach_milliseconds
    and (second.pixel - first.pixel).length() <= reach_pixels
}

// The page calls this for each press that it hears.
pub fn press(event: PointerEvent) {
  @drops_click = is_dropped(event)
  if @drops_click {
    // This keeps the focus where the first press left it.
    event.prevent_default()
  } else if @press_in_dialog.take() is not none {
    allow_tap(event)
  }
}

// Stet's own rule for a double tap on a button reaches 30 pixels, so it's lifted until the click.
fn allow_tap(event: PointerEvent) {
  button = browser.event_of(event.handle)?.target_element?.closest("button") else return
  button.dataset.allow_double_press = ""
}

// This listener captures, so it hears a click before any button does. A key's has a `detail` of 0.
pub fn intercept_clicks() {
  document.on_click(click => {
    if click.target_element?.closest("button") is some(button) {
      button.remove_attribute("data-allow-double-press")
    }

    if @drops_click and click.detail > 0 {
      @drops_click = false
      click.stop_propagation()
    }
  }, capture: true)
}

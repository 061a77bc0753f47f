// Tells whether a press in the chamber's window is a click, a measurement or a pan.
//
// A press that goes nowhere is a click. With nothing to pan, so is one that slips but stays on the
// ruler's point where it began, and one that leaves that point measures from it. Any other pans.
import extra/gestures { Motion }
import ./canvas { pixel_of }
import ./grid { Point }
import ./plane { Camera }
import ./pointer_buttons { button_of }
import ./rulers

// What the latest press has been so far.
type Press = click_on(point: Point, is_finger: Bool) | measurement(from: Point) | click_or_pan

// What a press turns into off its point. A finger never measures, as it may be scrolling the page.
fn dragged_from(point: Point, is_finger: Bool) -> Press {
  if is_finger { :click_or_pan } else { :measurement(point) }
}

// What one move of a press asks for. A pinch is a pan that zooms too.
pub type Drag = measure(from: Point) | pan(Motion)

// In the methods, `is_following` says that a click would pick a line. The ruler then has no points.
pub type Presses {
  pointers: gestures.Pointers = gestures.Pointers(),
  latest: Press = :click_or_pan,
}

pub fn Presses.new() -> Presses { Presses {} }

pub spec fn Presses.may_measure(self) -> Bool { @latest is :measurement(_) | :click_on(_, false) }

pub fn Presses.begin(
  edit self,
  event: PointerEvent,
  camera: Camera,
  is_zoomed: Bool,
  is_following: Bool,
) {
  @pointers.press(event)
  point = rulers.point_under(pixel_of(event), camera)
  @latest = if is_zoomed or button_of(event) != :main {
    :click_or_pan
  } else if is_following or @pointers.count() > 1 {
    dragged_from(point, event.touch)
  } else {
    :click_on(point, event.touch)
  }
}

// This is none if nothing is pressed, or if the press is still a click.
pub fn Presses.move(edit self, event: PointerEvent, camera: Camera, is_following: Bool) -> Drag? {
  motion = try @pointers.move(event)
  if @latest is :click_on(point, is_finger) {
    if rulers.point_under(pixel_of(event), camera) == point { return none }
    @latest = dragged_from(point, is_finger)
  }

  if @latest is :measurement(from) and not is_following { :measure(from) } else { :pan(motion) }
}

// Returns whether the press points something out, as a click does, or the end of a measurement.
pub fn Presses.lift(edit self, event: PointerEvent, is_following: Bool) -> Bool {
  went_nowhere = @pointers.lift(event)
  points_out = match replace(edit @latest, :click_or_pan) {
    :click_on(_, _) => true
    :measurement(_) => went_nowhere or not is_following
    :click_or_pan => went_nowhere
  }

  points_out and button_of(event) == :main
}

pub fn Presses.cancel(edit self, event: PointerEvent) {
  @pointers.cancel(event)
  @latest = :click_or_pan
}

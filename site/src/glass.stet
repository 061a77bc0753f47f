// The glass of the chamber's window, where a crystal is zoomed, panned, measured and followed.
// It passes each press, key and turn of the wheel on to the close-up, the ruler or the follower.
import extra/gestures { Motion }
import extra/zoomable/buttons
import ./canvas { pixel_of }
import ./closeups { Closeup }
import ./follower { Mode }
import ./lens_controls { LensControls }
import ./lenses { Lens }
import ./plane { Vector }
import ./pointer_buttons { button_of }
import ./rulers
import ./surface { Surface }
import ./viewer
import ./window_canvases { WindowCanvases }
import ./window_presses { Presses }

const pick_pixels = 16.0

spec fn follows(mode: Mode, lens: Lens) -> Bool { mode == :follow and lens is :compare | :yours }

pub view Glass() {
  var size = canvas.unmeasured
  var closeup = Closeup(viewer.sight.frame)
  var presses = Presses()

  // The pixel where the ruler would be pinned next, or a line picked.
  var aim: Vector? = none

  live camera = @closeup.camera(viewer.sight.frame, @size)

  // A click, a tap and Enter all come here.
  fn point_out(pixel: Vector) {
    if follower.is_following() {
      follower.pick_near(@camera.place(pixel), pick_pixels / @camera.scale)
    } else {
      viewer.pin_ruler(rulers.point_under(pixel, @camera))
    }
  }

  fn zoom_and_pan(motion: Motion) { @closeup.zoom_and_pan(motion, viewer.sight.frame, @size) }

  fn press(event: PointerEvent) {
    claim if button_of(event) != :main { not @presses.may_measure() }

    @presses.begin(event, @camera, @closeup.is_zoomed(), follower.is_following())
  }

  fn move(event: PointerEvent) {
    claim if not old @presses.may_measure() or follows(old follower.mode, old viewer.lens) {
      viewer.pin_ruler never called and viewer.put_ruler_away never called
    }

    @aim = pixel_of(event)
    drag = @presses.move(event, @camera, follower.is_following()) else return
    match drag {
      :measure(from) => {
        viewer.put_ruler_away()
        viewer.pin_ruler(from)
      }
      :pan(motion) => zoom_and_pan(motion)
    }
  }

  fn lift(event: PointerEvent) {
    claim if button_of(event) != :main { follower.pick_near never called }
    claim if button_of(event) != :main or follows(old follower.mode, old viewer.lens) {
      viewer.pin_ruler never called and viewer.put_ruler_away never called
    }

    if @presses.lift(event, follower.is_following()) { point_out(pixel_of(event)) }
  }

  // The keys move the crystal under a pin that stays in the middle.
  fn press_key(event: KeyEvent) {
    claim if follows(old follower.mode, old viewer.lens) {
      viewer.pin_ruler never called and viewer.put_ruler_away never called
    }

    match event.key {
      "Escape" if follower.is_following() or follower.pick is not none => follower.drop_pick()
      "Escape" => viewer.put_ruler_away()
      "Enter" if event.target_is_self => point_out(@aim else (@size / 2.0))
      else => {
        zoom_and_pan(gestures.key(event, @size.x, @size.y) else return)
        @aim = @size / 2.0
      }
    }

    event.prevent_default()
  }

  <div
    class="glass"
    class.zoomed={@closeup.is_zoomed()}
    role="group"
    aria-label="The chamber’s window"
    tabindex="0"
    on.keydown={press_key(event)}
  >
    <Surface
      class="pane"
      on.press={press(value)}
      on.pointermove={move(event)}
      on.pointerup={lift(event)}
      on.pointerleave={@aim = none}
      on.pointercancel={@presses.cancel(event)}
      // On a Mac, Ctrl and the main button make a right-click, which only its menu gives away.
      on.contextmenu={if not event.touch { @presses.cancel(event) }}
      on.wheel={
        event.prevent_default()
        zoom_and_pan(gestures.wheel(event, always_zooms: true))
      }
    >
      <WindowCanvases camera={@camera} aim={@aim} size={edit @size}/>
    </Surface>
    <div class="sill">
      <LensControls/>
      <buttons.Buttons
        can_zoom_in={@closeup.can_zoom_in()}
        can_zoom_out={@closeup.is_zoomed()}
        on.zoom={zoom_and_pan(Motion { x: @size.x / 2.0, y: @size.y / 2.0, scale: value })}
      />
    </div>
  </div>
}

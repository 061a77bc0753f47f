// The glass of the chamber's window, where a crystal is zoomed, panned, measured and followed.
import extra/gestures { Motion }
import extra/zoomable/buttons
import ./canvas { Canvas, pixel_of }
import ./closeups { Closeup }
import ./follower { Mode }
import ./grid { Point }
import ./layers { Layer }
import ./lens_controls { LensControls }
import ./lenses { Lens }
import ./pick_pictures
import ./plane { Vector }
import ./pointer_buttons { button_of }
import ./recipes { line_lengths }
import ./rulers
import ./surface { Surface }
import ./viewer
import ./window_pictures { meshes, seed_shadow }

const snap_pixels = 16.0
const pick_pixels = 16.0

spec fn follows(mode: Mode, lens: Lens) -> Bool { mode == :follow and lens is :compare | :yours }

pub view Glass() {
  var size = canvas.unmeasured
  var closeup = Closeup(viewer.sight.frame)
  var pointers = gestures.Pointers()

  // The pixel where the ruler would be pinned next, or a line picked.
  var aim: Vector? = none

  // Where the press began, if dragging it will pull the ruler out.
  var drag_start: Point? = none

  // The ruler's point under a press that hasn't left it. That's a click, even if it has slipped.
  var held_point: Point? = none

  live camera = @closeup.camera(viewer.sight.frame, @size)
  live backdrop = meshes(@camera, @size) + seed_shadow(viewer.seed)
  live outlines = follower.pick.map(pick => pick_pictures.outlines(pick, @camera.scale)) else []
  live halos = follower.pick.map(pick => {
    pick_pictures.halos(follower.lit_lines, line_lengths[pick.generation], @camera.scale)
  }) else []

  live aim_picture: List<Layer> = match @aim {
    some(pixel) if follower.is_following() => pick_pictures.aim(@camera.place(pixel))
    some(pixel) => viewer.ruler.with_pin(point_at(pixel)).picture(opacity: 0.5)
    none => []
  }

  fn point_at(pixel: Vector) -> Point {
    rulers.snap(@camera.place(pixel), snap_pixels / @camera.scale)
  }

  // A click, a tap and Enter all come here.
  fn point_out(pixel: Vector) {
    if follower.is_following() {
      follower.pick_near(@camera.place(pixel), pick_pixels / @camera.scale)
    } else {
      viewer.pin_ruler(point_at(pixel))
    }
  }

  fn zoom_and_pan(motion: Motion) { @closeup.zoom_and_pan(motion, viewer.sight.frame, @size) }

  // With nothing to pan, a drag measures. A finger's doesn't, since it may be scrolling the page.
  fn press(event: PointerEvent) {
    claim if button_of(event) != :main { @drag_start is none }

    @pointers.press(event)
    can_measure = not @closeup.is_zoomed() and button_of(event) == :main
    point: Point? = if can_measure { point_at(pixel_of(event)) } else { none }
    @drag_start = if event.touch { none } else { point }
    @held_point = if @pointers.count() == 1 and not follower.is_following() { point } else { none }
  }

  fn move(event: PointerEvent) {
    claim if old @drag_start is none or follows(old follower.mode, old viewer.lens) {
      viewer.pin_ruler never called and viewer.put_ruler_away never called
    }

    @aim = pixel_of(event)
    motion = @pointers.move(event) else return
    if @held_point == point_at(pixel_of(event)) { return }
    @held_point = none
    if @drag_start is some(start) and not follower.is_following() {
      viewer.put_ruler_away()
      viewer.pin_ruler(start)
    } else {
      zoom_and_pan(motion)
    }
  }

  fn lift(event: PointerEvent) {
    claim if button_of(event) != :main { follower.pick_near never called }
    claim if button_of(event) != :main or follows(old follower.mode, old viewer.lens) {
      viewer.pin_ruler never called and viewer.put_ruler_away never called
    }

    is_tap = @pointers.lift(event)
    has_stayed = @held_point.take() is not none
    is_measuring = @drag_start.take() is not none and not follower.is_following()
    if (is_tap or has_stayed or is_measuring) and button_of(event) == :main {
      point_out(pixel_of(event))
    }
  }

  fn cancel(event: PointerEvent) {
    @pointers.cancel(event)
    @held_point = none
    @drag_start = none
  }

  // The keys move the crystal under a pin that stays in the middle.
  fn press_key(event: KeyEvent) {
    claim if follows(old follower.mode, old viewer.lens) {
      viewer.pin_ruler never called and viewer.put_ruler_away never called
    }

    match event.key {
      "Escape" if follower.is_following() or follower.pick is not none => follower.drop_pick()
      "Escape" => viewer.put_ruler_away()
      "Enter" if event.target_is_self => point_out(@aim else (@size / 2.0))
      else => {
        zoom_and_pan(gestures.key(event, @size.x, @size.y) else return)
        @aim = @size / 2.0
      }
    }

    event.prevent_default()
  }

  <div
    class="glass"
    class.zoomed={@closeup.is_zoomed()}
    role="group"
    aria-label="The chamber’s window"
    tabindex="0"
    on.keydown={press_key(event)}
  >
    <Surface
      class="pane"
      on.press={press(value)}
      on.pointermove={move(event)}
      on.pointerup={lift(event)}
      on.pointerleave={@aim = none}
      on.pointercancel={cancel(event)}
      // On a Mac, Ctrl and the main button make a right-click, which only its menu gives away.
      on.contextmenu={if not event.touch { cancel(event) }}
      on.wheel={
        event.prevent_default()
        zoom_and_pan(gestures.wheel(event, always_zooms: true))
      }
    >
      <Canvas id="backdrop" layers={@backdrop} camera={@camera} size={edit @size}/>
      <Canvas id="halos" layers={@halos} camera={@camera} size={edit @size}/>
      <Canvas
        id="crystal"
        class="crystal"
        role="img"
        aria-label={
          if viewer.lens == :yours { "What your recipe grows" } else { "The finished crystal" }
        }
        layers={viewer.sight.picture}
        camera={@camera}
        size={edit @size}
      />
      <Canvas id="outlines" layers={@outlines} camera={@camera} size={edit @size}/>
      <Canvas
        id="ruler"
        layers={@aim_picture + viewer.ruler.picture()}
        camera={@camera}
        size={edit @size}
      />
    </Surface>
    <div class="sill">
      <LensControls/>
      <buttons.Buttons
        can_zoom_in={@closeup.can_zoom_in()}
        can_zoom_out={@closeup.is_zoomed()}
        on.zoom={zoom_and_pan(Motion { x: @size.x / 2.0, y: @size.y / 2.0, scale: value })}
      />
    </div>
  </div>
}

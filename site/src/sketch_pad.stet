// A patch of the grid to draw on. The seed and the workbench each have one.
import browser
import widgets/toasts
import ./canvas { Canvas }
import ./cursors { Cursor }
import ./grid { Edge }
import ./layers { Layer, sketch_layers }
import ./pad_pictures
import ./pads { Pad }
import ./plane { Camera, Vector }
import ./pointer_buttons { Button, button_of }
import ./strokes { Stroke }
import ./surface { Surface }
import ./tools { Gesture, Tool }

// These neither draw nor erase.
const idle_buttons: List<Button> = [:middle, :back, :forward]

pub view SketchPad(
  pad: Pad,
  sketch: [Stroke],
  tool: Tool,
  label: Str,
  underlay: [Layer] = [],
  on.draw: List<Stroke>,
) {
  var surface: HTMLElement? = none
  var size = canvas.unmeasured
  var gesture: Gesture? = none
  var pointer_id = 0
  var hovered: Edge? = none
  var cursor: Cursor? = none

  live camera = Camera.fitting(pad_pictures.frame(pad), @size)
  live preview: List<Stroke> = match (@hovered, tool) {
    (some(edge), :pen(color)) if not sketch.any(stroke => stroke.edge() == edge) => {
      [tools.tapped_stroke(pad, sketch, edge, color)]
    }
    else => []
  }

  live picture = pad_pictures.paper(pad)
    + underlay
    + sketch_layers(@preview, opacity: 0.35)
    + sketch_layers(@gesture?.sketch else sketch)
    + (@cursor?.picture() else [])

  // A gesture is dropped if the sketch changes under it, or else it would bring back the old one.
  task drop_stale_gesture {
    restart on sketch

    @gesture = none
  }

  fn place_of(event: PointerEvent) -> Vector { @camera.place(canvas.pixel_of(event)) }

  fn press(event: PointerEvent) {
    claim if button_of(event) is not some(:main | :right | :pen_eraser) { Gesture.new never called }

    if @gesture is not none and event.id != @pointer_id { return }

    // Unlike a mouse's, a finger's drag would leave the focus, and so Ctrl+Z, on the other pad.
    if (event.touch or event.pen) and @surface is some(surface) {
      surface.focus(prevent_scroll: true)
    }

    @pointer_id = event.id
    @hovered = none
    @cursor = none
    @gesture = match button_of(event) {
      some(:main) => Gesture(pad, tool, sketch, place_of(event))
      some(:right | :pen_eraser) => Gesture(pad, :eraser, sketch, place_of(event))
      else => none
    }
  }

  fn move(event: PointerEvent) {
    // There's no pointerup until the last button is let go.
    if pointer_buttons.holds_only(event, idle_buttons) { lift(event) }

    place = place_of(event)
    is_drawing = event.id == @pointer_id
    if edit @gesture is some(gesture) {
      if is_drawing { gesture.move_to(place) }
    } else {
      @hovered = tools.edge_near(pad, place)
    }
  }

  fn lift(event: PointerEvent) {
    if event.id == @pointer_id and @gesture.take() is some(ended) { finish(ended) }
  }

  fn press_key(event: KeyEvent) {
    if event.alt or event.ctrl or event.meta { return }
    var moved = @cursor else Cursor {}
    match event.key {
      "ArrowLeft" => moved.turn_left()
      "ArrowRight" => moved.turn_right()
      "ArrowUp" => moved.step(pad, moved.heading)
      "ArrowDown" => moved.step(pad, moved.heading.opposite())
      "Enter" | " " => {
        finish(moved.drag(pad, tool, sketch))
        moved.step(pad, moved.heading)
      }
      else => return
    }

    @cursor = moved
    event.prevent_default()
  }

  fn finish(take ended: Gesture) {
    ended.lift()
    if ended.ran_out_of_room {
      toasts.show("There’s only room for {pad.max_strokes} strokes.")
    }

    if not pads.is_same_sketch(ended.sketch, sketch) { on.draw(ended.sketch) }
  }

  <Surface
    class="pad pad-{pad.name}"
    role="application"
    tabindex="0"
    aria-label="{label}, with {sketch.size.with_noun("stroke", "strokes")}"
    on.mount={@surface = element}
    on.keydown={press_key(event)}
    on.press={press(value)}
    on.pointermove={move(event)}
    on.pointerup={lift(event)}
    on.pointercancel={if event.id == @pointer_id { @gesture = none }}
    on.pointerleave={@hovered = none}
    on.contextmenu={event.prevent_default()}
  >
    <Canvas layers={@picture} camera={@camera} size={edit @size}/>
  </Surface>
}

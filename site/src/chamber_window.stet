// The window in which a finished crystal is studied.
import extra/gestures { Motion }
import extra/zoomable/buttons
import extra/zoomable/zoom { Extent, Zoom }
import ./canvas { Canvas }
import ./layers
import ./plane { Camera, Vector }
import ./viewer
import ./window_pictures { meshes, seed_shadow }

const max_zoom = 16.0

pub view ChamberWindow() {
  <figure id="window">
    <Glass key={viewer.showing_count}/>
    <figcaption>
      <p id="caption" role="status">
        "{viewer.seed.size.with_noun("stroke", "strokes")} grew into {viewer.crystal.size.with_noun("visible line", "visible lines")}."
      </p>
    </figcaption>
  </figure>
}

view Glass() {
  var size = canvas.unmeasured
  var closeup = Zoom()
  var pointers = gestures.Pointers()

  live frame = layers.crystal_frame(viewer.crystal)
  live focus = Vector { x: @closeup.x * @size.x, y: @closeup.y * @size.y }
  live camera = Camera.fitting(@frame, @size).zoomed(@closeup.scale, @focus, @size)
  live backdrop = meshes(@camera, @size) + seed_shadow(viewer.seed)
  live picture = layers.crystal_layers(viewer.crystal)

  fn follow(motion: Motion) {
    @closeup.follow(motion, Extent(@size.x, @size.x), Extent(@size.y, @size.y), max_zoom)
  }

  <div
    class="glass"
    class.zoomed={@closeup.scale > 1.0}
    role="group"
    aria-label="The chamber’s window"
    tabindex="0"
    on.keydown={
      follow(gestures.key(event, @size.x, @size.y) else return)
      event.prevent_default()
    }
  >
    <Canvas layers={@backdrop} camera={@camera} size={edit @size}/>
    <Canvas
      id="crystal"
      class="crystal"
      role="img"
      aria-label="The finished crystal"
      layers={@picture}
      camera={@camera}
      size={edit @size}
      on.pointerdown={@pointers.press(event)}
      on.pointermove={if @pointers.move(event) is some(motion) { follow(motion) }}
      on.pointerup={@pointers.lift(event)}
      on.pointercancel={@pointers.cancel(event)}
      on.wheel={
        event.prevent_default()
        follow(gestures.wheel(event, always_zooms: true))
      }
    />
    <buttons.Buttons
      can_zoom_in={@closeup.scale < max_zoom}
      can_zoom_out={@closeup.scale > 1.0}
      on.zoom={follow(Motion { x: @size.x / 2.0, y: @size.y / 2.0, scale: value })}
    />
  </div>
}

// The window in which a finished crystal is studied.
import ./canvas { Canvas }
import ./layers
import ./plane { Camera }
import ./viewer

pub view ChamberWindow() {
  var size = canvas.unmeasured
  live frame = layers.crystal_frame(viewer.crystal)
  live camera = Camera.fitting(@frame, @size)
  live picture = layers.crystal_layers(viewer.crystal)

  <figure id="window">
    <div class="glass">
      <Canvas
        id="crystal"
        class="crystal"
        role="img"
        aria-label="The finished crystal"
        layers={@picture}
        camera={@camera}
        size={edit @size}
      />
    </div>
    <figcaption>
      <p id="caption" role="status">
        "{viewer.seed.size.with_noun("stroke", "strokes")} grew into {viewer.crystal.size.with_noun("visible line", "visible lines")}."
      </p>
    </figcaption>
  </figure>
}

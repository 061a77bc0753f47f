import ./canvas { Canvas }
import ./crystals
import ./layers
import ./plane { Camera, Frame }
import ./recipes { Recipe }
import ./strokes { Stroke }

// A picture of the whole of a seed's finished crystal.
pub view Thumbnail(recipe: Recipe, seed: [Stroke]) {
  var size = canvas.unmeasured
  live crystal = crystals.finished(recipe, seed)
  live picture = layers.crystal_layers(@crystal)
  live camera = Camera.fitting(layers.crystal_frame(@crystal), @size)

  <Canvas aria-hidden="true" layers={@picture} camera={@camera} size={edit @size}/>
}

// A small picture of a seed or a pattern, with its arrows.
pub view SketchThumbnail(sketch: [Stroke]) {
  var size = canvas.unmeasured
  live frame = Frame.around(sketch.flat_map(stroke => [stroke.start, stroke.end()]), 0.3)
  live camera = Camera.fitting(@frame, @size)

  <Canvas
    aria-hidden="true"
    layers={layers.sketch_layers(sketch)}
    camera={@camera}
    size={edit @size}
  />
}

import ./canvas { Canvas }
import ./crystals
import ./layers
import ./plane { Camera }
import ./recipes { Recipe }
import ./strokes { Stroke }

// A picture of the whole of a seed's finished crystal.
pub view Thumbnail(recipe: Recipe, seed: [Stroke]) {
  var size = canvas.unmeasured
  live crystal = crystals.finished(recipe, seed)
  live picture = layers.crystal_layers(@crystal)
  live camera = Camera.fitting(layers.crystal_frame(@crystal), @size)

  <Canvas aria-hidden="true" layers={@picture} camera={@camera} size={edit @size}/>
}

// A picture of growth in progress, which can be seen only once the chamber is open.
import ./layers { Layer, Line }
import ./recipes { Recipe, generations, line_lengths }
import ./strokes { Stroke }

// `age` is in generations, so 1.5 is halfway from the first to the second.
pub fn picture(recipe: Recipe, seed: [Stroke], age: F64) -> List<Layer> {
  generation = age.floor().to_int_clamped(0, generations - 1)
  share = eased(age - F64(generation))
  var parents: List<Stroke> = seed
  for _ in 0..generation { parents = recipe.next_generation(parents) }

  var sheets = layers.glowing_layers(_ => [])

  // Each new line starts flat against its parent, and swings out to its own place.
  for parent in parents {
    stem = Line.of_stroke(parent, line_lengths[generation])
    for child in recipe.replacement(parent) {
      goal = Line.of_stroke(child, line_lengths[generation + 1])
      color = if share == 0.0 { parent.color } else { child.color }
      sheets[Int(color)].lines.push(Line {
        from: stem.closest_to(goal.from).toward(goal.from, share),
        to: stem.closest_to(goal.to).toward(goal.to, share),
      })
    }
  }

  sheets
}

// This rests at each end, so that every generation can be seen.
fn eased(time: F64) -> F64 {
  share = (time * 1.5 - 0.25).clamp(0.0, 1.0)
  share * share * (3.0 - 2.0 * share)
}

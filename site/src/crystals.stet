// What comes out of a chamber. Arrows and covered lines can't be seen in it.
import ./grid { Edge }
import ./recipes { Recipe }
import ./strokes { Color, Stroke }

// The color that shows on each edge.
pub type Crystal = Map<Edge, Color>

pub fn flatten(lines: [Stroke]) -> Crystal {
  // Every line shows, unless another color covers it.
  claim every line in lines {
    result.get(line.edge()) is some(top) and not line.color.covers(top)
  }

  // Nothing shows that didn't grow.
  claim every edge, color in result {
    any line in lines { line.edge() == edge and line.color == color }
  }

  // The `returns` claims in this file are for proofs/lock.stet.
  claim every line in lines { line.edge() returns _ }

  var crystal = Map<Edge, Color>()
  for line in lines {
    edit top = crystal.get_or_insert(line.edge(), line.color)
    if line.color.covers(top) { top = line.color }
  }

  crystal
}

pub fn finished(recipe: Recipe, seed: [Stroke]) -> Crystal {
  claim identical(result, flatten(recipe.grow(seed)))
  claim recipe.grow(seed) returns _
  claim flatten(recipe.grow(seed)) returns _

  flatten(recipe.grow(seed))
}

pub fn shows(crystal: Crystal, color: Color) -> Bool {
  claim result == any _, top in crystal { top == color }

  crystal.any((_, top) => top == color)
}

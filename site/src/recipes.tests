import ./samples { AnyRecipe, Few, peak, straight, strokes_of }

test "a pattern turns to follow the line that it replaces" {
  expect Recipe { ice: peak(:rose) }.replacement(Stroke(1, 0, :northeast, :ice)) == [
    Stroke(3, 0, :northeast, :rose),
    Stroke(3, 1, :northwest, :rose),
    Stroke(2, 2, :east, :rose),
    Stroke(3, 2, :northeast, :rose),
  ]
}

test "Koch's curve is one unbroken path of 64 lines, whose ends are 27 steps apart" {
  lines = Recipe { ice: peak(:ice) }.grow([Stroke(0, 0, :east, :ice)])
  expect lines.size == 64 and lines[0].start == origin and lines[63].end() == Point(27, 0)
  for i in 1..64 { expect lines[i].start == lines[i - 1].end() }
}

test "colors that take turns come back after three generations" {
  recipe = Recipe { ice: straight(:rose), rose: straight(:gold), gold: straight(:ice) }
  expect recipe.grow([Stroke(0, 0, :east, :rose)])
    == List.filled_by(27, q => Stroke(q, 0, :east, :rose))
}

test "a line that is covered still grows" {
  recipe = Recipe { ice: peak(:ice), rose: straight(:rose) }
  expect recipe.grow([Stroke(0, 0, :east, :ice), Stroke(0, 0, :east, :rose)]).size == 64 + 27
}

// This model goes depth first, on the finest grid, and turns a sixth at a time.
fn unfold(recipe: Recipe, start: Point, sixths: Int, color: Color, length: Int) -> List<Stroke> {
  if length == 1 {
    return [Stroke { start, direction: grid.Direction.all[sixths % 6], color }]
  }

  recipe.pattern(color).flat_map(part => {
    var offset = part.start.times(length / 3)
    for _ in 0..sixths { offset = Point(-offset.r, offset.q + offset.r) }
    unfold(recipe, start.plus(offset), sixths + Int(part.direction), part.color, length / 3)
  })
}

test "growth agrees with a model that goes depth first" (sample: AnyRecipe, seed: Few) {
  recipe = sample.recipe()
  expect recipe.grow(strokes_of(seed)) == strokes_of(seed).flat_map(line => {
    unfold(recipe, line.start.times(27), Int(line.direction), line.color, 27)
  })
}

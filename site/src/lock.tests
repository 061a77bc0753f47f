import ./samples { AnyRecipe, Few, peak, straight, strokes_of }

test "a recipe that is written differently wins if its crystals are the same" {
  secret = Recipe { ice: peak(:rose), rose: straight(:rose) }
  guess = Recipe { ice: peak(:rose).reversed(), rose: straight(:rose).map(line => line.reversed()) }
  expect wins(secret, guess, [:ice, :rose])
}

test "one wrong arrow or color loses, and so does an empty recipe" {
  secret = Recipe { ice: peak(:ice), rose: peak(:rose) }
  var backward = copy secret, recolored = copy secret
  backward.ice[1] = backward.ice[1].reversed()
  recolored.rose[3].color = :ice
  expect mismatches(secret, backward, [:ice, :rose]) == [:ice]
  expect mismatches(secret, recolored, [:ice, :rose]) == [:rose]
  expect mismatches(secret, Recipe {}, [:ice, :rose]) == [:ice, :rose]
}

// This is why the lock needs to try only one stroke of each color.
test "the crystals of the lock's seeds settle the crystal of every seed" (
  sample: AnyRecipe,
  few: Few,
) {
  recipe = sample.recipe()
  copies = strokes_of(few).flat_map(line => {
    finished(recipe, test_seed(line.color)).map((edge, color) => {
      Stroke { start: edge.start, direction: edge.direction, color }.placed(
        line.start.times(27),
        line.direction,
      )
    })
  })

  expect finished(recipe, strokes_of(few)) == crystals.flatten(copies)
}

import ./crystals
import ./pictures { as_crystal }
import ./samples { AnyRecipe, Few, peak, strokes_of }

test "the replay ends on the same crystal that the window draws" (sample: AnyRecipe, few: Few) {
  crystal = crystals.finished(sample.recipe(), strokes_of(few))
  expect as_crystal(picture(sample.recipe(), strokes_of(few), 3.0)) == crystal
  expect as_crystal(layers.crystal_layers(crystal)) == crystal
}

test "the replay begins as the seed, in the seed's color" {
  sheets = picture(Recipe { ice: peak(:rose) }, [Stroke(0, 0, :east, :ice)], 0.0)
  expect sheets.map(sheet => sheet.lines.size) == [4, 0, 0]
  expect sheets[0].lines.all(line => line.from.y == 0.0 and line.to.y == 0.0)
}

// Ice turns to rose, rose to gold and gold to ice, so each generation has a color of its own.
test "a line of the replay takes its new color just as it swings out from its parent" {
  recipe = Recipe { ice: peak(:rose), rose: peak(:gold), gold: peak(:ice) }
  generation = each(0..3)
  for (time, color) in [
    (0.0, generation),
    (0.1, generation),
    (0.2, generation + 1),
    (0.9, generation + 1),
  ] {
    sheets = picture(recipe, [Stroke(0, 0, :east, :ice)], F64(generation) + time)
    expect sheets.map(sheet => not sheet.lines.is_empty()) == List.filled_by(3, i => i == color % 3)
  }
}

import ./crystals
import ./pictures { as_crystal }
import ./samples { AnyRecipe, Few, peak, strokes_of }

test "the replay ends on the same crystal that the window draws" (sample: AnyRecipe, few: Few) {
  crystal = crystals.finished(sample.recipe(), strokes_of(few))
  expect as_crystal(picture(sample.recipe(), strokes_of(few), 3.0)) == crystal
  expect as_crystal(layers.crystal_layers(crystal)) == crystal
}

test "the replay begins as the seed, in the seed's color" {
  sheets = picture(Recipe { ice: peak(:rose) }, [Stroke(0, 0, :east, :ice)], 0.0)
  expect sheets.map(sheet => sheet.lines.size) == [4, 0, 0]
  expect sheets[0].lines.all(line => line.from.y == 0.0 and line.to.y == 0.0)
}

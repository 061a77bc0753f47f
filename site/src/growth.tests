import ./crystals { Crystal }
import ./grid
import ./plane { nearest_point }
import ./samples { AnyRecipe, Few, peak, strokes_of }

// Reads a picture back, letting each layer paint over those before it.
fn as_crystal(sheets: [Layer]) -> Crystal {
  var crystal = Map<grid.Edge, Color>()
  for sheet in sheets {
    color = Color.all.first_where(it => layers.tint(it) == sheet.ink.color) else panic("no color")
    for line in sheet.lines {
      (start, end) = (nearest_point(line.from), nearest_point(line.to))
      way = grid.Direction.all.first_where(it => start.neighbor(it) == end) else panic("no edge")
      crystal[grid.Edge(start, way)] = color
    }
  }

  crystal
}

test "the replay ends on the same crystal that the window draws" (sample: AnyRecipe, few: Few) {
  crystal = crystals.finished(sample.recipe(), strokes_of(few))
  expect as_crystal(picture(sample.recipe(), strokes_of(few), 3.0)) == crystal
  expect as_crystal(layers.crystal_layers(crystal)) == crystal
}

test "the replay begins as the seed, in the seed's color" {
  sheets = picture(Recipe { ice: peak(:rose) }, [Stroke(0, 0, :east, :ice)], 0.0)
  expect sheets.map(sheet => sheet.lines.size) == [4, 0, 0]
  expect sheets[0].lines.all(line => line.from.y == 0.0 and line.to.y == 0.0)
}

import ./crystals { finished, flatten }
import ./recipes { Recipe }
import ./samples { AnyRecipe, Few, fern, peak, straight, strokes_of }

test "a difference sorts the lines into four kinds" {
  found = difference(flatten(peak(:ice)), flatten(straight(:ice)[..2] + straight(:rose)[2..]))
  expect found.matching == flatten(peak(:ice)[..1]) and found.missing == flatten(peak(:ice)[1..3])
  expect found.miscolored == flatten(peak(:ice)[3..])
    and found.extra == flatten(straight(:ice)[1..2])
}

test "a motif is found only in its own shape and color" {
  crystal = finished(Recipe { ice: fern() }, [Stroke(0, 0, :west, :ice)])
  expect motif_lines(crystal, straight(:ice)).size == 25 * 3
  for pattern in [straight(:rose), peak(:ice), []] {
    expect motif_lines(crystal, pattern).is_empty()
  }
}

test "the true pattern accounts for the whole of a crystal of one color" (few: Few, seed: Few) {
  pattern = strokes_of(few).map(part => Stroke { ..part, color: :ice })
  crystal = finished(Recipe { ice: pattern }, strokes_of(seed))
  expect motif_lines(crystal, pattern) == crystal
}

// This tries the pattern on every line of the coarser grid that is near enough to matter.
fn motifs_by_trial(crystal: Crystal, pattern: [Stroke]) -> Crystal {
  var found = List<Stroke>()
  for q in -6..=6 {
    for r in -6..=6 {
      for direction in Direction.all {
        lines = pattern.map(part => recipes.child(Stroke(q, r, direction, :ice), part))
        if lines.all(line => crystal.get(line.edge()) == line.color) { found.extend(lines) }
      }
    }
  }

  flatten(found)
}

test "the search for motifs agrees with trying every place" (sample: AnyRecipe, seed: Few) {
  recipe = sample.recipe()
  crystal = flatten(recipe.next_generation(strokes_of(seed)))
  for color in Color.all {
    // A part of a pattern also turns up by chance, both on the coarser grid and off it.
    for size in 0..=recipe.pattern(color).size {
      pattern = recipe.pattern(color)[..size]
      expect motif_lines(crystal, pattern) == motifs_by_trial(crystal, pattern)
    }
  }
}

import ./crystals { finished, flatten }
import ./recipes { Recipe }
import ./samples { Few, fern, peak, straight, strokes_of }

test "a difference sorts the lines into four kinds" {
  found = difference(flatten(peak(:ice)), flatten(straight(:ice)[..2] + straight(:rose)[2..]))
  expect found.matching == flatten(peak(:ice)[..1]) and found.missing == flatten(peak(:ice)[1..3])
  expect found.miscolored == flatten(peak(:ice)[3..])
    and found.extra == flatten(straight(:ice)[1..2])
}

test "a motif is found only in its own shape and color" {
  crystal = finished(Recipe { ice: fern() }, [Stroke(0, 0, :west, :ice)])
  expect motif_lines(crystal, straight(:ice)).size == 25 * 3
  for pattern in [straight(:rose), peak(:ice), []] {
    expect motif_lines(crystal, pattern).is_empty()
  }
}

test "the true pattern accounts for the whole of a crystal of one color" (few: Few, seed: Few) {
  pattern = strokes_of(few).map(part => Stroke { ..part, color: :ice })
  crystal = finished(Recipe { ice: pattern }, strokes_of(seed))
  expect motif_lines(crystal, pattern) == crystal
}

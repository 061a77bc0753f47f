import ./crystals { flatten }
import ./grid { Edge }
import ./pictures { as_crystal }
import ./plane
import ./samples { AnyRecipe, Few, fern, line_seed, peak, straight, strokes_of }

// What can be seen at the middle of an edge, from the bottom layer up.
fn marks_on(sight: Sight, edge: Edge) -> List<Text> {
  middle = (plane.position(edge.start) + plane.position(edge.end())) / 2.0
  var marks = List<Text>()
  for layer in sight.picture {
    ink = layer.ink
    color: Text = Color.all.first_where(it => tint(it) == ink.color)?.name else ink.color
    for line in layer.lines {
      if ((line.from + line.to) / 2.0 - middle).length() > 0.01 { continue }
      is_bead = (line.to - line.from).length() < 0.01
      shape = if is_bead { "bead" } else if ink.is_dashed { "dashes" } else { "line" }
      marks.push("{if ink.opacity < 0.5 { "dim" } else { "bright" }} {color} {shape}")
    }
  }

  marks
}

test "Compare has the right mark for each pair of colors, or for a line that only one side has" {
  choices: List<Color?> = [none, Color.ice, Color.rose, Color.gold]
  (true_color, own_color) = (choices[each(0..4)], choices[each(0..4)])

  // The missing line keeps the crystals apart, even where they agree on the edge that's tested.
  (edge, missing) = (Edge(grid.origin, :east), Edge(grid.origin, :northeast))
  var wanted = Map<Edge, Color>(), grown = Map<Edge, Color>()
  wanted[missing] = :ice
  if true_color is some(color) { wanted[edge] = color }
  if own_color is some(color) { grown[edge] = color }

  expected: List<Text> = match (true_color, own_color) {
    (none, none) => []
    (none, some(_)) => ["bright white dashes"]
    (some(color), none) => ["bright {color.name} line"]
    (some(color), some(own)) if color == own => ["dim {color.name} line"]
    (some(color), some(_)) => ["dim {color.name} line", "bright {color.name} bead"]
  }

  expect marks_on(comparison(wanted, grown), edge) == expected
}

test "Compare counts each kind of fault" {
  wanted = flatten(peak(:gold) + [Stroke(3, 0, :east, :rose), Stroke(4, 0, :east, :ice)])
  grown = flatten(straight(:rose) + [Stroke(4, 0, :east, :ice)])
  expect comparison(wanted, grown).caption
    == "Yours has 3 missing (bright), 2 miscolored (beads) and 1 extra (dashed)."
}

test "every lens keeps the whole crystal in sight" (lines: Few, others: Few) {
  (crystal, other) = (flatten(strokes_of(lines)), strokes_of(others))
  for sight in [
    plain(crystal, other),
    motifs(crystal, :ice, other),
    comparison(crystal, flatten(other)),
  ] {
    solid = sight.picture.filter(layer => {
      not layer.ink.is_dashed and layer.lines.all(line => (line.to - line.from).length() > 0.5)
    })

    expect as_crystal(solid) == crystal and solid.all(layer => layer.ink.opacity >= 0.2)
  }
}

test "all that a lens draws is inside its frame" (lines: Few, others: Few) {
  (crystal, other) = (flatten(strokes_of(lines)), strokes_of(others))
  for sight in [
    plain(crystal, other),
    motifs(crystal, :ice, other),
    comparison(crystal, flatten(other)),
  ] {
    frame = sight.frame
    for end in sight.picture.flat_map(layer => layer.lines.flat_map(line => [line.from, line.to])) {
      offset = end - frame.center
      expect offset.x.abs() < frame.size.x / 2.0 and offset.y.abs() < frame.size.y / 2.0
    }
  }
}

fn captions(recipe: Recipe, seed: [Stroke]) -> List<Text> {
  [1, 2, 3].map(generation => yours(Map(), recipe, seed, generation).caption)
}

fn counted(counts: [(Int, Int)]) -> List<Text> {
  List.filled_by(3, i => {
    "Generation {i + 1} of your recipe: {counts[i].0} lines, {counts[i].1} visible."
  })
}

test "Yours counts covered lines, which still grow" {
  expect captions(samples.overlapping_recipe(), samples.ice_then_rose())
    == counted([(3, 2), (5, 4), (9, 8)])
}

test "in Yours, a line whose color has no pattern grows into nothing" {
  twigs = [Stroke(2, 0, :northwest, :rose), Stroke(2, 0, :southwest, :rose)]
  recipe = Recipe { ice: straight(:ice) + twigs }
  expect captions(recipe, line_seed) == counted([(5, 5), (15, 15), (45, 45)])
  expect captions(recipe, [Stroke(0, 0, :east, :rose)]) == counted([(0, 0), (0, 0), (0, 0)])
}

fn bright(sight: Sight) -> List<Layer> { sight.picture.filter(layer => layer.ink.opacity == 1.0) }

test "Yours draws an arrow on each line of generations 1 and 2, unless the line is covered" {
  recipe = Recipe { ice: [Stroke(3, 0, :west, :ice)], rose: [Stroke(0, 0, :east, :rose)] }
  seed = [Stroke(0, 0, :east, :ice), Stroke(1, 0, :west, :rose)]
  line_counts = [1, 2, 3].map(it => bright(yours(Map(), recipe, seed, it)).map(l => l.lines.size))
  expect line_counts == [[0, 3, 0], [3, 3, 0], [1, 1, 0]]
}

test "Yours has one frame, which holds all that it draws" (
  sample: AnyRecipe,
  seed: Few,
  lines: Few,
) {
  wanted = flatten(strokes_of(lines))
  sights = [1, 2, 3].map(generation => yours(wanted, sample.recipe(), strokes_of(seed), generation))
  frame = sights[0].frame
  for sight in sights {
    expect sight.frame == frame
    expect as_crystal(sight.picture.filter(layer => layer.ink.opacity < 0.5)) == wanted
    for end in sight.picture.flat_map(layer => layer.lines.flat_map(line => [line.from, line.to])) {
      offset = end - frame.center
      expect offset.x.abs() < frame.size.x / 2.0 and offset.y.abs() < frame.size.y / 2.0
    }
  }
}

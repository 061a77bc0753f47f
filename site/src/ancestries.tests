import ./grid { Direction, Point }
import ./samples { AnyRecipe, Few, fern, ice_then_rose, line_seed, overlapping_recipe, strokes_of }

fn parts(ancestry: Ancestry) -> List<Stroke> { ancestry.steps.map(step => step.part) }

test "an ancestry gives the stroke of each generation, oldest first" {
  grown = all(Recipe { ice: fern() }, line_seed, 2)
  [found] = on_edge(grown, Edge(Point(6, 2), :northeast))[..] else panic("one line grew there")
  expect parts(found) == [Stroke(2, 0, :northeast, :ice), Stroke(2, 0, :east, :ice)]
  expect descendants(grown, found.steps[1].stroke()).size == 9
}

test "a line that has a stroke more than once in its ancestry counts once" {
  stroke = PatternStroke { pattern: :ice, part: Stroke(0, 0, :east, :ice) }
  expect descendants(all(Recipe { ice: fern() }, line_seed, 3), stroke).size == 61
}

test "a covered line is listed after the one on top, and counts among a stroke's lines" {
  grown = all(overlapping_recipe(), ice_then_rose(), 3)
  [top, covered] = on_edge(grown, Edge(Point(27, 0), :east))[..] else panic("two lines grew there")
  expect parts(top) == List.filled(3, Stroke(0, 0, :east, :rose))
  expect parts(covered) == [3, 0, 0].map(q => Stroke(q, 0, :east, :ice))
  expect covered.line_in(0) == Stroke(0, 0, :east, :ice)
  expect descendants(grown, covered.steps[0].stroke()).size == 7
}

test "a stroke isn't taken for one that looks the same in another pattern" {
  part = Stroke(0, 0, :east, :ice)
  grown = all(Recipe { ice: [part], rose: [part] }, ice_then_rose(), 3)
  expect descendants(grown, PatternStroke { pattern: :rose, part }) == [Stroke(27, 0, :east, :ice)]
}

// This model goes depth first, and turns a sixth at a time. It gives each line's seed stroke and
// pattern strokes, and then the line.
fn unfold(recipe: Recipe, path: [Stroke], line: Stroke, depth: Int) -> List<List<Stroke>> {
  if depth == 0 { return [path + [line]] }

  recipe.pattern(line.color).flat_map(part => {
    var offset = part.start
    for _ in 0..Int(line.direction) { offset = Point(-offset.r, offset.q + offset.r) }
    direction = Direction.all[(Int(line.direction) + Int(part.direction)) % 6]
    grown = Stroke(3 * line.start.q + offset.q, 3 * line.start.r + offset.r, direction, part.color)
    unfold(recipe, path + [part], grown, depth - 1)
  })
}

test "each edge lists the lines that a model finds there" (
  sample: AnyRecipe,
  few: Few,
  generation: Generation,
) {
  (recipe, seed) = (sample.recipe(), strokes_of(few))
  paths = seed.flat_map(line => unfold(recipe, [line], line, generation))
  grown = all(recipe, seed, generation)
  for edge in Set.of(paths.map(path => path[generation + 1].edge())) {
    expected = [Color.gold, :rose, :ice].flat_map(color => paths.filter(path => {
      path[generation + 1].edge() == edge and path[generation + 1].color == color
    }))

    expect on_edge(grown, edge).map(it => [it.line_in(0)] + parts(it) + [it.line]) == expected
  }

  expect grown.size == paths.size
}

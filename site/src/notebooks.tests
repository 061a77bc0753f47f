import ./samples { fern, peak }
import ./shapes { Shape }

test "a seed is recorded once, in whatever order it's drawn" {
  var notebook = Notebook()
  (star, line) = (Shape.star.seed(:ice), Shape.line.seed(:ice))
  for seed in [star, line, star.reversed()] { notebook.shelve(seed) }
  expect notebook.seeds == [star, line]
}

test "tries are counted until the chamber opens, and it then stays open" {
  chamber = chambers.generate(1)
  var notebook = Notebook()
  for (pattern, is_open) in [(peak(:ice), false), (fern(), true), (peak(:ice), true)] {
    notebook.sketch(:ice, pattern)
    notebook.try_lock(chamber)
    expect notebook.is_open == is_open
  }

  expect notebook.try_count == 2
}

test "a saved notebook reads back, unless a stroke has been moved off its pad" {
  var notebook = Notebook()
  notebook.sketch(:ice, fern())
  saved = json.encode(notebook)
  expect json.try_decode<Notebook>(saved) == notebook
  expect json.try_decode<Notebook>(saved.replace(`"q":2`, `"q":9223372036854775807`)) is none
}

test "a notebook that was saved before the seed pad was kept still reads" {
  saved = read_saved(`[[3,{"seeds":[],"draft":{"ice":[]},"try_count":2,"is_open":true}]]`)
  expect saved?.get(3) == Notebook { try_count: 2, is_open: true }
}

// There are few enough of these that steps often meet on one.
data ShelfStep { shape: Shape, is_backward: Bool, is_taken_off: Bool }

test "the shelf follows a plain model, and the blizzard keeps every seed" (steps: List<ShelfStep>) {
  var notebook = Notebook(), shelved = [Shape.star].list(), tried = [Shape.star].list()
  for step in steps {
    strokes = step.shape.seed(:ice)
    seed = if step.is_backward { strokes.reversed() } else { strokes }
    if step.is_taken_off {
      notebook.take_off(seed)
      if step.shape != :star { shelved.retain(shape => shape != step.shape) }
    } else {
      notebook.shelve(seed)
      if not shelved.has(step.shape) { shelved.push(step.shape) }
      if not tried.has(step.shape) { tried.push(step.shape) }
    }

    expect notebook.shelf().map(shape_of) == shelved
    expect notebook.blizzard_seeds().map(shape_of) == tried
    expect Shape.all.all(shape => notebook.is_on_shelf(shape.seed(:ice)) == shelved.has(shape))
  }

  saved = json.encode(Map.of([notebook], it => (Number(1), it)))
  expect read_in_full(saved)?.get(1) == notebook
}

fn shape_of(seed: [Stroke]) -> Shape {
  Shape.all.first_where(shape => Set.of(shape.seed(:ice)) == Set.of(seed))
    else panic("only ready-made seeds were grown")
}

test "a saved shelf can't have a seed that was never tried" {
  (line, ring) = (Shape.line.seed(:ice), Shape.ring.seed(:ice))
  for (shelved, is_sound) in [(line, true), (ring, false)] {
    saved = "\{\"seeds\":[{json.encode(line)}],\"tidied\":[{json.encode(shelved)}]}"
    expect (json.try_decode<Notebook>(saved) is not none) == is_sound
  }
}

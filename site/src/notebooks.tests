import ./samples { fern, peak }
import ./shapes { Shape }

test "a seed is recorded once, in whatever order it's drawn" {
  var notebook = Notebook()
  (star, line) = (Shape.star.seed(:ice), Shape.line.seed(:ice))
  for seed in [star, line, star.reversed()] { notebook.record_seed(seed) }
  expect notebook.seeds == [star, line]
}

test "tries are counted until the chamber opens, and it then stays open" {
  chamber = chambers.generate(1)
  var notebook = Notebook()
  for (pattern, is_open) in [(peak(:ice), false), (fern(), true), (peak(:ice), true)] {
    notebook.sketch(:ice, pattern)
    notebook.try_lock(chamber)
    expect notebook.is_open == is_open
  }

  expect notebook.try_count == 2
}

test "a saved notebook reads back, unless a stroke has been moved off its pad" {
  var notebook = Notebook()
  notebook.sketch(:ice, fern())
  saved = json.encode(notebook)
  expect json.try_decode<Notebook>(saved) == notebook
  expect json.try_decode<Notebook>(saved.replace(`"q":2`, `"q":9223372036854775807`)) is none
}

test "a notebook that was saved before the seed pad was kept still reads" {
  saved = read_saved(`[[3,{"seeds":[],"draft":{"ice":[]},"try_count":2,"is_open":true}]]`)
  expect saved?.get(3) == Notebook { try_count: 2, is_open: true }
}

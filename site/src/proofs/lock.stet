// Why a recipe that matches on single strokes matches on every seed. Each stroke of a seed grows
// into a copy of what the lock's seed grows into, and lines that overlap there do so in the copy.
//
// A proof knows nothing of a call that panics. So this relies on the `returns` claims in
// recipes.stet and crystals.stet, which say that if a crystal was finished then each call on the
// way returned.
part of lock

// A point whose numbers can't overflow.
spec data Spot { q: Int, r: Int }

spec fn start_of(line: Stroke) -> Spot { Spot { q: line.start.q, r: line.start.r } }

// Turns a spot to follow a stroke, and moves it to the stroke's start on a finer grid.
spec fn carried(spot: Spot, stroke: Stroke, fineness: Int) -> Spot {
  (q, r) = match stroke.direction {
    :east => (spot.q, spot.r)
    :northeast => (-spot.r, spot.q + spot.r)
    :northwest => (-spot.q - spot.r, spot.q)
    :west => (-spot.q, -spot.r)
    :southwest => (spot.r, -spot.q - spot.r)
    :southeast => (spot.q + spot.r, -spot.q)
  }

  Spot { q: stroke.start.q * fineness + q, r: stroke.start.r * fineness + r }
}

// This is in half steps. Two lines overlap just when their middles do.
spec fn middle(line: Stroke) -> Spot { carried(Spot { q: 1, r: 0 }, line, 2) }

proof fn middles_name_edges(a: Stroke, b: Stroke) {
  claim (a.edge() == b.edge()) == (middle(a) == middle(b))
}

spec fn is_covered(lines: [Stroke], spot: Spot, color: Color) -> Bool {
  any line in lines { middle(line) == spot and Int(line.color) >= Int(color) }
}

// Whether adding `lines` to `others` would make no difference to their crystal.
spec fn is_under(lines: [Stroke], others: [Stroke]) -> Bool {
  opaque
  every line in lines { is_covered(others, middle(line), line.color) }
}

proof fn under_if_equal(a: [Stroke], b: [Stroke]) {
  require flatten(a) == flatten(b)
  claim is_under(a, b)

  prove every line in a { is_covered(b, middle(line), line.color) } by {
    prove flatten(b).get(line.edge()) is some(top) and Int(top) >= Int(line.color)
  }
}

proof fn shows_if_under(a: [Stroke], b: [Stroke]) {
  require is_under(a, b)
  claim every edge, color in flatten(a) {
    flatten(b).get(edge) is some(top) and Int(top) >= Int(color)
  }

  prove every line in a {
    flatten(b).get(line.edge()) is some(top) and Int(top) >= Int(line.color)
  } by {
    prove every other in b {
      if middle(other) == middle(line) { other.edge() == line.edge() }
    } by {
      middles_name_edges(other, line)
    }
  }
}

// Whether `line` is what `part` becomes when it's laid along `parent`.
spec fn is_copy(line: Stroke, part: Stroke, parent: Stroke, fineness: Int) -> Bool {
  opaque
  start_of(line) == carried(start_of(part), parent, fineness)
    and Int(line.direction) == (Int(parent.direction) + Int(part.direction)) % 6
    and line.color == part.color
}

spec fn has_copy(lines: [Stroke], part: Stroke, parent: Stroke, fineness: Int) -> Bool {
  any line in lines { is_copy(line, part, parent, fineness) }
}

spec fn has_source(line: Stroke, recipe: Recipe, parents: [Stroke], fineness: Int) -> Bool {
  any parent in parents {
    any part in recipe.pattern(parent.color) { is_copy(line, part, parent, fineness) }
  }
}

// Whether `lines` has a copy of each parent's pattern, and nothing else.
spec fn is_replaced(recipe: Recipe, parents: [Stroke], lines: [Stroke], fineness: Int) -> Bool {
  opaque
  has_them_all = every parent in parents {
    every part in recipe.pattern(parent.color) { has_copy(lines, part, parent, fineness) }
  }

  has_them_all and every line in lines { has_source(line, recipe, parents, fineness) }
}

proof fn one_replacement(recipe: Recipe, parent: Stroke) {
  claim every part in recipe.pattern(parent.color) {
    has_copy(recipe.replacement(parent), part, parent, 3)
  }

  claim every line in recipe.replacement(parent) {
    any part in recipe.pattern(parent.color) { is_copy(line, part, parent, 3) }
  }

  prove every i, part in recipe.pattern(parent.color) {
    is_copy(recipe.replacement(parent)[i], part, parent, 3)
  }
}

proof fn one_generation(recipe: Recipe, parents: [Stroke]) {
  claim is_replaced(recipe, parents, recipe.next_generation(parents), 3)

  lines = recipe.next_generation(parents)
  prove every parent in parents {
    every line in recipe.replacement(parent) { lines.has(line) }
  }

  prove every parent in parents {
    every part in recipe.pattern(parent.color) { has_copy(lines, part, parent, 3) }
  } by {
    one_replacement(recipe, parent)
  }

  prove every parent in parents {
    every line in recipe.replacement(parent) { has_source(line, recipe, parents, 3) }
  } by {
    one_replacement(recipe, parent)
  }
}

// If `line` is a copy of `model`, then their children by the same part are copies too.
proof fn children_of_copies(
  line: Stroke,
  model: Stroke,
  stroke: Stroke,
  fineness: Int,
  part: Stroke,
  line_child: Stroke,
  model_child: Stroke,
) {
  about is_copy(line, model, stroke, fineness),
    is_copy(line_child, part, line, 3),
    is_copy(model_child, part, model, 3)
  claim if is_copy(line, model, stroke, fineness)
      and is_copy(line_child, part, line, 3)
      and is_copy(model_child, part, model, 3) {
    is_copy(line_child, model_child, stroke, 3 * fineness)
  }
}

// `models` has what the lock's seed of each color has grown into so far.
proof fn copies_stay_copies(
  recipe: Recipe,
  seed: [Stroke],
  fineness: Int,
  lines: [Stroke],
  models: Recipe,
  next_lines: [Stroke],
  next_models: Recipe,
) {
  require is_replaced(models, seed, lines, fineness) and is_replaced(recipe, lines, next_lines, 3)
  require every color: Color {
    is_replaced(recipe, models.pattern(color), next_models.pattern(color), 3)
  }

  claim is_replaced(next_models, seed, next_lines, 3 * fineness)
}

// A Recipe is used here just as a list of lines for each color.
spec fn lock_seeds() -> Recipe {
  Recipe { ice: test_seed(:ice), rose: test_seed(:rose), gold: test_seed(:gold) }
}

spec fn aged(recipe: Recipe, models: Recipe) -> Recipe {
  Recipe {
    ice: recipe.next_generation(models.ice),
    rose: recipe.next_generation(models.rose),
    gold: recipe.next_generation(models.gold),
  }
}

spec fn grown_models(recipe: Recipe) -> Recipe {
  aged(recipe, aged(recipe, aged(recipe, lock_seeds())))
}

proof fn each_generation_returns(recipe: Recipe, seed: [Stroke]) {
  require finished(recipe, seed) returns _
  claim recipe.grow(seed) returns _
  claim recipe.next_generation(seed) returns _
  claim recipe.next_generation(recipe.next_generation(seed)) returns _
  claim recipe.next_generation(recipe.next_generation(recipe.next_generation(seed))) returns _

  prove identical(finished(recipe, seed), flatten(recipe.grow(seed)))
}

proof fn seed_is_copies(seed: [Stroke]) { claim is_replaced(lock_seeds(), seed, seed, 1) }

proof fn aging_keeps_copies(
  recipe: Recipe,
  seed: [Stroke],
  fineness: Int,
  lines: [Stroke],
  models: Recipe,
) {
  require is_replaced(models, seed, lines, fineness) and recipe.next_generation(lines) returns _
  require every color: Color { recipe.next_generation(models.pattern(color)) returns _ }
  claim is_replaced(aged(recipe, models), seed, recipe.next_generation(lines), 3 * fineness)

  one_generation(recipe, lines)

  copies_stay_copies(
    recipe,
    seed,
    fineness,
    lines,
    models,
    recipe.next_generation(lines),
    aged(recipe, models),
  )
}

// Three generations come to the same as one replacement, on a grid that is 27 times finer.
proof fn growth_is_copies(recipe: Recipe, seed: [Stroke]) {
  require can_grow(recipe, seed)
  claim is_replaced(grown_models(recipe), seed, recipe.grow(seed), 27)

  (once, models_once) = (recipe.next_generation(seed), aged(recipe, lock_seeds()))

  seed_is_copies(seed)
  aging_keeps_copies(recipe, seed, 1, seed, lock_seeds())
  aging_keeps_copies(recipe, seed, 3, once, models_once)
  aging_keeps_copies(recipe, seed, 9, recipe.next_generation(once), aged(recipe, models_once))
}

proof fn middles_of_copies(line: Stroke, model: Stroke, stroke: Stroke) {
  about is_copy(line, model, stroke, 27)
  claim if is_copy(line, model, stroke, 27) {
    middle(line) == carried(middle(model), stroke, 54) and line.color == model.color
  }
}

proof fn copies_are_under(
  seed: [Stroke],
  models: Recipe,
  lines: [Stroke],
  other_models: Recipe,
  others: [Stroke],
) {
  require is_replaced(models, seed, lines, 27) and is_replaced(other_models, seed, others, 27)
  require every stroke in seed {
    is_under(models.pattern(stroke.color), other_models.pattern(stroke.color))
  }

  claim is_under(lines, others)
}

// Wherever a's crystal has a line, b's has one of the same color or of one that covers it.
proof fn shows_as_much(a: Recipe, b: Recipe, seed: [Stroke]) {
  require can_grow(a, seed) and can_grow(b, seed)
  require every stroke in seed {
    finished(a, test_seed(stroke.color)) == finished(b, test_seed(stroke.color))
  }

  claim every edge, color in finished(a, seed) {
    finished(b, seed).get(edge) is some(top) and Int(top) >= Int(color)
  }

  prove every stroke in seed {
    is_under(grown_models(a).pattern(stroke.color), grown_models(b).pattern(stroke.color))
  } by {
    under_if_equal(a.grow(test_seed(stroke.color)), b.grow(test_seed(stroke.color)))
  }

  each_generation_returns(a, seed)
  each_generation_returns(b, seed)
  growth_is_copies(a, seed)
  growth_is_copies(b, seed)
  copies_are_under(seed, grown_models(a), a.grow(seed), grown_models(b), b.grow(seed))
  shows_if_under(a.grow(seed), b.grow(seed))
}

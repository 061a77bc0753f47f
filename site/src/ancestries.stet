// Where each line that a recipe grows came from.
import ./grid { Edge }
import ./recipes { Generation, Recipe, child }
import ./strokes { Color, Stroke }

// In one generation, `parent` was replaced by its color's pattern, of which `part` is a stroke.
pub data Step { parent: Stroke, part: Stroke }

// Two patterns may have strokes that look alike, so a stroke goes with its pattern's color.
pub data PatternStroke { pattern: Color, part: Stroke }

pub fn Step.stroke(self) -> PatternStroke { PatternStroke { pattern: @parent.color, part: @part } }

// The steps are oldest first, so the first one's parent is a stroke of the seed.
pub data Ancestry { steps: List<Step>, line: Stroke }

// The line's ancestor in a generation, where the seed's is 0. The last is the line itself.
pub fn Ancestry.line_in(self, generation: Size) -> Stroke {
  if generation < @steps.size { @steps[generation].parent } else { @line }
}

pub fn Ancestry.uses(self, stroke: PatternStroke) -> Bool {
  claim result == any step in @steps {
    step.parent.color == stroke.pattern and step.part == stroke.part
  }

  @steps.any(step => step.stroke() == stroke)
}

// Growing a stroke of the seed through just these strokes of the recipe gives exactly the line.
pub spec fn Ancestry.is_true(self, recipe: Recipe, seed: [Stroke]) -> Bool {
  seed.has(@line_in(0)) and @follows(recipe)
}

spec fn Ancestry.follows(self, recipe: Recipe) -> Bool {
  every i, step in @steps {
    recipe.pattern(step.parent.color).has(step.part)
      and child(step.parent, step.part) == @line_in(i + 1)
  }
}

spec fn are_distinct<T: Equal>(items: [T]) -> Bool {
  every i in 0..items.size {
    every j in 0..i { items[j] != items[i] }
  }
}

spec fn has_no_repeats(recipe: Recipe) -> Bool {
  every color: Color { are_distinct(recipe.pattern(color)) }
}

fn lines_of(grown: [Ancestry]) -> List<Stroke> { grown.map(it => it.line) }

// The ancestry of every line of a generation, covered or not, in the order in which they grew.
pub fn all(recipe: Recipe, seed: [Stroke], generation: Generation) -> List<Ancestry> {
  claim lines_of(result) == recipe.grow_to(seed, generation)
  claim every it in result { it.is_true(recipe, seed) and it.steps.size == generation }

  // None is listed twice in place of another. No pad lets a stroke be drawn twice.
  claim if are_distinct(seed) and has_no_repeats(recipe) { are_distinct(result) }

  roots = seed.map(line => Ancestry { steps: [], line })
  prove lines_of(roots) == seed
  first = next_generation(recipe, roots)
  if generation == 1 { return first }
  second = next_generation(recipe, first)
  if generation == 2 { second } else { next_generation(recipe, second) }
}

fn next_generation(recipe: Recipe, parents: [Ancestry]) -> List<Ancestry> {
  claim lines_of(result) == recipe.next_generation(lines_of(parents))
  claim every it in result {
    any parent in parents { is_child(recipe, parent, it) }
  }

  claim if are_distinct(parents) and has_no_repeats(recipe) { are_distinct(result) }

  var grown = List<Ancestry>()
  for i, parent in parents {
    invariant every it in grown {
      any j in 0..i { is_child(recipe, parents[j], it) }
    }

    invariant if are_distinct(parents) and has_no_repeats(recipe) { are_distinct(grown) }
    invariant lines_of(grown) == lines_of(parents)[..i].flat_map(line => recipe.replacement(line))

    grown.append(children(recipe, parent))
  }

  grown
}

spec fn is_child(recipe: Recipe, parent: Ancestry, it: Ancestry) -> Bool {
  it.steps.size == parent.steps.size + 1
    and it.steps[..parent.steps.size] == parent.steps
    and it.steps[parent.steps.size].parent == parent.line
    and it.line_in(0) == parent.line_in(0)
    and (not parent.follows(recipe) or it.follows(recipe))
}

fn children(recipe: Recipe, parent: Ancestry) -> List<Ancestry> {
  claim lines_of(result) == recipe.replacement(parent.line)
  claim every it in result { is_child(recipe, parent, it) }
  claim recipe.replacement(parent.line) returns _
  claim if are_distinct(recipe.pattern(parent.line.color)) { are_distinct(result) }

  (pattern, lines) = (recipe.pattern(parent.line.color), recipe.replacement(parent.line))
  List.filled_by(lines.size, i => Ancestry {
    steps: parent.steps + [Step { parent: parent.line, part: pattern[i] }],
    line: lines[i],
  })
}

// The lines that share an edge, from the top down.
pub fn on_edge(grown: [Ancestry], edge: Edge) -> List<Ancestry> {
  claim is_permutation(result, grown.filter(it => it.line.edge() == edge))
  claim every i in 1..result.size { not result[i].line.color.covers(result[i - 1].line.color) }

  grown.filter(it => it.line.edge() == edge).sorted_by(it => -Int(it.line.color))
}

// Each line that has the stroke anywhere in its ancestry, once however often it has it.
pub fn descendants(grown: [Ancestry], stroke: PatternStroke) -> List<Stroke> {
  claim result == grown.filter(it => it.uses(stroke)).map(it => it.line)

  grown.filter(it => it.uses(stroke)).map(it => it.line)
}

// Where each line that a recipe grows came from.
import ./grid { Edge }
import ./recipes { Generation, Recipe, child }
import ./strokes { Color, Stroke }

// In one generation, `parent` was replaced by its color's pattern, of which `part` is a stroke.
pub data Step { parent: Stroke, part: Stroke }

// Two patterns may have strokes that look alike, so a stroke goes with its pattern's color.
pub data PatternStroke { pattern: Color, part: Stroke }

pub fn Step.stroke(self) -> PatternStroke { PatternStroke { pattern: @parent.color, part: @part } }

// The steps are oldest first, so the first one's parent is a stroke of the seed.
pub data Ancestry { steps: List<Step>, line: Stroke }

// The line's ancestor in a generation, where the seed's is 0. The last is the line itself.
pub fn Ancestry.line_in(self, generation: Size) -> Stroke {
  if generation < @steps.size { @steps[generation].parent } else { @line }
}

pub fn Ancestry.uses(self, stroke: PatternStroke) -> Bool {
  claim result == any step in @steps {
    step.parent.color == stroke.pattern and step.part == stroke.part
  }

  @steps.any(step => step.stroke() == stroke)
}

// Growing a stroke of the seed through just these strokes of the recipe gives exactly the line.
pub spec fn Ancestry.is_true(self, recipe: Recipe, seed: [Stroke]) -> Bool {
  seed.has(@line_in(0)) and every i, step in @steps {
    recipe.pattern(step.parent.color).has(step.part)
      and child(step.parent, step.part) == @line_in(i + 1)
  }
}

// The ancestry of every line of a generation, covered or not, in the order in which they grew.
pub fn all(recipe: Recipe, seed: [Stroke], generation: Generation) -> List<Ancestry> {
  claim result.map(it => it.line) == recipe.grow_to(seed, generation)
  claim every it in result { it.is_true(recipe, seed) and it.steps.size == generation }

  var grown = seed.map(line => Ancestry { steps: [], line })
  for _ in 0..generation { grown = grown.flat_map(parent => children(recipe, parent)) }

  grown
}

fn children(recipe: Recipe, parent: Ancestry) -> List<Ancestry> {
  recipe.pattern(parent.line.color).map(part => Ancestry {
    steps: parent.steps + [Step { parent: parent.line, part }],
    line: child(parent.line, part),
  })
}

// The lines that share an edge, from the top down.
pub fn on_edge(grown: [Ancestry], edge: Edge) -> List<Ancestry> {
  claim is_permutation(result, grown.filter(it => it.line.edge() == edge))
  claim every i in 1..result.size { not result[i].line.color.covers(result[i - 1].line.color) }

  grown.filter(it => it.line.edge() == edge).sorted_by(it => -Int(it.line.color))
}

// Each line that has the stroke anywhere in its ancestry, once however often it has it.
pub fn descendants(grown: [Ancestry], stroke: PatternStroke) -> List<Stroke> {
  claim result == grown.filter(it => it.uses(stroke)).map(it => it.line)

  grown.filter(it => it.uses(stroke)).map(it => it.line)
}

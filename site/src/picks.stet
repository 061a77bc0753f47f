// Picking a line in the window, to follow it back to the seed. None of this sees the secret.
import ./ancestries { Ancestry, PatternStroke }
import ./grid { Edge }
import ./layers { Line }
import ./plane { Vector }
import ./recipes { Generation, Recipe, line_lengths }
import ./strokes { Stroke }

pub type Pick {
  pub readonly edge: Edge,
  pub readonly generation: Generation,
  // The player's lines on the edge, from the top down. A missing line has none.
  pub readonly lines: List<Ancestry>,
  // Which of those is being followed, and which step of its ancestry has been chosen.
  pub readonly turn: Size = 0,
  pub readonly chosen: Size? = none,
}
  claim @turn < max(@lines.size, 1)

// Picks the nearest line that is within `reach` steps. That's one that the recipe grew, or else
// one of the `others`.
pub fn pick_near(
  place: Vector,
  reach: F64,
  recipe: Recipe,
  seed: [Stroke],
  generation: Generation,
  others: [Edge],
) -> Pick? {
  claim if result is some(pick) {
    pick.lines == ancestries.on_edge(ancestries.all(recipe, seed, generation), pick.edge)
      and (pick.generation, pick.turn, pick.chosen) == (generation, 0, none)
  }

  claim if result is some(pick) {
    every it in pick.lines { it.is_true(recipe, seed) and it.line.edge() == pick.edge }
  }

  grown = ancestries.all(recipe, seed, generation)
  edges = grown.map(it => it.line.edge()) + others
  edge = try nearest(edges, line_lengths[generation], place, reach)
  Pick { edge, generation, lines: ancestries.on_edge(grown, edge) }
}

// A tie goes by position, since the order of the chamber's edges would hint at how they grew.
fn nearest(edges: [Edge], length: Int, place: Vector, reach: F64) -> Edge? {
  edges
    .filter(edge => distance(edge, length, place) <= reach)
    .min_by(
      edge => (distance(edge, length, place), edge.start.q, edge.start.r, Int(edge.direction))
    )
}

fn distance(edge: Edge, length: Int, place: Vector) -> F64 {
  (Line.of_edge(edge, length).closest_to(place) - place).length()
}

pub fn Pick.ancestry(self) -> read Ancestry? { @lines.get(@turn) }

pub fn Pick.chosen_stroke(self) -> PatternStroke? {
  (try @ancestry()).steps.get(try @chosen)?.stroke()
}

pub fn Pick.choose(edit self, step: Size) { @chosen = step }

// Goes on to the next line down, and from the bottom back to the top.
pub fn Pick.next(edit self) {
  claim @turn == if old @turn + 1 < @lines.size { old @turn + 1 } else { 0 }
  claim identical(self, Pick { ..old self, turn: @turn, chosen: none })

  @turn = (@turn + 1) % max(@lines.size, 1)
  @chosen = none
}

import ./grid { Direction, Point, origin }
import ./plane { position }
import ./strokes { Color }
import ./samples { fern, ice_then_rose, line_seed, overlapping_recipe }

fn edge_picked(x: F64, y: F64, generation: Generation, others: [Edge] = []) -> Edge? {
  pick_near(Vector { x, y }, 1.0, Recipe { ice: fern() }, line_seed, generation, others)?.edge
}

test "a line is in reach all along its length, in each generation" {
  expect edge_picked(8.9, 0.99, 1) == Edge(origin, :east)
  expect edge_picked(8.9, 0.99, 2) == Edge(Point(2, 0), :east)
  expect edge_picked(0.1, 0.99, 3) == Edge(origin, :east) and edge_picked(0.1, 1.01, 3) is none
  expect edge_picked(-0.99, 0.0, 1) == Edge(origin, :east) and edge_picked(-1.01, 0.0, 1) is none
}

test "the nearest line wins, whether it grew or is missing" {
  missing = Edge(Point(0, 1), :east)
  expect edge_picked(0.7, -0.4, 3, others: [missing]) == Edge(origin, :east)
  expect edge_picked(0.7, -0.5, 3, others: [missing]) == missing
}

test "a missing line has no ancestry" {
  edge = Edge(origin, :east)
  pick = pick_near(Vector {}, 1.0, Recipe {}, line_seed, 3, [edge]) else panic("it's in reach")
  expect pick.edge == edge and pick.ancestry() is none and pick.chosen_stroke() is none
}

test "a tie doesn't give away the order in which the chamber's lines grew" {
  spokes = Direction.all.map(direction => Edge(origin, direction))
  picked = List.filled_by(6, i => nearest(spokes[i..] + spokes[..i], 1, Vector {}, 1.0))
  expect picked[0] is not none and picked.all(edge => edge == picked[0])
}

test "Next goes round the lines of an edge, and clears the chosen stroke" {
  place = position(Point(27, 0)) + Vector { x: 0.5 }
  var pick = pick_near(place, 1.0, overlapping_recipe(), ice_then_rose(), 3, []) else panic("near")
  for (color, q) in [(Color.rose, 0), (:ice, 3), (:rose, 0)] {
    expect pick.ancestry()?.line == Stroke(27, 0, :east, color) and pick.chosen_stroke() is none
    pick.choose(0)
    expect pick.chosen_stroke()
      == PatternStroke { pattern: color, part: Stroke(q, 0, :east, color) }
    pick.next()
  }
}

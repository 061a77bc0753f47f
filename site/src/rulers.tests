import ./crystals { flatten }
import ./grid { origin }
import ./pictures { as_crystal }
import ./samples { Few, NearStroke, strokes_of }

fn reading(q: Int, r: Int) -> Text {
  Span { from: Point(3, 3), to: Point(3 + q, 3 + r) }.reading()
}

expect reading(-1, 0) == "1 step west."
expect reading(9, -9) == "9 steps southeast, the length of a first-generation line."
expect reading(3, 3) == "About 5.2 steps, at a slant to the grid."

expect snap(Vector { x: 7.9 }, 1.5) == Point(9, 0)
expect snap(Vector { x: 7.9 }, 0.5) == Point(8, 0)
expect Ruler.away.with_pin(origin).with_pin(origin) == :away

// The reaches go from a full zoom to the largest crystal on a phone.
test "a click on the end of a motif pins that end, however small the crystal is drawn" {
  reach = each(0.02, 0.5, 1.5, 3.0, 8.0)
  slips = Direction.all.map(way => position(way.step()) * 0.45)
  for q in -9..=9 {
    for r in -9..=9 {
      end = Point(q, r).times(3)
      for slip in slips { expect snap(position(end) + slip, reach) == end }
    }
  }
}

test "measuring a motif puts its strokes where they are in the pattern" (
  parent: NearStroke,
  part: NearStroke,
) {
  line = parent.stroke()
  span = Span { from: line.start.times(3), to: line.end().times(3) }
  grown = recipes.child(line, part.stroke())
  expect (span.onto_bench(position(grown.end())) - position(part.stroke().end())).length()
    < 0.000001
}

test "a tracing keeps each line in its own color" (parent: NearStroke, few: Few) {
  (line, pattern) = (parent.stroke(), strokes_of(few))
  span = Span { from: line.start.times(3), to: line.end().times(3) }
  motif = flatten(pattern.map(part => recipes.child(line, part)))
  expect as_crystal(span.tracing(layers.crystal_layers(motif))) == flatten(pattern)
}

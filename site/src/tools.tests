import ./samples { fern, peak, straight }

fn after(tool: Tool, sketch: [Stroke], places: [Vector], pad: Pad = :bench) -> List<Stroke> {
  var gesture = Gesture(pad, tool, sketch, places[0])
  for place in places { gesture.move_to(place) }
  gesture.lift()
  gesture.sketch
}

fn through(points: [(Int, Int)]) -> List<Vector> { points.map(((q, r)) => position(Point(q, r))) }

test "a drag draws arrows the way that it goes, however fast it is" {
  expect after(:pen(:ice), [], through([(0, 0), (1, 0), (1, 1), (2, 0), (3, 0)])) == peak(:ice)
  expect after(:pen(:rose), [], through([(0, 0), (3, 0)])) == straight(:rose)
}

test "a drag stops at the edge of the pad" {
  expect after(:pen(:ice), [], through([(0, 0), (9, 0)]), pad: :seed) == straight(:ice)[..2]
}

test "a tap draws a stroke, turns it around, recolors it or erases it" {
  tap = [Vector { x: 0.5, y: 0.1 }, Vector { x: 0.6, y: 0.1 }]
  stroke = Stroke(0, 0, :east, :ice)
  expect after(:pen(:ice), [], tap) == [stroke]
  expect after(:pen(:ice), [stroke], tap) == [Stroke(1, 0, :west, :ice)]
  expect after(:pen(:gold), [stroke.reversed()], tap) == [Stroke(1, 0, :west, :gold)]
  expect after(:eraser, [stroke], tap).is_empty()
}

test "a tapped arrow points outward in a seed, and to the right in a pattern" {
  for edge in Pad.seed.edges() {
    stroke = tapped_stroke(:seed, [], edge, :ice)
    expect stroke.edge() == edge and stroke.end().length_squared() >= stroke.start.length_squared()
  }

  for edge in Pad.bench.edges() {
    stroke = tapped_stroke(:bench, [], edge, :ice)
    expect stroke.edge() == edge and position(stroke.end()).x > position(stroke.start).x
  }
}

// A chamber's secret is proved to fit on the workbench, and this shows that a hand can put it
// there.
test "any stroke that fits on a pad can be drawn with one drag" {
  (pad, color) = (each(Pad.seed, :bench), each(Color.ice, :rose, :gold))
  for start in pad.points() {
    for direction in Direction.all {
      stroke = Stroke { start, direction, color }
      drawn = after(:pen(color), [], [position(start), position(stroke.end())], pad: pad)
      expect drawn == [stroke].filter(it => pad.fits(it))
    }
  }
}

test "the eraser takes the strokes that it follows, and not those that branch off" {
  expect after(:eraser, fern(), through([(0, 0), (3, 0)])) == fern()[3..]
}

test "no scribble makes a sketch that its pad doesn't allow" (
  pad: Pad,
  tool: Tool,
  moves: List<(i8, i8)>,
) {
  places = [Vector {}] + moves.map(((x, y)) => Vector { x: F64(x), y: F64(y) } / 20.0)
  expect pad.allows(after(tool, straight(:ice)[..2], places, pad: pad))
}

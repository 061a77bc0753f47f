// Ready-made seeds.
import ./grid { Direction, origin }
import ./pads
import ./strokes { Color, Stroke }

pub table Shape | label: Str {
  line          | "Line"
  triangle      | "Triangle"
  ring          | "Ring"
  star          | "Star"
}

// Each chamber comes with a crystal that has been grown from this seed.
pub const sample: List<Stroke> = Shape.star.seed(:ice)

// The closed shapes go clockwise, so whatever is above a pattern's line grows outward.
pub fn Shape.seed(self, color: Color) -> List<Stroke> {
  match self {
    :line => [Stroke(0, 0, :east, color)]
    :triangle => [
      Stroke(0, 0, :northeast, color),
      Stroke(0, 1, :southeast, color),
      Stroke(1, 0, :west, color),
    ]
    :ring => sixfold([Stroke(-1, 1, :east, color)])
    :star => sixfold([Stroke(0, 0, :east, color)])
  }
}

pub fn sixfold(lines: [Stroke]) -> List<Stroke> {
  Direction.all.flat_map(turn => lines.map(line => line.placed(origin, turn)))
}

test "every shape fits on the seed pad" (shape: Shape, color: Color) {
  expect pads.Pad.seed.allows(shape.seed(color))
}

// A cursor for drawing with the keyboard. It walks like a turtle, since there are six ways to go
// and only four arrow keys.
import ./grid { Direction, Point, origin }
import ./layers { Ink, Layer, Line }
import ./pads { Pad }
import ./plane { position }
import ./strokes { Stroke }
import ./tools { Gesture, Tool }

pub data Cursor { point: Point = origin, heading: Direction = :east }

fn Cursor.ahead(self) -> Point { @point.neighbor(@heading) }

pub fn Cursor.turn_left(edit self) { @heading = @heading.turned(:northeast) }
pub fn Cursor.turn_right(edit self) { @heading = @heading.turned(:southeast) }

pub fn Cursor.step(edit self, pad: Pad, direction: Direction) {
  if pad.has(@point.neighbor(direction)) { @point = @point.neighbor(direction) }
}

// The drag that would go along the line in front of the cursor.
pub fn Cursor.drag(self, pad: Pad, tool: Tool, sketch: [Stroke]) -> Gesture {
  var gesture = Gesture(pad, tool, sketch, position(@point))
  gesture.move_to(position(@ahead()))
  gesture
}

pub fn Cursor.picture(self) -> List<Layer> {
  pointer = Line { from: position(@point), to: position(@point).toward(position(@ahead()), 0.4) }
  [
    Layer { lines: [pointer], ink: Ink { color: layers.marker_color, max_pixels: 3.0 } },
    Layer { lines: [Line.dot(@point)], ink: Ink { color: layers.marker_color, max_pixels: 13.0 } },
  ]
}

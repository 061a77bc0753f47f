// A picture as plain data, in the plane's steps. canvas.stet puts it on the screen.
import ./crystals { Crystal }
import ./grid { Edge, Point }
import ./plane { Frame, Vector, position }
import ./strokes { Color, Stroke }

pub data Line { from: Vector, to: Vector }

pub fn Line.between(from: Point, to: Point) -> Line {
  Line { from: position(from), to: position(to) }
}

pub fn Line.along(edge: Edge) -> Line { Line.between(edge.start, edge.end()) }

// A stroke of an earlier generation, whose steps are each `length` of the finished crystal's.
pub fn Line.of_stroke(stroke: Stroke, length: Int) -> Line {
  Line.between(stroke.start.times(length), stroke.end().times(length))
}

// Lines have round ends, so one that is very short is a dot.
pub fn Line.dot_at(place: Vector) -> Line { Line { from: place, to: place + Vector { x: 0.001 } } }
pub fn Line.dot(point: Point) -> Line { Line.dot_at(position(point)) }

// A line is `width` steps wide, but never more than `max_pixels`.
pub data Ink {
  color: Text,
  width: F64 = 0.3,
  max_pixels: F64 = 5.0,
  opacity: F64 = 1.0,
  glows: Bool = false,
  is_dashed: Bool = false,
}

pub data Layer { lines: List<Line>, ink: Ink }

// The ruler and the cursor are green, which no crystal is.
pub const marker_color = "#b6ff9e"

pub table tint(color: Color) -> Literal {
  :ice  => "#9be4ff"
  :rose => "#ff6fb1"
  :gold => "#ffd45e"
}

pub fn crystal_layers(crystal: Crystal) -> List<Layer> {
  Color.all.map(color => {
    var lines = List<Line>()
    for edge, top in crystal {
      if top == color { lines.push(Line.along(edge)) }
    }

    Layer { lines, ink: Ink { color: tint(color), glows: true } }
  })
}

pub fn crystal_frame(crystal: Crystal) -> Frame {
  tight = Frame.around(crystal.keys().flat_map(edge => [edge.start, edge.end()]), 1.0)
  Frame { ..tight, size: tight.size * 1.08 }
}

// A line with an arrowhead just past its middle, whose barbs are `barb` steps long.
pub fn arrow(line: Line, barb: F64) -> List<Line> {
  span = line.to - line.from
  back = span * (-barb / span.length())
  side = Vector { x: -back.y, y: back.x } * 0.75
  tip = line.from + span / 2.0 - back * 0.7
  [line, Line { from: tip, to: tip + back + side }, Line { from: tip, to: tip + back - side }]
}

// The strokes of a seed or a pattern, with their arrows.
pub fn sketch_layers(sketch: [Stroke], opacity: F64 = 1.0) -> List<Layer> {
  Color.all.map(color => Layer {
    lines: sketch
      .filter(stroke => stroke.color == color)
      .flat_map(stroke => arrow(Line.between(stroke.start, stroke.end()), 0.15)),
    ink: Ink { color: tint(color), width: 0.08, opacity, glows: true },
  })
}

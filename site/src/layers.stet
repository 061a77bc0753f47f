// A picture as plain data, in the plane's steps. canvas.stet puts it on the screen.
import ./crystals { Crystal }
import ./grid { Edge, Point }
import ./plane { Frame, Vector, position }
import ./strokes { Color, Stroke }

pub data Line { from: Vector, to: Vector }

pub fn Line.between(from: Point, to: Point) -> Line {
  Line { from: position(from), to: position(to) }
}

pub fn Line.along(edge: Edge) -> Line { Line.between(edge.start, edge.end()) }

// A stroke of an earlier generation, whose steps are each `length` of the finished crystal's.
pub fn Line.of_stroke(stroke: Stroke, length: Int) -> Line {
  Line.between(stroke.start.times(length), stroke.end().times(length))
}

pub fn Line.of_edge(edge: Edge, length: Int) -> Line {
  Line.between(edge.start.times(length), edge.end().times(length))
}

pub fn Line.closest_to(self, place: Vector) -> Vector {
  span = @to - @from
  @from.toward(@to, ((place - @from).dot(span) / span.dot(span)).clamp(0.0, 1.0))
}

// Lines have round ends, so one that is very short is a dot.
pub fn Line.dot_at(place: Vector) -> Line { Line { from: place, to: place + Vector { x: 0.001 } } }
pub fn Line.dot(point: Point) -> Line { Line.dot_at(position(point)) }

const usual_width = 0.3
const usual_max_pixels = 5.0

// A line is `width` steps wide, but never more than `max_pixels`.
pub data Ink {
  color: Text,
  width: F64 = usual_width,
  max_pixels: F64 = usual_max_pixels,
  opacity: F64 = 1.0,
  glows: Bool = false,
  is_dashed: Bool = false,
}

// This is in steps, and is so wide that a mark is nearly always held to its width in pixels. It's
// thinner only where a step is about a pixel, as for the very largest crystals on a small screen.
const widest_mark = 9.0

// The ink of a pin or an outline, which doesn't grow as the picture is zoomed.
pub fn Ink.of_mark(color: Str, pixels: F64, opacity: F64 = 1.0) -> Ink {
  Ink { color, width: widest_mark, max_pixels: pixels, opacity }
}

pub data Layer { lines: List<Line>, ink: Ink }

// The ruler and the cursor are green, which no crystal is.
pub const marker_color = "#b6ff9e"

pub table tint(color: Color) -> Literal {
  :ice  => "#9be4ff"
  :rose => "#ff6fb1"
  :gold => "#ffd45e"
}

spec fn has_line(lines: [Line], wanted: Line) -> Bool {
  any line in lines { identical(line, wanted) }
}

// Whether a picture has this line at full strength, in this color.
pub spec fn is_lit(picture: [Layer], line: Line, color: Str) -> Bool {
  any layer in picture {
    layer.ink.opacity == 1.0 and layer.ink.color == color and has_line(layer.lines, line)
  }
}

// Whether the lines at full strength are just those of the crystal, each in its own color.
pub spec fn depicts(picture: [Layer], crystal: Crystal) -> Bool {
  has_them_all = every edge, color in crystal { is_lit(picture, Line.along(edge), tint(color)) }
  has_them_all and every layer in picture {
    layer.ink.opacity < 0.5 or every line in layer.lines {
      any edge, color in crystal {
        identical(line, Line.along(edge)) and layer.ink.color == tint(color)
      }
    }
  }
}

// One glowing layer for each color, in the order of `Color.all`, so that gold is painted on top.
pub fn glowing_layers(
  lines_in: fn(Color) -> List<Line>,
  width: F64 = usual_width,
  max_pixels: F64 = usual_max_pixels,
  opacity: F64 = 1.0,
) -> List<Layer> {
  Color.all.map(color => Layer {
    lines: lines_in(color),
    ink: Ink { color: tint(color), width, max_pixels, opacity, glows: true },
  })
}

pub fn crystal_layers(crystal: Crystal) -> List<Layer> {
  claim depicts(result, crystal)

  glowing_layers(color => lines_of(crystal, color))
}

fn lines_of(crystal: Crystal, color: Color) -> List<Line> {
  claim every edge, top in crystal { top != color or has_line(result, Line.along(edge)) }
  claim every line in result {
    any edge, top in crystal { top == color and identical(line, Line.along(edge)) }
  }

  var lines = List<Line>()
  for edge, top in crystal {
    if top == color { lines.push(Line.along(edge)) }
  }

  lines
}

pub fn crystal_frame(crystal: Crystal) -> Frame { frame_around(crystal.keys()) }

pub fn frame_around(edges: [Edge]) -> Frame { roomy_frame(ends_of(edges, 1)) }

// The ends of edges that are each `length` of the finished crystal's steps.
pub fn ends_of(edges: [Edge], length: Int) -> List<Point> {
  edges.flat_map(edge => [edge.start.times(length), edge.end().times(length)])
}

pub fn roomy_frame(points: [Point]) -> Frame {
  tight = Frame.around(points, 1.0)
  Frame { ..tight, size: tight.size * 1.08 }
}

// A line with an arrowhead just past its middle, whose barbs are `barb` steps long.
pub fn arrow(line: Line, barb: F64) -> List<Line> { [line] + arrowhead(line, barb, 0.75) }

// An arrow for each stroke of one color. The strokes are each `length` steps long.
pub fn arrows_of(strokes: [Stroke], color: Color, length: Int, barb: F64) -> List<Line> {
  strokes
    .filter(stroke => stroke.color == color)
    .flat_map(stroke => arrow(Line.of_stroke(stroke, length), barb))
}

// The barbs reach out to the side by `spread` of their length.
pub fn arrowhead(line: Line, barb: F64, spread: F64) -> List<Line> {
  span = line.to - line.from
  back = span * (-barb / span.length())
  side = Vector { x: -back.y, y: back.x } * spread
  tip = line.from + span / 2.0 - back * 0.7
  [Line { from: tip, to: tip + back + side }, Line { from: tip, to: tip + back - side }]
}

// The strokes of a seed or a pattern, with their arrows.
pub fn sketch_layers(sketch: [Stroke], opacity: F64 = 1.0) -> List<Layer> {
  glowing_layers(color => arrows_of(sketch, color, 1, 0.15), width: 0.08, opacity: opacity)
}

// The ruler, which measures part of a crystal and copies it to the workbench to be traced.
import ./grid { Direction, Point }
import ./layers { Ink, Layer, Line, marker_color }
import ./plane { Camera, Vector, position }
import ./recipes { line_lengths, stretch }

pub data Span { from: Point, to: Point } where from != to

pub type Ruler = away | pinned(Point) | laid(Span)

// The first pin holds one end, and the second the other. Pinning one point twice puts it away.
pub fn Ruler.with_pin(self, point: Point) -> Ruler {
  match self {
    :pinned(from) if from == point => :away
    :pinned(from) => :laid(Span { from, to: point })
    else => :pinned(point)
  }
}

// This is in steps. Motifs' ends are three apart, so a click on one is never drawn to the next.
const longest_reach = 2.0

// Motifs begin and end on the coarser grids, so a point of those wins if it's within `reach`.
fn snap(place: Vector, reach: F64) -> Point {
  for spacing in line_lengths {
    point = plane.nearest_point(place, spacing: spacing)
    if (position(point) - place).length() <= min(reach, longest_reach) { return point }
  }

  plane.nearest_point(place)
}

const snap_pixels = 16.0

// Where a pin at this pixel would go.
pub fn point_under(pixel: Vector, camera: Camera) -> Point {
  snap(camera.place(pixel), snap_pixels / camera.scale)
}

pub fn Span.reading(self) -> Text {
  offset = @to.minus(@from)
  steps = max(offset.q.abs(), offset.r.abs())
  match Direction.all.first_where(direction => direction.step().times(steps) == offset) {
    some(direction) => "{steps.with_noun("step", "steps")} {direction.name}{remark(steps)}."
    none => "About {position(offset).length().to_fixed(1)} steps, at a slant to the grid."
  }
}

table remark(steps: Int) -> Str {
  27   => ", the length of a seed’s stroke"
  9    => ", the length of a first-generation line"
  3    => ", the length of the smallest motif"
  else => ""
}

// Turns and scales a place, so that the span itself lands on the workbench's line.
pub fn Span.onto_bench(self, place: Vector) -> Vector {
  along = position(@to.minus(@from))
  offset = place - position(@from)
  turned = Vector { x: offset.dot(along), y: offset.y * along.x - offset.x * along.y }

  turned * (F64(stretch) / along.dot(along))
}

// A faint copy of a crystal's picture, to go under the pattern on the workbench.
pub fn Span.tracing(self, picture: [Layer]) -> List<Layer> {
  picture.map(layer => Layer {
    lines: layer.lines.map(line => Line { from: @onto_bench(line.from), to: @onto_bench(line.to) }),
    ink: Ink { color: layer.ink.color, max_pixels: 2.0, opacity: 0.55 },
  })
}

pub fn Ruler.picture(self, opacity: F64 = 1.0) -> List<Layer> {
  (pins, lines): (List<Point>, List<Line>) = match self {
    :away => ([], [])
    :pinned(point) => ([point], [])
    :laid(span) => {
      line = Line.between(span.from, span.to)
      ([span.from, span.to], layers.arrow(line, (line.to - line.from).length() / 20.0))
    }
  }

  [
    Layer {
      lines,
      ink: Ink { color: marker_color, width: 2.0, max_pixels: 1.5, opacity, is_dashed: true },
    },
    Layer { lines: pins.map(Line.dot), ink: Ink.of_mark(marker_color, 11.0, opacity: opacity) },
  ]
}

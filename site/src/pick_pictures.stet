// The marks that go with a picked line.
import math { tau }
import ./layers { Ink, Layer, Line }
import ./picks { Pick }
import ./plane { Vector }
import ./recipes { line_lengths }
import ./strokes { Stroke }

// Violet is no crystal's color, and doesn't read as "correct", as green would. This one is dark
// enough for a dim line or a dashed one to show on it.
const halo_color = "#762cf0"

// A halo is at least this many pixels wide, so that it shows round a tiny line.
const thinnest_halo = 5.0

// These are in pixels. Each ancestor's outline stands further off, so that they nest.
const first_gap = 5.0
const gap_growth = 3.5

// The picked line and its ancestors. `scale` is the pixels in a step.
pub fn outlines(pick: Pick, scale: F64) -> List<Layer> {
  picked = Line.of_edge(pick.edge, line_lengths[pick.generation])
  var ancestors = List<Line>()
  if pick.ancestry() is some(ancestry) {
    for i, step in ancestry.steps {
      gap = first_gap + gap_growth * F64(pick.generation - i)
      ancestors.append(outline(Line.of_stroke(step.parent, line_lengths[i]), gap / scale))
    }
  }

  [
    Layer { lines: ancestors, ink: Ink.of_mark("white", 1.2, opacity: 0.8) },
    Layer { lines: outline(picked, first_gap / scale), ink: Ink.of_mark("white", 2.2) },
  ]
}

// A loop that keeps `gap` steps away from a line, with a half circle round each end.
fn outline(line: Line, gap: F64) -> List<Line> {
  ahead = (line.to - line.from) * (gap / (line.to - line.from).length())
  aside = Vector { x: -ahead.y, y: ahead.x }
  arc = List.filled_by(9, i => {
    angle = F64(i) * tau / 16.0
    aside * angle.cos() + ahead * angle.sin()
  })

  corners = arc.map(offset => line.to + offset) + arc.map(offset => line.from - offset)
  List.filled_by(corners.size, i => Line { from: corners[i], to: corners[(i + 1) % corners.size] })
}

// A light that goes behind lines, and so hides neither their colors nor Compare's marks.
pub fn halos(lines: [Stroke], length: Int, scale: F64) -> List<Layer> {
  ink = Ink { color: halo_color, width: max(0.8, thinnest_halo / scale), max_pixels: 11.0 }
  [Layer { lines: lines.map(line => Line.of_stroke(line, length)), ink }]
}

// The same light, behind one stroke of a pattern.
pub fn mark(part: Stroke) -> Layer {
  Layer {
    lines: [Line.of_stroke(part, 1)],
    ink: Ink { color: halo_color, width: 0.6, max_pixels: 22.0 },
  }
}

// Where Enter would look for a line.
pub fn aim(place: Vector) -> List<Layer> {
  [Layer { lines: [Line.dot_at(place)], ink: Ink.of_mark("white", 7.0, opacity: 0.6) }]
}

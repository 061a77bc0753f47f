// Reads pictures back as crystals, for the tests of what is drawn.
import ./crystals { Crystal }
import ./grid { Direction, Edge }
import ./layers { Layer, Line }
import ./plane { nearest_point }
import ./strokes { Color }

fn edge_under(line: Line) -> Edge {
  (start, end) = (nearest_point(line.from), nearest_point(line.to))
  Edge(start, Direction.all.first_where(it => start.neighbor(it) == end) else panic("no edge"))
}

// Each layer paints over those before it.
pub fn as_crystal(sheets: [Layer]) -> Crystal {
  var crystal = Map<Edge, Color>()
  for sheet in sheets {
    color = Color.all.first_where(it => layers.tint(it) == sheet.ink.color) else panic("no color")
    for line in sheet.lines { crystal[edge_under(line)] = color }
  }

  crystal
}

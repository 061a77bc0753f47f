// Ways to study a crystal. They see only finished crystals, so they can't give the secret away.
import ./crystals { Crystal }
import ./grid { Direction, Edge, Point }
import ./recipes { stretch }
import ./strokes { Color, Stroke }

// How the player's crystal differs from the chamber's.
pub data Difference { matching: Crystal, miscolored: Crystal, missing: Crystal, extra: Crystal }

pub fn difference(wanted: Crystal, grown: Crystal) -> Difference {
  // No fault goes unmarked, and no line that is right is marked.
  claim every edge: Edge {
    (result.miscolored.has(edge) or result.missing.has(edge) or result.extra.has(edge))
      == (wanted.get(edge) != grown.get(edge))
  }

  // Each line is of the right kind, and has the chamber's color unless it's extra.
  claim every edge: Edge {
    (true_color, own_color) = (wanted.get(edge), grown.get(edge))
    is_miscolored = own_color is not none and own_color != true_color
    result.matching.get(edge) == (if own_color == true_color { true_color } else { none })
      and result.miscolored.get(edge) == (if is_miscolored { true_color } else { none })
      and result.missing.get(edge) == (if own_color is none { true_color } else { none })
      and result.extra.get(edge) == (if true_color is none { own_color } else { none })
  }

  Difference {
    matching: wanted.filter((edge, color) => grown.get(edge) == color),
    miscolored: wanted.filter((edge, color) => grown.has(edge) and grown.get(edge) != color),
    missing: wanted.filter((edge, _) => not grown.has(edge)),
    extra: grown.filter((edge, _) => not wanted.has(edge)),
  }
}

// How many of the player's lines are on edges that Compare marks, whether or not they're covered.
pub fn count_wrong(lines: [Stroke], wanted: Crystal, grown: Crystal) -> Int {
  claim result == lines.count(line => wanted.get(line.edge()) != grown.get(line.edge()))

  found = difference(wanted, grown)
  lines.map(line => line.edge()).count(edge => {
    found.miscolored.has(edge) or found.missing.has(edge) or found.extra.has(edge)
  })
}

// The lines of a crystal that belong to an exact copy of `pattern`. A copy counts only where the
// last generation could have put it, which is on a line of the grid before.
pub fn motif_lines(crystal: Crystal, pattern: [Stroke]) -> Crystal {
  claim every edge, color in result { crystal.get(edge) == color }

  var found = Map<Edge, Color>()
  for turn in Direction.all {
    turned = pattern.map(part => part.placed(grid.origin, turn))
    anchor = turned.first()?.edge() else break
    for edge, _ in crystal {
      offset = edge.start.minus(anchor.start)
      if edge.direction != anchor.direction or not is_on_coarser_grid(offset) { continue }
      placed = turned.map(part => part.placed(offset, :east))
      if not placed.all(line => crystal.get(line.edge()) == line.color) { continue }
      for line in placed { found[line.edge()] = line.color }
    }
  }

  found
}

fn is_on_coarser_grid(point: Point) -> Bool { point.q % stretch == 0 and point.r % stretch == 0 }

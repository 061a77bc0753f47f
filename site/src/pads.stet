// The two patches of the grid that a player draws on, and what may be drawn there.
import ./grid { Edge, Point }
import ./strokes { Stroke }

// A pad has this many rows above its middle one, and as many below.
const reach = 2

// A pad is a hexagon, whose middle row goes from `left` to `right`.
pub table Pad | left: Int | right: Int | max_strokes: Int {
  seed        | -2        | 2          | 12
  bench       | -1        | 4          | 12
}

pub type Refusal = off_pad | full

pub fn Pad.has(self, point: Point) -> Bool {
  -reach <= point.r <= reach and @left <= point.q <= @right and @left <= point.q + point.r <= @right
}

pub fn Pad.points(self) -> List<Point> {
  var points = List<Point>()
  for r in -reach..=reach {
    for q in @left..=@right {
      if @has(Point(q, r)) { points.push(Point(q, r)) }
    }
  }

  points
}

pub fn Pad.edges(self) -> List<Edge> {
  @points()
    .flat_map(point => [Edge(point, :east), Edge(point, :northeast), Edge(point, :northwest)])
    .filter(edge => @has(edge.end()))
}

pub fn Pad.fits(self, stroke: Stroke) -> Bool { @has(stroke.start) and @has(stroke.end()) }

// This is in half steps. It names a stroke's edge, and unlike `edge` it can't overflow.
spec fn middle(stroke: Stroke) -> (Int, Int) {
  step = stroke.direction.step()
  (2 * stroke.start.q + step.q, 2 * stroke.start.r + step.r)
}

proof fn middles_name_edges(a: Stroke, b: Stroke) {
  claim (a.edge() == b.edge()) == (middle(a) == middle(b))
}

// A sketch has at most 12 strokes, which are all on the pad, and no two of which share an edge.
pub spec fn Pad.is_drawable(self, sketch: [Stroke]) -> Bool {
  sketch.size <= 12 and every i, stroke in sketch {
    @has(stroke.start)
      and @has(stroke.end())
      and every j in 0..i { middle(sketch[j]) != middle(stroke) }
  }
}

pub fn Pad.allows(self, sketch: [Stroke]) -> Bool {
  claim result == @is_drawable(sketch)

  sketch.size <= @max_strokes and sketch.all(stroke => @fits(stroke)) and not @has_overlap(sketch)
}

fn Pad.has_overlap(self, sketch: [Stroke]) -> Bool {
  proved require every stroke in sketch { @fits(stroke) }
  claim result == any i in 0..sketch.size {
    any j in 0..i { sketch[j].edge() == sketch[i].edge() }
  }

  for i, stroke in sketch {
    if sketch[..i].any(earlier => earlier.edge() == stroke.edge()) { return true }
  }

  false
}

// The order in which strokes were drawn makes no difference to a seed or a pattern.
pub fn is_same_sketch(a: [Stroke], b: [Stroke]) -> Bool {
  claim result == every stroke: Stroke { a.has(stroke) == b.has(stroke) }

  a.all(stroke => b.has(stroke)) and b.all(stroke => a.has(stroke))
}

pub fn erased(sketch: [Stroke], edge: Edge) -> List<Stroke> {
  claim every pad: Pad {
    if pad.is_drawable(sketch) { pad.is_drawable(result) }
  }

  sketch.filter(stroke => stroke.edge() != edge)
}

// The sketch with `stroke` in place of whatever was on its edge.
pub fn Pad.drawn(self, sketch: [Stroke], stroke: Stroke) -> List<Stroke> {
  claim succeeds == (@fits(stroke) and erased(sketch, stroke.edge()).size < @max_strokes)
  claim if succeeds and @is_drawable(sketch) { @is_drawable(result) }
  claim if succeeds {
    result.has(stroke)
      and every other in sketch { other.edge() == stroke.edge() or result.has(other) }
  }

  if not @fits(stroke) { fail Refusal.off_pad }
  var strokes = erased(sketch, stroke.edge())
  if strokes.size >= @max_strokes { fail Refusal.full }
  prove every kept in strokes { kept.edge() != stroke.edge() }
  prove every kept in strokes { middle(kept) != middle(stroke) } by {
    middles_name_edges(kept, stroke)
  }

  strokes.push(stroke)
  strokes
}

// How taps and drags on a pad change its sketch.
import ./grid { Direction, Edge, Point }
import ./pads { Pad, erased }
import ./plane { Vector, position }
import ./strokes { Color, Stroke }

// These distances are in steps of the grid.
const tap_wobble = 0.25
const edge_reach = 0.36
const eraser_stride = 0.2

// A drag moves on to a point once that's this much closer than the last, so that a shaky hand
// doesn't draw back and forth.
const stickiness = 0.4

pub type Tool = pen(Color) | eraser

fn middle(edge: Edge) -> Vector { (position(edge.start) + position(edge.end())) / 2.0 }

pub fn edge_near(pad: Pad, place: Vector) -> Edge? {
  edge = try pad.edges().min_by(each_edge => (middle(each_edge) - place).length())
  if (middle(edge) - place).length() <= edge_reach { edge } else { none }
}

// The stroke that a tap leaves on an edge. A second tap with the same color turns it around.
pub fn tapped_stroke(pad: Pad, sketch: [Stroke], edge: Edge, color: Color) -> Stroke {
  if sketch.first_where(stroke => stroke.edge() == edge) is some(present) {
    return if present.color == color { present.reversed() } else { Stroke { ..present, color } }
  }

  // A new arrow points outward in a seed, and to the right in a pattern.
  is_backward = match pad {
    :seed => edge.end().length_squared() < edge.start.length_squared()
    :bench => edge.direction == :northwest
  }

  stroke = Stroke { start: edge.start, direction: edge.direction, color }
  if is_backward { stroke.reversed() } else { stroke }
}

// A press that hasn't ended. It works on a copy of the sketch, so it can simply be dropped.
pub type Gesture {
  pad: Pad,
  tool: Tool,
  pressed_at: Vector,
  last_place: Vector,
  tip: Point,
  is_tap: Bool = true,
  pub readonly sketch: List<Stroke>,
  pub readonly ran_out_of_room: Bool = false,
}
  claim @pad.is_drawable(@sketch)

pub fn Gesture.new(pad: Pad, tool: Tool, sketch: [Stroke], place: Vector) -> Gesture {
  require pad.allows(sketch)

  tip = pad.points().min_by(point => distance(point, place)) else panic("a pad has points")
  Gesture { pad, tool, sketch, tip, pressed_at: place, last_place: place }
}

pub fn Gesture.move_to(edit self, place: Vector) {
  if @is_tap and (place - @pressed_at).length() <= tap_wobble { return }
  @is_tap = false
  match @tool {
    :pen(color) => @draw_toward(place, color)
    :eraser => @erase_toward(place)
  }

  @last_place = place
}

pub fn Gesture.lift(edit self) {
  if not @is_tap { return }
  edge = edge_near(@pad, @pressed_at) else return
  match @tool {
    :pen(color) => @draw(tapped_stroke(@pad, @sketch, edge, color))
    :eraser => @sketch = erased(@sketch, edge)
  }
}

// A quick drag can pass several points between two events, so this walks through them all.
fn Gesture.draw_toward(edit self, place: Vector, color: Color) {
  loop {
    direction = Direction.all.min_by(way => distance(@tip.neighbor(way), place)) else return
    next = @tip.neighbor(direction)
    if not @pad.has(next) or distance(next, place) + stickiness > distance(@tip, place) { return }
    @draw(Stroke { start: @tip, direction, color })
    @tip = next
  }
}

fn Gesture.erase_toward(edit self, place: Vector) {
  sweep = place - @last_place
  stops = (sweep.length() / eraser_stride).ceil().to_int_clamped(1, 100)
  for stop in 0..=stops {
    if edge_near(@pad, @last_place + sweep * (F64(stop) / F64(stops))) is some(edge) {
      @sketch = erased(@sketch, edge)
    }
  }
}

fn Gesture.draw(edit self, stroke: Stroke) {
  @sketch = @pad.drawn(@sketch, stroke) catch refusal {
    @ran_out_of_room = refusal == :full
    return
  }
}

fn distance(point: Point, place: Vector) -> F64 { (position(point) - place).length() }

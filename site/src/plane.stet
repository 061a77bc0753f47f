// Where the grid's points lie on a flat picture. Only drawing and pointing use fractions.
import ./grid { Point }

const row_height = 3.0.sqrt() / 2.0

// A position or a size, with y pointing down.
pub data Vector { x: F64 = 0.0, y: F64 = 0.0 }
pub Vector is vector

pub fn Vector.length(self) -> F64 { @x.hypot(@y) }
pub fn Vector.dot(self, other: Vector) -> F64 { @x * other.x + @y * other.y }
pub fn Vector.toward(self, goal: Vector, share: F64) -> Vector { self + (goal - self) * share }

pub fn position(point: Point) -> Vector {
  Vector { x: F64(point.q) + F64(point.r) / 2.0, y: -F64(point.r) * row_height }
}

// The closest point of the grid whose lines are `spacing` steps long.
pub fn nearest_point(place: Vector, spacing: Int = 1) -> Point {
  r = -place.y / row_height / F64(spacing)
  q = place.x / F64(spacing) - r / 2.0
  corner = Point(q.floor().to_int() else 0, r.floor().to_int() else 0)
  cell = [Point(0, 0), Point(1, 0), Point(0, 1), Point(1, 1)]
  corners = cell.map(offset => corner.plus(offset).times(spacing))
  corners.min_by(point => (position(point) - place).length()) else panic("a cell has corners")
}

// A rectangle of the plane.
pub data Frame { center: Vector, size: Vector }

// The smallest frame that holds the points, with `margin` steps to spare on each side.
pub fn Frame.around(points: [Point], margin: F64) -> Frame {
  var low = position(points.first() else grid.origin), high = low
  for point in points {
    place = position(point)
    low = Vector { x: min(low.x, place.x), y: min(low.y, place.y) }
    high = Vector { x: max(high.x, place.x), y: max(high.y, place.y) }
  }

  Frame { center: (low + high) / 2.0, size: high - low + Vector { x: margin, y: margin } * 2.0 }
}

// `scale` is the pixels in a step, and `offset` is the pixel where the origin is drawn.
pub data Camera { scale: F64, offset: Vector }

// Shows all of `frame`, as large as it will go, in the middle of a canvas.
pub fn Camera.fitting(frame: Frame, canvas_size: Vector) -> Camera {
  scale = min(canvas_size.x / frame.size.x, canvas_size.y / frame.size.y)
  Camera { scale, offset: canvas_size / 2.0 - frame.center * scale }
}

pub fn Camera.pixel(self, place: Vector) -> Vector { place * @scale + @offset }
pub fn Camera.place(self, pixel: Vector) -> Vector { (pixel - @offset) / @scale }

// Enlarges the picture, and brings what was at the pixel `focus` to the middle of the canvas.
pub fn Camera.zoomed(self, factor: F64, focus: Vector, canvas_size: Vector) -> Camera {
  Camera { scale: @scale * factor, offset: (@offset - focus) * factor + canvas_size / 2.0 }
}

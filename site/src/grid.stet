// The triangular grid. Everything on it is a whole number, so growth never rounds.
import json { Json }

// The point that is `q` steps east of the origin, and then `r` steps northeast.
pub data Point { q: Int, r: Int }
Point is Json

pub const origin = Point { q: 0, r: 0 }

// These go counterclockwise. A direction also stands for the turn that takes east to it.
pub type Direction = east | northeast | northwest | west | southwest | southeast
Direction is Json

// The line between two neighboring points. It has no arrow, and only one way to be written.
pub data Edge { start: Point, direction: Direction }
  where direction is :east | :northeast | :northwest

pub fn Point.new(q: Int, r: Int) -> Point { Point { q, r } }
pub fn Point.plus(self, other: Point) -> Point { Point(@q + other.q, @r + other.r) }
pub fn Point.minus(self, other: Point) -> Point { Point(@q - other.q, @r - other.r) }
pub fn Point.times(self, factor: Int) -> Point { Point(@q * factor, @r * factor) }

// The square of the straight distance from the origin, in steps.
pub fn Point.length_squared(self) -> Int { @q * @q + @q * @r + @r * @r }

// Turns the point about the origin.
pub fn Point.turned(self, turn: Direction) -> Point {
  claim result.length_squared() == @length_squared()

  match turn {
    :east => self
    :northeast => Point(-@r, @q + @r)
    :northwest => Point(-@q - @r, @q)
    :west => Point(-@q, -@r)
    :southwest => Point(@r, -@q - @r)
    :southeast => Point(@q + @r, -@q)
  }
}

pub fn Point.neighbor(self, direction: Direction) -> Point { @plus(direction.step()) }

pub fn Direction.step(self) -> Point {
  claim result.length_squared() == 1

  Point(1, 0).turned(self)
}

pub fn Direction.turned(self, turn: Direction) -> Direction {
  claim result.step() == @step().turned(turn)

  Direction.all[(Int(self) + Int(turn)) % 6]
}

pub fn Direction.opposite(self) -> Direction { @turned(:west) }

// The edge that is crossed by one step from `start`.
pub fn Edge.new(start: Point, direction: Direction) -> Edge {
  spec end = start.neighbor(direction)
  claim (result.start, result.end()) == (start, end) or (result.start, result.end()) == (end, start)

  match direction {
    :east | :northeast | :northwest => Edge { start, direction }
    else => Edge { start: start.neighbor(direction), direction: direction.opposite() }
  }
}

pub fn Edge.end(self) -> Point { @start.neighbor(@direction) }

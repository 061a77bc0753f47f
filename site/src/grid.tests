expect Direction.all.map(direction => direction.step())
  == [Point(1, 0), Point(0, 1), Point(-1, 1), Point(-1, 0), Point(0, -1), Point(1, -1)]

test "a turn keeps a point's distance" (q: i16, r: i16, turn: Direction) {
  expect Point(q, r).turned(turn).length_squared() == Point(q, r).length_squared()
}

test "two turns add up" (q: i16, r: i16, first: Direction, second: Direction) {
  expect Point(q, r).turned(first).turned(second) == Point(q, r).turned(first.turned(second))
}

test "an edge is the same from either end" (q: i16, r: i16, direction: Direction) {
  start = Point(q, r)
  expect Edge(start, direction) == Edge(start.neighbor(direction), direction.opposite())
}

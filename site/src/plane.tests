type Nudge = Int where -34 <= it <= 34

test "a place that is close to a point snaps to it" (q: i8, r: i8, x: Nudge, y: Nudge) {
  nudge = Vector { x: F64(x), y: F64(y) } / 100.0
  point = Point(q, r)
  expect nearest_point(position(point) + nudge) == point
  expect nearest_point((position(point) + nudge) * 9.0, spacing: 9) == point.times(9)
}

test "a camera centers its frame, and fills the tighter way" {
  frame = Frame.around([Point(0, 0), Point(8, 0)], 1.0)
  camera = Camera.fitting(frame, Vector { x: 100.0, y: 60.0 })
  expect camera.pixel(position(Point(8, 0))) == Vector { x: 90.0, y: 30.0 }
  expect camera.place(Vector { x: 10.0, y: 30.0 }) == Vector {}
}

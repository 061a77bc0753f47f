import ./samples { NearStroke, peak, strokes_all_over }

expect Pad.seed.points().size == 19 and Pad.seed.edges().size == 42
expect Pad.bench.has(Point(0, 0)) and Pad.bench.has(Point(3, 0))
expect not Pad.seed.allows([Stroke(0, 0, :east, :ice), Stroke(1, 0, :west, :rose)])
expect Pad.seed.drawn([], Stroke(2, 0, :east, :ice)) fails Refusal.off_pad

test "a stroke replaces the one on its edge, whichever way that points" {
  back = Stroke(1, 0, :west, :gold)
  expect Pad.bench.drawn(peak(:ice), back) == peak(:ice)[1..] + [back]
}

test "a full pad takes no more strokes, but can still be recolored" {
  lines = strokes_all_over(:seed)
  expect Pad.seed.drawn(lines[..12], lines[12]) fails Refusal.full
  expect Pad.seed.drawn(lines[..12], Stroke { ..lines[0], color: :rose }).size == 12
}

const sky = Vector { x: 1200.0, y: 800.0 }

test "the flakes start from nothing, in the middle" {
  for flake in scatter(3) {
    expect flake.pose(0.0, sky).center == sky / 2.0 and flake.pose(0.0, sky).width == 0.0
  }
}

test "the blizzard never blows itself out" {
  seconds = each(6.0, 60.0, 86400.0)
  centers = scatter(3).map(flake => flake.pose(seconds, sky).center)
  expect centers.count(center => 0.0 < center.x < sky.x and 0.0 < center.y < sky.y) > 240
}

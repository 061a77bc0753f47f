const sky = Vector { x: 1200.0, y: 800.0 }

test "the flakes start from nothing, in the middle" {
  for flake in scatter(3) {
    expect flake.pose(0.0, sky).center == sky / 2.0 and flake.pose(0.0, sky).width == 0.0
  }
}

test "the blizzard never blows itself out" {
  seconds = each(6.0, 60.0, 86400.0)
  centers = scatter(3).map(flake => flake.pose(seconds, sky).center)
  expect centers.count(center => 0.0 < center.x < sky.x and 0.0 < center.y < sky.y) > 240
}

fn is_in_sight(pose: Pose, size: Vector) -> Bool {
  0.0 <= pose.center.x <= size.x
    and 0.0 <= pose.center.y <= size.y
    and pose.width > 10.0
    and pose.opacity > 0.5
}

// On a long shelf a kind may have just one flake, so none can be spared.
test "every flake can be seen, whether the snow is still or blowing" {
  size = each(Vector { x: 1280.0, y: 800.0 }, Vector { x: 390.0, y: 800.0 })
  moments = List.filled_by(60, second => F64(second))
  for flake in scatter(each(1, 88, 102, 500)) {
    expect is_in_sight(flake.still_pose(size), size)
    expect moments.any(seconds => is_in_sight(flake.pose(seconds, size), size))
  }
}

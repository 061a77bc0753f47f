const sky = Vector { x: 1200.0, y: 800.0 }

test "the flakes start from nothing, in the middle" {
  for flake in scatter(3) {
    expect flake.pose(0.0, sky).center == sky / 2.0 and flake.pose(0.0, sky).width == 0.0
  }
}

test "the blizzard never blows itself out" {
  seconds = each(6.0, 60.0, 86400.0)
  centers = scatter(3).map(flake => flake.pose(seconds, sky).center)
  expect centers.count(center => 0.0 < center.x < sky.x and 0.0 < center.y < sky.y) > 240
}

fn is_in_sight(pose: Pose, size: Vector) -> Bool {
  0.0 <= pose.center.x <= size.x
    and 0.0 <= pose.center.y <= size.y
    and pose.width > 10.0
    and pose.opacity > 0.5
}

// On a long shelf a kind may have just one flake, so none can be spared.
test "every flake can be seen, whether the snow is still or blowing" {
  size = each(Vector { x: 1280.0, y: 800.0 }, Vector { x: 390.0, y: 800.0 })
  moments = List.filled_by(60, second => F64(second))
  kind_count = each(1, 88, 102, 500)
  for (_, pose) in still_flakes(kind_count, size) { expect is_in_sight(pose, size) }
  for flake in scatter(kind_count) {
    expect moments.any(seconds => is_in_sight(flake.pose(seconds, size), size))
  }
}

type KindCount = Int where 1 <= it <= 300
type Pixels = Int where 150 <= it <= 4000

// However a flake is turned, its square picture stays within this distance of its center.
fn reach(pose: Pose) -> F64 { pose.width * 0.707 }

test "every kind has a still flake, and no flake touches another or the sky's edge" (
  kind_count: KindCount,
  width: Pixels,
  height: Pixels,
) {
  flakes = still_flakes(kind_count, Vector { x: F64(width), y: F64(height) })
  expect Set.of(flakes.map(it => it.0)) == Set.of(List.filled_by(kind_count, kind => kind))
  for i, (_, pose) in flakes {
    for (_, other) in flakes[..i] {
      expect (pose.center - other.center).length() > reach(pose) + reach(other)
    }

    expect reach(pose) <= pose.center.x <= F64(width) - reach(pose)
    expect reach(pose) <= pose.center.y <= F64(height) - reach(pose)
  }
}

test "the still flakes of a shelf of up to 20 are large enough to tell apart, and fill the sky" {
  // These are the skies of a laptop and a phone. A seed makes one kind of flake or two.
  size = each(Vector { x: 800.0, y: 780.0 }, Vector { x: 370.0, y: 460.0 })
  for kind_count in 1..=40 {
    poses = still_flakes(kind_count, size).map(it => it.1)
    expect poses.all(pose => pose.width > 24.0)
    ninths = poses.map(it => {
      ((it.center.x * 3.0 / size.x).floor().to_int(), (it.center.y * 3.0 / size.y).floor().to_int())
    })

    expect Set.of(ninths).size == 9
  }
}

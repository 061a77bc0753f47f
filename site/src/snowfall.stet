// Which flakes are in a blizzard, and how they move.
import math { tau }
import random { Rng }
import ./plane { Vector }
import ./plots { Patch }
import ./shapes
import ./strokes { Stroke }

const usual_count = 340
const burst_seconds = 2.5

// Every seed falls as it grew. One of just a stroke or two also falls as a six-armed flake.
pub fn kinds(seeds: [List<Stroke>]) -> List<List<Stroke>> {
  claim seeds.is_prefix_of(result)
  claim every kind in result[seeds.size..] {
    any seed in seeds { seed.size <= 2 and kind == shapes.sixfold(seed) }
  }

  seeds + seeds.filter(seed => seed.size <= 2).map(seed => shapes.sixfold(seed))
}

// Apart from `kind`, these are all from 0 to 1.
pub data Flake { kind: Int, start: Vector, nearness: F64, spin: F64, delay: F64 }

// The flakes are in the order to paint them, which is from far to near.
pub fn scatter(kind_count: Int) -> List<Flake> {
  require kind_count > 0
  claim result.size >= kind_count and every kind in 0..kind_count { result[kind].kind == kind }
  claim every flake in result { 0 <= flake.kind < kind_count }

  count = max(usual_count, kind_count)
  var rng = random.new(count), flakes = List<Flake>()
  for i in 0..count {
    invariant flakes.size == i

    // Most flakes are far away.
    rank = F64(i) / F64(count)
    flakes.push(random_flake(edit rng, i % kind_count, rank.pow(4.0)))
  }

  flakes
}

fn random_flake(edit rng: Rng, kind: Int, nearness: F64) -> Flake {
  start = Vector { x: rng.float(), y: rng.float() }
  Flake { kind, start, nearness, spin: rng.float(), delay: rng.float() }
}

pub data Pose { center: Vector, width: F64, angle: F64, opacity: F64 }

// A flake grows as it bursts from the middle of the sky. It then drifts with the wind, and comes
// back on the far side when it leaves.
pub fn Flake.pose(self, seconds: F64, sky: Vector) -> Pose {
  width = min(sky.x, sky.y) * (0.028 + 0.15 * @nearness)
  gust = 1.6 * (seconds * 0.5).sin() + 0.3 * (seconds + @delay * tau).sin()
  drift = Vector { x: seconds * 0.6 + gust, y: seconds } * (40.0 + width * 0.8)
  adrift = Vector {
    x: wrapped(@start.x, drift.x, sky.x, width),
    y: wrapped(@start.y, drift.y, sky.y, width),
  }

  remaining = 1.0 - (seconds / burst_seconds - @delay).clamp(0.0, 1.0)
  grown = 1.0 - remaining * remaining * remaining
  Pose {
    center: (sky / 2.0).toward(adrift, grown),
    width: width * grown,
    angle: @delay * tau + (@spin - 0.5) * seconds * 1.2,
    opacity: 0.7 + 0.3 * @nearness,
  }
}

// The kind and the pose of each flake, for someone who has asked for less motion.
pub fn still_flakes(kind_count: Int, sky: Vector) -> List<(Int, Pose)> {
  claim result.size >= kind_count and every kind in 0..kind_count { result[kind].0 == kind }

  (some(width), some(height)) = (sky.x.to_int(), sky.y.to_int()) else panic("a sky has a size")
  plots.share_out(kind_count, width, height).map(plot => (plot.kind, still_pose(plot.patch)))
}

// The flake's picture has the square's side as its diagonal, so it fits at any angle.
fn still_pose(square: Patch) -> Pose {
  (corner, side) = (Vector { x: F64(square.left), y: F64(square.top) }, F64(square.width))
  Pose {
    center: corner + Vector { x: side, y: side } / 2.0,
    width: side / 2.0.sqrt(),
    angle: corner.x + corner.y,  // Any angle will do, so long as the flakes don't share one.
    opacity: 1.0,
  }
}

// A position on a loop that overhangs each end of `length` by `margin`.
fn wrapped(start: F64, distance: F64, length: F64, margin: F64) -> F64 {
  lap = length + 2.0 * margin
  laps = start + distance / lap
  (laps - laps.floor()) * lap - margin
}

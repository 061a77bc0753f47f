import json
import math
import test_tabs { BoundingBox, BrowserTab, css, wait }
import ./canvases { hue_of }
import ./chambers { Number }
import ./geometry { Bounds, Fit, along }
import ./notebooks { Notebook }
import ./player
import ./samples { strokes_all_over }
import ./shapes { Shape }
import ./strokes { Color }

with test_tabs

// Shows the blizzard of a chamber that was opened earlier, after these seeds had been tried.
fn blizzard_of(number: Number, seeds: [List<Stroke>]) -> BrowserTab {
  chamber = chambers.generate(number)
  var notebook = Notebook(), saved = Map<Number, Notebook>()
  for seed in seeds { notebook.shelve(seed) }
  for color in chamber.colors { notebook.sketch(color, chamber.secret.pattern(color)) }
  notebook.try_lock(chamber)
  saved[number] = notebook

  tab = test_tabs.open_blank_tab()
  tab.store(:local, "chamber", "{number}")
  tab.store(:local, "notebooks", json.encode(saved))
  tab.visit("/")
  tab.set_frame_rate(4)
  tab.set_reduced_motion(true)
  tab.click("Blizzard")
  tab
}

// The page measures its sky in whole pixels.
fn sky_of(tab: BrowserTab) -> Vector {
  box = tab.bounding_box(css("#snow"))
  Vector { x: box.width.round(), y: box.height.round() }
}

fn still_poses(tab: BrowserTab, kind_count: Int, kind: Int) -> List<Pose> {
  snowfall.still_flakes(kind_count, sky_of(tab)).filter(it => it.0 == kind).map(it => it.1)
}

// Whether the last flake of this kind shows its crystal.
// `seconds` is how long the wind has blown, unless the snow is still.
fn is_falling(
  tab: BrowserTab,
  number: Number,
  kinds: [List<Stroke>],
  kind: Int,
  seconds: F64? = none,
) -> Bool {
  time = seconds else {
    pose = still_poses(tab, kinds.size, kind).last() else panic("this kind has no flake")
    return shows_crystal(tab, number, kinds[kind], pose)
  }

  sky = sky_of(tab)
  poses = snowfall.scatter(kinds.size)
    .filter(flake => flake.kind == kind)
    .map(flake => flake.pose(time, sky))
  pose = poses.last_where(it => {
    it.width < it.center.x < sky.x - it.width and it.width < it.center.y < sky.y - it.width
  }) else panic("no flake of this kind is clear of the sky's edges")

  shows_crystal(tab, number, kinds[kind], pose)
}

// Whether a flake has snow on lines from all over the seed's crystal.
fn shows_crystal(tab: BrowserTab, number: Number, seed: [Stroke], pose: Pose) -> Bool {
  crystal = crystals.finished(chambers.generate(number).secret, seed)
  fit = Fit(Bounds(crystal), Vector { x: pose.width, y: pose.width })
  (edges, cos, sin) = (crystal.keys(), pose.angle.cos(), pose.angle.sin())
  for i in 0..12 {
    arm = fit.pixel(along(edges[(edges.size - 1) * i / 11], 0.5)) - fit.size / 2.0
    pixel = pose.center + Vector { x: arm.x * cos - arm.y * sin, y: arm.x * sin + arm.y * cos }

    // A far flake's lines are much thinner than a pixel, so they're faint.
    if tab.color_at(css("#snow"), pixel.x, pixel.y).a < 10 { return false }
  }

  true
}

// Whether a still flake of this kind has snow of its own, and bare sky all the way around it.
fn stands_alone(tab: BrowserTab, kinds: [List<Stroke>], kind: Int) -> Bool {
  still_poses(tab, kinds.size, kind).any(pose => {
    // This circle goes through the corners of the flake's picture.
    is_bare = List.filled_by(24, i => F64(i) * math.tau / 24.0).all(angle => {
      pixel = pose.center + Vector { x: angle.cos(), y: angle.sin() } * (pose.width * 0.707)
      tab.color_at(css("#snow"), pixel.x, pixel.y).a == 0
    })

    is_bare and shows_crystal(tab, 1, kinds[kind], pose)
  })
}

test "in a still blizzard, each crystal of a short shelf or of 20 has a flake that stands alone" {
  set_time_limit(240s)
  lines = strokes_all_over(:seed).map(stroke => [stroke].list())
  seeds: List<List<Stroke>> = match each("two shapes", "19 lines") {
    "two shapes" => [Shape.ring.seed(:ice), Shape.triangle.seed(:ice)]
    else => lines[..19]
  }

  tab = blizzard_of(1, seeds)
  kinds = snowfall.kinds([shapes.sample] + seeds)
  wait(11s)
  for width in [1280, 390] {
    tab.resize(width, 800)
    wait(1s)
    for kind in 0..=seeds.size { expect stands_alone(tab, kinds, kind) }
  }
}

test "the crystal of every seed that was tried is in the sky" {
  set_time_limit(120s)
  seeds = Color.all.flat_map(color => [Shape.line, :triangle, :ring].map(it => it.seed(color)))
  tab = blizzard_of(7, seeds)
  wait(4s)

  lines = Color.all.map(color => Shape.line.seed(color))
  kinds = [shapes.sample] + seeds + lines.map(line => shapes.sixfold(line))
  for kind in 0..kinds.size { expect is_falling(tab, 7, kinds, kind) }

  // One crystal isn't taken for another.
  expect not is_falling(tab, 7, kinds.reversed(), 1)

  // The blizzard's clock starts at its first frame, so the sample shows which frame this is.
  tab.set_reduced_motion(false)
  wait(2s)
  seconds = [5.5, 5.75, 6.0].first_where(time => is_falling(tab, 7, kinds, 0, seconds: time))
  expect seconds is not none
  for kind in 1..kinds.size { expect is_falling(tab, 7, kinds, kind, seconds: seconds) }
}

test "the last seeds of a long shelf fall too" {
  set_time_limit(120s)
  seeds = strokes_all_over(:seed).map(stroke => [stroke].list())
  tab = blizzard_of(1, seeds)
  wait(22s)

  kinds = [shapes.sample] + seeds + seeds.map(seed => shapes.sixfold(seed))
  for kind in [seeds.size - 1, seeds.size, kinds.size - 1] {
    expect is_falling(tab, 1, kinds, kind)
  }
}

test "a seed that another tab grows joins a blizzard that is already blowing" {
  set_time_limit(120s)
  tab = blizzard_of(1, [])
  wait(1s)
  kinds = [shapes.sample, Shape.ring.seed(:ice)]
  expect not is_falling(tab, 1, kinds, 1)

  player.grow_shape(test_tabs.open_tab("/"), "Ring")
  wait(2s)
  expect tab.name_of(css("#snow")) == "A blizzard grown from 2 seeds"
  expect is_falling(tab, 1, kinds, 1)
}

test "no seed's flakes are all behind the replay or the plaque, on a phone that holds them still" {
  set_time_limit(120s)
  lines = strokes_all_over(:seed)
  seeds = List.filled_by(51, i => lines[i % 30..][..3 + i / 30].list())
  tab = blizzard_of(1, seeds)
  tab.resize(390, 700)
  expect tab.name_of(css("#snow")) == "A blizzard grown from 52 seeds"

  box = tab.bounding_box(css("#snow"))
  (replay, plaque) = (tab.bounding_box(css(".replay")), tab.bounding_box(css(".plaque")))

  // This is the middle of the replay, where its backdrop is solid.
  core = BoundingBox {
    x: replay.x + replay.width * 0.2,
    y: replay.y + replay.height * 0.2,
    width: replay.width * 0.6,
    height: replay.height * 0.6,
  }

  for kind in 0..52 {
    expect still_poses(tab, 52, kind).any(pose => {
      center = pose.center
      spot = BoundingBox { x: box.x + center.x, y: box.y + center.y, width: 1.0, height: 1.0 }
      not spot.overlaps(core) and not spot.overlaps(plaque)
    })
  }
}

test "every still flake is in the open, in a window of any shape" {
  set_time_limit(120s)
  tab = blizzard_of(1, [])
  for (width, height) in [
    (1280, 800), (1920, 1080), (800, 800), (390, 700), (340, 560), (700, 340),
  ] {
    tab.resize(width, height)
    box = tab.bounding_box(css("#snow"))
    covers = tab.bounding_boxes(css(".replay, .plaque"))
    expect box.width * box.height > 0.4 * F64(width * height)
    for (_, pose) in snowfall.still_flakes(500, sky_of(tab)) {
      (x, y) = (box.x + pose.center.x - pose.width / 2.0, box.y + pose.center.y - pose.width / 2.0)
      spot = BoundingBox { x, y, width: pose.width, height: pose.width }
      expect not covers.any(cover => cover.overlaps(spot))
      expect 0.0 <= x <= F64(width) - pose.width and 0.0 <= y <= F64(height) - pose.width
    }

    // The replay and the plaque have to fit as well.
    for cover in covers {
      expect cover.x >= 0.0 and cover.x + cover.width <= F64(width)
      expect cover.y >= 0.0 and cover.y + cover.height <= F64(height) and cover.height > 80.0
    }
  }
}

// The color of a flake from a distance, unless that's gray. Its lines count by how solid they are.
fn hue_from_afar(tab: BrowserTab, pose: Pose) -> Color? {
  pixels = List.filled_by(25, i => {
    spot = pose.center + Vector { x: F64(i % 5 - 2), y: F64(i / 5 - 2) } * (pose.width / 7.0)
    tab.color_at(css("#snow"), spot.x, spot.y)
  })

  weight = pixels.sum(it => it.a)
  r = pixels.sum(it => it.r * it.a) / weight
  g = pixels.sum(it => it.g * it.a) / weight
  b = pixels.sum(it => it.b * it.a) / weight
  if max(r, max(g, b)) - min(r, min(g, b)) < 120 { return none }
  hue_of(test_tabs.TestColor { r, g, b })
}

test "in a blizzard of three colors, small flakes are ice, rose or gold, and none is gray" {
  set_time_limit(120s)
  tab = blizzard_of(9, [])
  tab.resize(390, 800)
  wait(2s)
  var small = still_poses(tab, 1, 0).filter(pose => pose.width < 50.0)
  if each("still", "blowing") == "blowing" {
    tab.set_reduced_motion(false)
    tab.resize(1280, 800)
    wait(4s)
    seconds = [5.5, 5.75, 6.0].first_where(time => {
      is_falling(tab, 9, [shapes.sample], 0, seconds: time)
    }) else panic("the flakes aren't where they should be")

    // Flakes that overlap mix their colors, so these are the ones that stand clear.
    sky = sky_of(tab)
    poses = snowfall.scatter(1).map(flake => flake.pose(seconds, sky))
    small = poses.filter(pose => {
      pose.width < 50.0
        and 50.0 < pose.center.x < sky.x - 50.0
        and 50.0 < pose.center.y < sky.y - 50.0
        and poses.count(it => (it.center - pose.center).length() < (it.width + pose.width) / 2.0)
          == 1
    })
  }

  hues = small[..9].map(pose => hue_from_afar(tab, pose))
  expect not hues.has(none) and Set.of(hues).size == 3
}

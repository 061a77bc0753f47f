// Paints the blizzard.
import browser
import ./canvas
import ./crystals
import ./layers
import ./plane { Camera, Vector }
import ./recipes { Recipe }
import ./snowfall { Pose }
import ./strokes { Color, Stroke }

// These are in the screen's own pixels, so many seeds cost no more memory on a sharp screen.
const sprite_pixels = 280.0
const dyed_pixels = 128.0

const small_flake_pixels = 110.0

pub fn prefers_stillness() -> Bool { Window.matches_media("(prefers-reduced-motion: reduce)") }

pub view Snow(recipe: Recipe, seeds: [List<Stroke>]) {
  // The snow starts again if another tab adds a seed.
  <canvas
    key={seeds.size}
    id="snow"
    role="img"
    aria-label="A blizzard grown from {seeds.size.with_noun("seed", "seeds")}"
    on.mount={await blow(element, recipe, snowfall.kinds(seeds))}
  ></canvas>
}

fn blow(element: HTMLCanvasElement, take recipe: Recipe, take kinds: List<List<Stroke>>) {
  // However many seeds there are, each frame makes one more picture until every kind has its own.
  claim before sprite(grower, seed) { grower == recipe and kinds.get(sprite.calls.size) == seed }
  claim before canvas.size_of(_) {
    sprite.calls.size == min(Window.next_frame.calls.size - 1, kinds.size)
  }

  flakes = snowfall.scatter(kinds.size)
  var sprites = List<Sprite>()
  start = await Window.next_frame()
  loop {
    invariant sprites.size == sprite.calls.size

    now = await Window.next_frame()
    (seconds, is_still) = ((now - start) / 1000.0, prefers_stillness())

    // One crystal is grown in each frame, so that many seeds don't stall the page.
    if kinds.get(sprites.size) is some(seed) { sprites.push(sprite(recipe, seed)) }

    sky = canvas.size_of(element)
    pen = canvas.cleared(element, sky) else return
    pen.global_composite_operation = :lighter
    poses = if is_still {
      snowfall.still_flakes(kinds.size, sky)
    } else {
      flakes.map(flake => (flake.kind, flake.pose(seconds, sky)))
    }

    for i, (kind, pose) in poses {
      made = sprites.get(kind) else continue
      stamp(pen, made.picture_for(pose.width, kind + i / kinds.size), pose)
    }
  }
}

// The colors of a small flake would blur into gray, so it's painted in just one of them.
data Sprite { picture: HTMLCanvasElement, dyed: List<HTMLCanvasElement> = [] }

// Small flakes take the colors in turn.
fn Sprite.picture_for(self, width: F64, turn: Int) -> HTMLCanvasElement {
  if width >= small_flake_pixels or @dyed.is_empty() { @picture } else { @dyed[turn % @dyed.size] }
}

fn sprite(recipe: Recipe, seed: [Stroke]) -> Sprite {
  picture = document.create_element("canvas")
  sprite_size = Vector { x: sprite_pixels, y: sprite_pixels } / window.device_pixel_ratio
  pen = canvas.cleared(picture, sprite_size) else return Sprite { picture }
  crystal = crystals.finished(recipe, seed)
  camera = Camera.fitting(layers.crystal_frame(crystal), sprite_size)
  canvas.paint(pen, layers.crystal_layers(crystal), camera)

  colors = Color.all.filter(color => crystals.shows(crystal, color))
  if colors.size > 1 {
    return Sprite { picture, dyed: colors.map(color => dyed(picture, color)) }
  }

  // A flake of one color has a coat of frost.
  pen.global_composite_operation = :source_atop
  pen.fill_style = "rgb(225 245 255 / 0.4)"
  pen.fill_rect(0, 0, sprite_size.x, sprite_size.y)
  Sprite { picture }
}

fn dyed(picture: HTMLCanvasElement, color: Color) -> HTMLCanvasElement {
  element = document.create_element("canvas")
  side = dyed_pixels / window.device_pixel_ratio
  pen = canvas.cleared(element, Vector { x: side, y: side }) else return element

  // It takes two coats for such thin lines to hold their color against the sky.
  pen.image_smoothing_quality = :high
  for _ in 0..2 { pen.draw_image(picture, 0, 0, side, side) }
  pen.global_composite_operation = :source_in
  pen.fill_style = dye(color)
  pen.fill_rect(0, 0, side, side)
  element
}

// These are deeper than the lines' own tints, which the sky's blue would wash out.
table dye(color: Color) -> Literal {
  :ice  => "#6fd6ff"
  :rose => "#ff5ca6"
  :gold => "#ffc529"
}

fn stamp(pen: CanvasRenderingContext2D, picture: HTMLCanvasElement, pose: Pose) {
  pen.save()
  pen.global_alpha = pose.opacity
  pen.image_smoothing_quality = :medium
  pen.translate(pose.center.x, pose.center.y)
  pen.rotate(pose.angle)
  pen.draw_image(picture, -pose.width / 2.0, -pose.width / 2.0, pose.width, pose.width)
  pen.restore()
}

// Paints layers on a 2D canvas.
import browser
import ./layers { Layer }
import ./plane { Camera, Vector }

const thinnest_line = 0.5

// The size that a canvas is taken to have until it has been measured.
pub const unmeasured = Vector { x: 1.0, y: 1.0 }

// CSS gives the canvas its size, which it reports in `size` so that the camera can follow.
pub view Canvas(layers: [Layer], camera: Camera, edit size: Vector, ...canvas) {
  var surface: HTMLCanvasElement? = none

  fn attach(element: HTMLCanvasElement) {
    @surface = element
    @size = size_of(element)
    ResizeObserver(_ => @size = size_of(element)).observe(element)
  }

  task repaint {
    restart on @surface is none, layers, camera, @size

    pen = cleared(@surface else return, @size) else return
    paint(pen, layers, camera)
  }

  <canvas on.mount={attach(element)} ...></canvas>
}

pub fn pixel_of(event: PointerEvent) -> Vector { Vector { x: event.x, y: event.y } }

pub fn size_of(element: HTMLCanvasElement) -> Vector {
  Vector { x: F64(max(element.client_width, 1)), y: F64(max(element.client_height, 1)) }
}

// Wipes a canvas, and returns a pen that counts in CSS pixels but is as sharp as the screen.
pub fn cleared(element: HTMLCanvasElement, size: Vector) -> CanvasRenderingContext2D? {
  ratio = window.device_pixel_ratio
  (width, height) = ((size.x * ratio).round(), (size.y * ratio).round())
  if F64(element.width) != width { element.width = width }
  if F64(element.height) != height { element.height = height }

  pen = try element.get_context("2d")
  pen.reset()
  pen.scale(ratio, ratio)
  pen
}

pub fn paint(pen: CanvasRenderingContext2D, layers: [Layer], camera: Camera) {
  for layer in layers {
    if not layer.lines.is_empty() { paint_layer(pen, layer, camera) }
  }
}

fn paint_layer(pen: CanvasRenderingContext2D, layer: Layer, camera: Camera) {
  ink = layer.ink
  width = (ink.width * camera.scale).clamp(thinnest_line, ink.max_pixels)
  pen.save()
  pen.stroke_style = ink.color
  pen.global_alpha = ink.opacity
  pen.line_width = width
  pen.line_cap = :round
  if ink.is_dashed { pen.set_line_dash([width * 2.0, width * 2.5]) }
  if ink.glows {
    pen.shadow_color = ink.color
    pen.shadow_blur = width * 3.0 * window.device_pixel_ratio
  }

  pen.begin_path()
  for line in layer.lines {
    (from, to) = (camera.pixel(line.from), camera.pixel(line.to))
    pen.move_to(from.x, from.y)
    pen.line_to(to.x, to.y)
  }

  pen.stroke()
  pen.restore()
}

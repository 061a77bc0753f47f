// How far the chamber's window is zoomed in, and on what.
import extra/gestures { Motion }
import extra/zoomable/zoom { Extent, Zoom }
import ./plane { Camera, Frame, Vector }

const max_zoom = 16.0

// Zooming in and back leaves a rounding error, so scales within this factor count as the same.
// It moves the edge of a window 1,000 pixels wide by half a pixel.
const unseen_zoom = 1.001

// In the methods, `whole` is what the window shows at its first size, and `size` is in pixels.
pub type Closeup {
  // This keeps even a zoom that's too small to see, so that a trackpad's small steps add up.
  zoom: Zoom,
  // A close-up keeps the frame that it began with, so that a sketch or a lens doesn't shift it.
  held_frame: Frame,
}

pub fn Closeup.new(whole: Frame) -> Closeup { Closeup { zoom: Zoom(), held_frame: whole } }

pub fn Closeup.is_zoomed(self) -> Bool { @zoom.scale > unseen_zoom }
pub fn Closeup.can_zoom_in(self) -> Bool { @zoom.scale * unseen_zoom < max_zoom }

pub fn Closeup.zoom_and_pan(edit self, motion: Motion, whole: Frame, size: Vector) {
  if not @is_zoomed() { @held_frame = whole }
  @zoom.follow(motion, Extent(size.x, size.x), Extent(size.y, size.y), max_zoom)
}

pub fn Closeup.camera(self, whole: Frame, size: Vector) -> Camera {
  (frame, seen) = if @is_zoomed() { (@held_frame, @zoom) } else { (whole, Zoom()) }
  focus = Vector { x: seen.x * size.x, y: seen.y * size.y }
  Camera.fitting(frame, size).zoomed(seen.scale, focus, size)
}

const size = Vector { x: 600.0, y: 400.0 }
const narrow = Frame { center: Vector {}, size: Vector { x: 30.0, y: 20.0 } }
const wide = Frame { center: Vector {}, size: Vector { x: 60.0, y: 20.0 } }

fn zoom_by(scale: F64) -> Motion { Motion { x: 300.0, y: 200.0, scale } }

test "a close-up keeps its frame, until the window is back at its first size" {
  var closeup = Closeup(wide)
  closeup.zoom_and_pan(zoom_by(2.0), narrow, size)
  closeup.zoom_and_pan(zoom_by(2.0), wide, size)
  expect closeup.camera(wide, size).scale == 80.0
  closeup.zoom_and_pan(zoom_by(0.25), wide, size)
  expect closeup.camera(wide, size).scale == 10.0
}

test "a zoom of up to 0.1% counts as none" {
  (scale, is_zoomed) = each((1.001, false), (1.0011, true))
  var closeup = Closeup(narrow)
  closeup.zoom_and_pan(zoom_by(scale), narrow, size)
  expect closeup.is_zoomed() == is_zoomed
  expect (closeup.camera(narrow, size) != Camera.fitting(narrow, size)) == is_zoomed
}

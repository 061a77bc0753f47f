// The pictures in the chamber's window. Each has a canvas, so that it's painted again by itself.
import ./canvas { Canvas }
import ./follower
import ./layers { Layer }
import ./pick_pictures
import ./plane { Camera, Vector }
import ./recipes { line_lengths }
import ./rulers
import ./viewer
import ./window_pictures { meshes, seed_shadow }

// `aim` is the pixel where the ruler would be pinned next, or a line picked.
pub view WindowCanvases(camera: Camera, aim: Vector?, edit size: Vector) {
  live backdrop = meshes(camera, @size) + seed_shadow(viewer.seed)
  live outlines = follower.pick.map(pick => pick_pictures.outlines(pick, camera.scale)) else []
  live halos = follower.pick.map(pick => {
    pick_pictures.halos(follower.lit_lines, line_lengths[pick.generation], camera.scale)
  }) else []

  live aim_picture: List<Layer> = match aim {
    some(pixel) if follower.is_following() => pick_pictures.aim(camera.place(pixel))
    some(pixel) => viewer.ruler.with_pin(rulers.point_under(pixel, camera)).picture(opacity: 0.5)
    none => []
  }

  <Canvas id="backdrop" layers={@backdrop} camera={camera} size={edit @size}/>
  <Canvas id="halos" layers={@halos} camera={camera} size={edit @size}/>
  <Canvas
    id="crystal"
    class="crystal"
    role="img"
    aria-label={
      if viewer.lens == :yours { "What your recipe grows" } else { "The finished crystal" }
    }
    layers={viewer.sight.picture}
    camera={camera}
    size={edit @size}
  />
  <Canvas id="outlines" layers={@outlines} camera={camera} size={edit @size}/>
  <Canvas
    id="ruler"
    layers={@aim_picture + viewer.ruler.picture()}
    camera={camera}
    size={edit @size}
  />
}

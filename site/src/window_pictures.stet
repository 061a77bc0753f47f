// What is drawn in the chamber's window, besides the crystal.
import ./grid { Direction, Point }
import ./layers { Ink, Layer, Line }
import ./plane { Camera, Vector }
import ./recipes { line_lengths }
import ./strokes { Stroke }

const finest_mesh_pixels = 16.0

// The grid of each generation, unless it's too fine to see. They're brighter where they coincide.
pub fn meshes(camera: Camera, size: Vector) -> List<Layer> {
  line_lengths
    .filter(length => F64(length) * camera.scale >= finest_mesh_pixels)
    .map(length => Layer {
      lines: mesh(camera, size, length),
      ink: Ink { color: "#7fa6e8", max_pixels: 1.0, opacity: 0.06 },
    })
}

fn mesh(camera: Camera, size: Vector, spacing: Int) -> List<Line> {
  center = plane.nearest_point(camera.place(size / 2.0), spacing: spacing)
  reach = (size.length() / camera.scale / F64(spacing)).to_int_clamped(0, 1000) + 2
  var lines = List<Line>()
  for turn in [Direction.east, :northeast, :northwest] {
    for row in -reach..=reach {
      ends = [-reach, reach].map(q => center.plus(Point(q, row).times(spacing).turned(turn)))
      lines.push(Line.between(ends[0], ends[1]))
    }
  }

  lines
}

// A shadow of the seed, at the size of its crystal.
pub fn seed_shadow(seed: [Stroke]) -> List<Layer> {
  shafts = seed.map(stroke => Line.of_stroke(stroke, line_lengths[0]))

  [
    Layer {
      lines: shafts,
      ink: Ink { color: "#7fa6e8", width: 2.0, max_pixels: 28.0, opacity: 0.08 },
    },
    Layer {
      lines: shafts.flat_map(shaft => layers.arrowhead(shaft, 2.7, 0.45)),
      ink: Ink { color: "#7fa6e8", width: 2.0, max_pixels: 1.5, opacity: 0.75 },
    },
  ]
}

// What is printed on a pad before anything has been drawn on it.
import ./grid { Point, origin }
import ./layers { Ink, Layer, Line }
import ./pads { Pad }
import ./plane { Frame }
import ./recipes
import ./strokes { Color }

pub fn frame(pad: Pad) -> Frame { Frame.around(pad.points(), 0.25) }

pub fn paper(pad: Pad) -> List<Layer> {
  landmarks: List<Point> = if pad == :bench { [origin, recipes.pattern_end] } else { [origin] }
  [
    Layer { lines: pad.edges().map(Line.along), ink: Ink { color: "#22355c", max_pixels: 1.0 } },
    Layer { lines: pad.points().map(Line.dot), ink: Ink { color: "#5f7bab", max_pixels: 5.0 } },
    Layer { lines: landmarks.map(Line.dot), ink: Ink { color: "#dbe8ff", max_pixels: 10.0 } },
  ]
}

// The line that a pattern replaces.
pub fn parent_line(color: Color) -> Layer {
  Layer {
    lines: layers.arrow(Line.between(origin, recipes.pattern_end), 0.3),
    ink: Ink { color: layers.tint(color), width: 0.22, max_pixels: 20.0, opacity: 0.16 },
  }
}

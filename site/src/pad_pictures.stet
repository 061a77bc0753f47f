// What is printed on a pad before anything has been drawn on it.
import ./grid { origin }
import ./layers { Ink, Layer, Line }
import ./pads { Pad }
import ./plane { Frame }

pub fn frame(pad: Pad) -> Frame { Frame.around(pad.points(), 0.25) }

pub fn paper(pad: Pad) -> List<Layer> {
  landmarks = [origin, grid.Point(pad.middle_length, 0)]
  [
    Layer { lines: pad.edges().map(Line.along), ink: Ink { color: "#22355c", max_pixels: 1.0 } },
    Layer { lines: pad.points().map(Line.dot), ink: Ink { color: "#5f7bab", max_pixels: 5.0 } },
    Layer { lines: landmarks.map(Line.dot), ink: Ink { color: "#dbe8ff", max_pixels: 10.0 } },
  ]
}

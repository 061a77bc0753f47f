// What each of the window's lenses shows of a crystal.
import ./crystals { Crystal }
import ./layers { Ink, Layer, Line, crystal_frame, crystal_layers, is_lit, tint }
import ./plane { Frame }
import ./recipes { Generation, Recipe, generations, line_lengths }
import ./strokes { Color, Stroke }
import ./studies

pub table Lens | label: Str | tip: Str {
  crystal      | "Crystal"  | "The crystal as it came out"
  motifs       | "Motifs"   | "Light up each copy of your pattern"
  compare      | "Compare"  | "Light up what your recipe gets wrong"
  yours        | "Yours"    | "Watch your own recipe grow"
}

// `frame` is what the window shows until it's zoomed.
pub data Sight { picture: List<Layer>, frame: Frame, caption: Text }

pub fn plain(crystal: Crystal, seed: [Stroke]) -> Sight {
  claim layers.depicts(result.picture, crystal)

  lines = crystal.size.with_noun("visible line", "visible lines")
  Sight {
    picture: crystal_layers(crystal),
    frame: crystal_frame(crystal),
    caption: "{seed.size.with_noun("stroke", "strokes")} grew into {lines}.",
  }
}

pub fn motifs(crystal: Crystal, color: Color, pattern: [Stroke]) -> Sight {
  claim layers.depicts(result.picture, studies.motif_lines(crystal, pattern))

  found = studies.motif_lines(crystal, pattern)
  caption = if pattern.is_empty() {
    "Sketch the {color.name} pattern, and its copies will light up here."
  } else {
    share = "{found.size.with_commas()} of {crystal.size.with_commas()}"
    "Copies of your {color.name} pattern make up {share} lines."
  }

  Sight { picture: dimmed(crystal) + crystal_layers(found), frame: crystal_frame(crystal), caption }
}

pub fn comparison(wanted: Crystal, grown: Crystal) -> Sight {
  // Every fault is marked, whatever its color.
  claim every edge, color in wanted {
    grown.has(edge) or is_lit(result.picture, Line.along(edge), tint(color))
  }

  claim every edge, color in wanted {
    if grown.get(edge) is some(other) and other != color {
      is_lit(result.picture, bead_on(Line.along(edge)), tint(color))
    }
  }

  claim every edge, _ in grown {
    wanted.has(edge) or is_lit(result.picture, Line.along(edge), "white")
  }

  claim if grown == wanted { layers.depicts(result.picture, wanted) }

  if grown == wanted {
    return Sight {
      picture: crystal_layers(wanted),
      frame: crystal_frame(wanted),
      caption: "Your recipe grows exactly this crystal.",
    }
  }

  found = studies.difference(wanted, grown)
  Sight {
    picture: dimmed(found.matching)
      + dashes(found.extra)
      + crystal_layers(found.missing)
      + beads(found.miscolored),
    frame: layers.frame_around(wanted.keys() + grown.keys()),
    caption: "Yours has {found.missing.size.with_commas()} missing (bright), "
      + "{found.miscolored.size.with_commas()} miscolored (beads) and "
      + "{found.extra.size.with_commas()} extra (dashed).",
  }
}

pub fn yours(wanted: Crystal, recipe: Recipe, seed: [Stroke], generation: Generation) -> Sight {
  // The last generation is the very crystal that Compare judges.
  claim if generation == generations {
    layers.depicts(result.picture, crystals.finished(recipe, seed))
  }

  lines = recipe.grow_to(seed, generation)
  visible = crystals.flatten(lines)
  own_layers = if generation == generations {
    crystal_layers(visible)
  } else {
    arrows(lines.filter(line => visible.get(line.edge()) == line.color), line_lengths[generation])
  }

  Sight {
    picture: dimmed(wanted) + own_layers,
    frame: frame_of_growth(wanted, recipe, seed),
    caption: "Generation {generation} of your recipe: {lines.size.with_noun("line", "lines")}, "
      + "{visible.size.with_commas()} visible.",
  }
}

// One frame holds every generation, so that the window stays still between them.
fn frame_of_growth(wanted: Crystal, recipe: Recipe, seed: [Stroke]) -> Frame {
  var ends = layers.ends_of(wanted.keys(), 1)
  for generation in 1..=generations {
    edges = recipe.grow_to(seed, generation).map(line => line.edge())
    ends.append(layers.ends_of(edges, line_lengths[generation]))
  }

  layers.roomy_frame(ends)
}

fn arrows(lines: [Stroke], length: Int) -> List<Layer> {
  barb = 0.4 + 0.1 * F64(length)
  layers.glowing_layers(color => layers.arrows_of(lines, color, length, barb), max_pixels: 3.5)
}

fn dimmed(crystal: Crystal) -> List<Layer> {
  crystal_layers(crystal)
    .map(layer => Layer { ..layer, ink: Ink { color: layer.ink.color, opacity: 0.25 } })
}

fn dashes(crystal: Crystal) -> List<Layer> {
  claim every edge, _ in crystal { is_lit(result, Line.along(edge), "white") }

  ink = Ink { color: "white", width: 0.1, max_pixels: 1.5, is_dashed: true }
  [Layer { lines: crystal.keys().map(Line.along), ink }]
}

// Each line is dim, and has a bright bead of its true color in the middle.
fn beads(crystal: Crystal) -> List<Layer> {
  claim every edge, color in crystal { is_lit(result, bead_on(Line.along(edge)), tint(color)) }

  dimmed(crystal) + crystal_layers(crystal).map(layer => Layer {
    lines: layer.lines.map(bead_on),
    ink: Ink { ..layer.ink, width: 0.5, max_pixels: 10.0 },
  })
}

fn bead_on(line: Line) -> Line { Line.dot_at((line.from + line.to) / 2.0) }

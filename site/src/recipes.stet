// Replacement rules, and how they make a seed grow.
import json { Json }
import ./grid { Point, origin }
import ./strokes { Color, Stroke }

pub const generations = 3
pub type Generation = Int where 1 <= it <= generations

// Each generation is on a grid that is this many times finer than the last.
pub const stretch = 3

// How many steps long a line of each generation ends up, starting with the seed's.
pub const line_lengths: List<Int> =
  List.filled_by(generations + 1, generation => { stretch.pow(generations - generation) })

// A pattern is drawn around a line that goes from the origin to this point.
pub const pattern_end = Point { q: stretch, r: 0 }

// The pattern that replaces a line of each color.
pub data Recipe { ice: List<Stroke> = [], rose: List<Stroke> = [], gold: List<Stroke> = [] }
Recipe is Json

pub fn Recipe.pattern(self, color: Color) -> [Stroke] {
  match color {
    :ice => @ice
    :rose => @rose
    :gold => @gold
  }
}

pub fn Recipe.set_pattern(edit self, color: Color, take pattern: List<Stroke>) {
  claim @pattern(color) == pattern
  claim every other: Color {
    other == color or @pattern(other) == (old self).pattern(other)
  }

  match color {
    :ice => @ice = pattern
    :rose => @rose = pattern
    :gold => @gold = pattern
  }
}

// Where one stroke of a pattern lands when that pattern replaces `parent`.
pub fn child(parent: Stroke, part: Stroke) -> Stroke {
  claim result.color == part.color

  // The ends of the pattern's line land exactly on the parent's ends.
  claim if part.start == origin { result.start == parent.start.times(stretch) }
  claim if part.end() == pattern_end { result.end() == parent.end().times(stretch) }

  part.placed(parent.start.times(stretch), parent.direction)
}

// A pattern is never torn, squeezed or stretched on its way into a crystal.
pub proof fn patterns_keep_their_shape(parent: Stroke, a: Stroke, b: Stroke) {
  claim child(parent, a).end().minus(child(parent, b).start)
    == a.end().minus(b.start).turned(parent.direction)
}

pub fn Recipe.replacement(self, parent: Stroke) -> List<Stroke> {
  spec pattern = @pattern(parent.color)
  claim result.size == pattern.size
  claim every i in 0..result.size { result[i] == child(parent, pattern[i]) }

  // The `returns` claims in this file are for proofs/lock.stet.
  claim every part in pattern { child(parent, part) returns _ }

  @pattern(parent.color).map(part => child(parent, part))
}

// Lines that overlap are all kept, so one that is covered still grows.
pub fn Recipe.next_generation(self, parents: [Stroke]) -> List<Stroke> {
  // Every line is replaced exactly once, and nothing else is added.
  claim result == parents.flat_map(parent => @replacement(parent))
  claim result.size == parents.sum(parent => @pattern(parent.color).size)
  claim every parent in parents { @replacement(parent) returns _ }

  var children = List<Stroke>()
  for parent in parents { children.append(@replacement(parent)) }

  children
}

pub fn Recipe.grow(self, seed: [Stroke]) -> List<Stroke> {
  claim result == @next_generation(@next_generation(@next_generation(seed)))
  claim @next_generation(seed) returns _
  claim @next_generation(@next_generation(seed)) returns _
  claim @next_generation(@next_generation(@next_generation(seed))) returns _

  var lines: List<Stroke> = seed
  for _ in 0..generations { lines = @next_generation(lines) }

  lines
}

// The lines that there are after growing for this many generations, covered or not.
pub fn Recipe.grow_to(self, seed: [Stroke], generation: Generation) -> List<Stroke> {
  claim if generation == 1 { result == @next_generation(seed) }
  claim if generation == 2 { result == @next_generation(@next_generation(seed)) }
  claim if generation == 3 { result == @grow(seed) }

  match generation {
    1 => @next_generation(seed)
    2 => @next_generation(@next_generation(seed))
    else => @grow(seed)
  }
}

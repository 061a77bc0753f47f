// Hints, for a player who is stuck.
import ./pads { Pad, erased }
import ./strokes { Stroke }

// Brings a pattern one stroke closer to the secret one. It's none if they already agree.
pub fn improved(pattern: [Stroke], secret: [Stroke]) -> List<Stroke>? {
  // A hint never spoils the player's work. It keeps each right stroke, and adds no wrong one.
  claim if result is some(better) and Pad.bench.allows(pattern) and Pad.bench.allows(secret) {
    every stroke in pattern { not secret.has(stroke) or better.has(stroke) }
  }

  claim if result is some(better) {
    every stroke in better { pattern.has(stroke) or secret.has(stroke) }
  }

  claim if result is some(better) and Pad.bench.allows(pattern) { Pad.bench.allows(better) }

  // Adding a stroke tells the player more than removing one does, so that's tried first.
  for wanted in secret {
    if pattern.has(wanted) { continue }
    return Pad.bench.drawn(pattern, wanted) catch _ { break }
  }

  wrong = try pattern.first_where(stroke => not secret.has(stroke))
  erased(pattern, wrong.edge())
}

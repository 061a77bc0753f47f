// Hints, for a player who is stuck.
import ./pads { Pad, erased }
import ./strokes { Stroke }

// Brings a pattern one stroke closer to the secret one. It's none if they already agree.
pub fn improved(pattern: [Stroke], secret: [Stroke]) -> List<Stroke>? {
  // Adding a stroke tells the player more than removing one does, so that's tried first.
  for wanted in secret {
    if pattern.has(wanted) { continue }
    return Pad.bench.drawn(pattern, wanted) catch _ { break }
  }

  wrong = try pattern.first_where(stroke => not secret.has(stroke))
  erased(pattern, wrong.edge())
}

import ./chambers { Number }
import ./samples { NearStroke, fern, strokes_all_over }

expect improved(fern().reversed(), fern()) is none
expect improved([Stroke(1, 0, :west, :ice)], fern()) == fern()[..1]

test "a hint makes room on a full bench" {
  full = strokes_all_over(:bench)[..12]
  expect improved(full, fern()) == full[1..]
}

test "hints lead from any sketch to the secret" (number: Number, scribbles: List<NearStroke>) {
  secret = chambers.generate(number).secret.ice
  var pattern = List<Stroke>()
  for scribble in scribbles {
    pattern = Pad.bench.drawn(pattern, scribble.stroke()) catch _ { continue }
  }

  hints_needed = pattern.size + secret.size
  for _ in 0..hints_needed { pattern = improved(pattern, secret) else break }
  expect Set.of(pattern) == Set.of(secret)
}

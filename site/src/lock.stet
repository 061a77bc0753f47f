// The lock on a chamber, which decides whether a recipe wins.
import ./crystals { finished, flatten }
import ./recipes { Recipe }
import ./strokes { Color, Stroke }

part proofs/lock

// The seed that the lock tries for a color, which is a single stroke.
pub fn test_seed(color: Color) -> List<Stroke> {
  claim result.size == 1 and result[0].color == color

  [Stroke(0, 0, :east, color)]
}

// The colors whose seeds come out differently under the two recipes.
pub fn mismatches(secret: Recipe, guess: Recipe, colors: [Color]) -> List<Color> {
  claim every color in result { colors.has(color) }
  claim every color in colors {
    result.has(color) == (finished(guess, test_seed(color)) != finished(secret, test_seed(color)))
  }

  colors.filter(color => finished(guess, test_seed(color)) != finished(secret, test_seed(color)))
}

pub fn wins(secret: Recipe, guess: Recipe, colors: [Color]) -> Bool {
  claim result == every color in colors {
    finished(guess, test_seed(color)) == finished(secret, test_seed(color))
  }

  // Nobody who has found the secret is turned away.
  claim if guess == secret { result }

  mismatches(secret, guess, colors).is_empty()
}

// This leaves out only what is so large that growing it would overflow or run out of memory.
pub spec fn can_grow(recipe: Recipe, seed: [Stroke]) -> Bool {
  finished(recipe, seed) returns _
    and every color: Color { finished(recipe, test_seed(color)) returns _ }
}

// This is why one stroke of each color is enough. No seed at all can tell a winner from the secret.
pub proof fn winners_match_on_every_seed(
  secret: Recipe,
  guess: Recipe,
  colors: [Color],
  seed: [Stroke],
) {
  require wins(secret, guess, colors) and every stroke in seed { colors.has(stroke.color) }
  require can_grow(secret, seed) and can_grow(guess, seed)
  claim finished(guess, seed) == finished(secret, seed)

  shows_as_much(guess, secret, seed)
  shows_as_much(secret, guess, seed)
}

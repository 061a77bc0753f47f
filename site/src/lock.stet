// The lock on a chamber, which decides whether a recipe wins.
import ./crystals { finished }
import ./recipes { Recipe }
import ./strokes { Color, Stroke }

// The seed that the lock tries for a color, which is a single stroke.
pub fn test_seed(color: Color) -> List<Stroke> {
  claim result.size == 1 and result[0].color == color

  [Stroke(0, 0, :east, color)]
}

// The colors whose seeds come out differently under the two recipes.
pub fn mismatches(secret: Recipe, guess: Recipe, colors: [Color]) -> List<Color> {
  claim every color in result { colors.has(color) }
  claim every color in colors {
    result.has(color) == (finished(guess, test_seed(color)) != finished(secret, test_seed(color)))
  }

  colors.filter(color => finished(guess, test_seed(color)) != finished(secret, test_seed(color)))
}

pub fn wins(secret: Recipe, guess: Recipe, colors: [Color]) -> Bool {
  claim result == every color in colors {
    finished(guess, test_seed(color)) == finished(secret, test_seed(color))
  }

  // Nobody who has found the secret is turned away.
  claim if guess == secret { result }

  mismatches(secret, guess, colors).is_empty()
}

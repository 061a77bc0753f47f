// The numbered chambers, and the generator that gives each one its secret.
import random
import ./crystals { finished, shows }
import ./lock { test_seed }
import ./pads { Pad }
import ./proposals { Style }
import ./recipes { Recipe }
import ./strokes { Color }

pub const last_number = 999
pub type Number = Int where 1 <= it <= last_number

// `roll` starts the random numbers. Each of those below was chosen for its handsome crystals.
pub data Level { name: Text, clue: Text, style: Style, roll: Int }

// The colors that the player has pens and patterns for, and the secret recipe.
pub type Chamber { pub readonly colors: List<Color>, pub readonly secret: Recipe }
  // The sample, the pens and the workbench all start with ice.
  claim @colors.has(:ice)
  // Overlaps never hide a color completely. One stroke of any color grows to show them all.
  claim every seed_color in @colors {
    every color in @colors { shows(finished(@secret, test_seed(seed_color)), color) }
  }
  // The whole secret can be drawn on the workbench with those pens, so the chamber can be opened.
  claim every color in @colors { Pad.bench.allows(@secret.pattern(color)) }
  claim uses_only(@secret, @colors)

fn uses_only(recipe: Recipe, colors: [Color]) -> Bool {
  claim result == every color: Color {
    every part in recipe.pattern(color) { colors.has(color) and colors.has(part.color) }
  }

  Color.all.all(color => {
    recipe.pattern(color).all(part => colors.has(color) and colors.has(part.color))
  })
}

// No chamber opens for a player who has left any of its patterns blank.
pub proof fn every_pattern_is_needed(chamber: Chamber, guess: Recipe, color: Color) {
  require chamber.colors.has(color) and guess.pattern(color).is_empty()
  claim not lock.wins(chamber.secret, guess, chamber.colors)
}

// This is the only way to make a chamber. It's none if the puzzle would be unfair.
pub fn seal(take secret: Recipe, take colors: List<Color>) -> Chamber? {
  claim (result is not none)
    == (colors.has(:ice) and uses_only(secret, colors) and every seed_color in colors {
      Pad.bench.allows(secret.pattern(seed_color))
        and every color in colors { shows(finished(secret, test_seed(seed_color)), color) }
    })

  claim if result is some(chamber) { chamber.secret == secret and chamber.colors == colors }

  if not colors.has(:ice) or not uses_only(secret, colors) { return none }
  for seed_color in colors {
    if not Pad.bench.allows(secret.pattern(seed_color)) { return none }
    crystal = finished(secret, test_seed(seed_color))
    if not colors.all(color => shows(crystal, color)) { return none }
  }

  Chamber { colors, secret }
}

// A number always gives the same chamber, so friends can work on one together.
pub fn generate(number: Number) -> Chamber {
  claim result.colors == level(number).style.colors()

  style = level(number).style
  var rng = random.new(level(number).roll)
  loop {
    if seal(proposals.propose(edit rng, style), style.colors()) is some(chamber) { return chamber }
  }
}

pub const levels: List<Level> = [
  Level {
    name: "First Frost",
    clue: "Every line is replaced by one secret pattern, three times over. Can you find it?",
    style: Style { habits: [:fern] },
    roll: 1,
  },
  Level {
    name: "Frozen Coast",
    clue: "One color. Its pattern is a single crooked path.",
    style: Style { habits: [:ridge] },
    roll: 4,
  },
  Level {
    name: "Rose Rime",
    clue: "Two colors, and each has a pattern of its own.",
    style: Style { habits: [:fern, :ridge] },
    roll: 6,
  },
  Level {
    name: "Lacework",
    clue: "Two colors. Each pattern is the same on both sides of its line.",
    style: Style { habits: [:plate, :fern] },
    roll: 2,
  },
  Level {
    name: "Backdraft",
    clue: "One color again, but one arrow points against the flow.",
    style: Style { habits: [:thorn], backward_count: 1 },
    roll: 4,
  },
  Level {
    name: "Briar Ice",
    clue: "Two colors, and at least one pattern is lopsided.",
    style: Style { habits: [:thorn, :feather] },
    roll: 4,
  },
  Level {
    name: "Sun Dog",
    clue: "Three colors. Gold covers rose, and rose covers ice.",
    style: Style { habits: [:fern, :plate, :ridge] },
    roll: 5,
  },
  Level {
    name: "Diamond Dust",
    clue: "Three mirrored patterns, packed tight. Zoom in.",
    style: Style { habits: [:plume, :plate, :fern] },
    roll: 3,
  },
  Level {
    name: "Whiteout",
    clue: "Three colors, and a backward arrow in every pattern.",
    style: Style { habits: [:thorn, :coil, :feather], backward_count: 1 },
    roll: 2,
  },
]

// After the last level, the hardest few come round again with new secrets.
pub fn level(number: Number) -> Level {
  if number <= levels.size { return levels[number - 1] }
  hardest = levels[levels.size - 4..]
  Level { ..hardest[(number - levels.size - 1) % hardest.size], name: "Deep Winter", roll: number }
}

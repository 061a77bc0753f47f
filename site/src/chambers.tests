import ./samples { fern, peak, straight }
import ./strokes { Stroke }

test "a recipe is rejected if its ice grows, but is always covered by rose" {
  // The rose that sticks out at each end of this pattern lands on its neighbors' ice.
  speckled = [Stroke(0, 0, :west, :rose), Stroke(0, 0, :east, :ice)]
    + List.filled_by(3, i => Stroke(i + 1, 0, :east, :rose))
  recipe = Recipe { ice: speckled, rose: speckled }

  expect Pad.bench.allows(speckled)
  expect recipe.grow(test_seed(:ice)).count(line => line.color == :ice) == 25
  expect seal(recipe, [:ice, :rose]) is none
}

test "a recipe that shows both of its colors is accepted" {
  mixed = peak(:ice)[..2] + peak(:rose)[2..]
  expect seal(Recipe { ice: mixed, rose: mixed }, [:ice, :rose]) is not none
}

test "a recipe that can't be drawn on the workbench is rejected" {
  expect seal(Recipe { ice: straight(:ice) + [Stroke(9, 0, :east, :ice)] }, [:ice]) is none
}

test "every number has a chamber, which uses only its own colors" {
  set_time_limit(120s)
  for number in 1..=last_number {
    chamber = generate(number)
    expect chamber.colors.size == level(number).style.habits.size
    for color in chamber.colors {
      expect chamber.secret.pattern(color).all(part => chamber.colors.has(part.color))
    }
  }
}

fn spelled(number: Number, color: Color) -> Text {
  generate(number).secret
    .pattern(color)
    .map(part => "{part.start.q},{part.start.r} {part.direction.name} {part.color.name}")
    .join("; ")
}

// Saved work is filed by number, so a change to the generator would swap a half-solved puzzle.
test "the chambers keep their secrets from one version to the next" {
  expect generate(1).secret == Recipe { ice: fern() }
  expect generate(2).secret == Recipe { ice: peak(:ice) }
  expect spelled(3, :rose) == "0,0 east rose; 1,0 east ice; 2,0 southeast ice; 3,-1 northeast ice"
  expect spelled(9, :ice)
    == "0,0 east ice; 1,0 east gold; 2,0 east ice; 1,1 southeast gold; 1,1 east gold"
  expect spelled(500, :ice).starts_with("0,0 southeast rose; 1,-1 east ice; 2,-1 northeast gold")
}

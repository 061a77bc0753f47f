import ./samples { peak, straight }
import ./strokes { Stroke }

test "a recipe is rejected if its ice grows, but is always covered by rose" {
  // Each pattern runs a whole line past both ends, and so over the middles of its neighbors.
  rose_run = List.filled_by(7, i => Stroke(i - 2, 0, :east, :rose))
  var speckled = copy rose_run
  speckled[3].color = :ice
  recipe = Recipe { ice: speckled, rose: speckled }

  expect Pad.bench.allows(speckled)
  expect recipe.grow(test_seed(:ice)).count(line => line.color == :ice) == 49
  expect seal(recipe, [:ice, :rose]) is none
}

test "a recipe that shows both of its colors is accepted" {
  mixed = peak(:ice)[..2] + peak(:rose)[2..]
  expect seal(Recipe { ice: mixed, rose: mixed }, [:ice, :rose]) is not none
}

test "a recipe that can't be drawn on the workbench is rejected" {
  expect seal(Recipe { ice: straight(:ice) + [Stroke(9, 0, :east, :ice)] }, [:ice]) is none
}

test "every number has a chamber, which uses only its own colors" {
  set_time_limit(120s)
  for number in 1..=last_number {
    chamber = generate(number)
    expect chamber.colors.size == level(number).style.habits.size
    for color in chamber.colors {
      expect chamber.secret.pattern(color).all(part => chamber.colors.has(part.color))
    }
  }
}

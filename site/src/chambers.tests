import codec
import sha256
import ./grid { Point }
import ./samples { fern, peak, straight }
import ./strokes { Stroke }

test "a recipe is rejected if its ice grows, but is always covered by rose" {
  // The rose that sticks out at each end of this pattern lands on its neighbors' ice.
  speckled = [Stroke(0, 0, :west, :rose), Stroke(0, 0, :east, :ice)]
    + List.filled_by(3, i => Stroke(i + 1, 0, :east, :rose))
  recipe = Recipe { ice: speckled, rose: speckled }

  expect Pad.bench.allows(speckled)
  expect recipe.grow(test_seed(:ice)).count(line => line.color == :ice) == 25
  expect seal(recipe, [:ice, :rose]) is none
}

test "a recipe that shows both of its colors is accepted" {
  mixed = peak(:ice)[..2] + peak(:rose)[2..]
  expect seal(Recipe { ice: mixed, rose: mixed }, [:ice, :rose]) is not none
}

test "a recipe that can't be drawn on the workbench is rejected" {
  expect seal(Recipe { ice: straight(:ice) + [Stroke(9, 0, :east, :ice)] }, [:ice]) is none
}

test "a chamber with no colors is rejected, and so is one with no ice for its sample" {
  expect seal(Recipe {}, []) is none
  expect seal(Recipe { rose: peak(:rose) }, [:rose]) is none
}

test "a recipe that needs a pen or a pattern that the player hasn't got is rejected" {
  mixed = peak(:ice)[..2] + peak(:gold)[2..]
  expect seal(Recipe { ice: mixed, gold: mixed }, [:ice]) is none
  expect seal(Recipe { ice: mixed }, [:ice]) is none
  expect seal(Recipe { ice: peak(:ice), gold: peak(:ice) }, [:ice]) is none
}

test "every number has a chamber, which uses only its own colors" {
  set_time_limit(120s)
  for number in 1..=last_number {
    chamber = generate(number)
    expect chamber.colors.size == level(number).style.habits.size
    for color in chamber.colors {
      expect chamber.secret.pattern(color).all(part => chamber.colors.has(part.color))
    }
  }
}

// Whether a pattern is the same on both sides of its line.
fn is_mirrored(pattern: [Stroke]) -> Bool {
  pattern.all(part => pattern.any(image => {
    image.color == part.color
      and image.start == flipped(part.start)
      and image.end() == flipped(part.end())
  }))
}

fn flipped(point: Point) -> Point { Point(point.q + point.r, -point.r) }

test "chamber 90 has a mirrored pattern, so its clue doesn't deny it" {
  chamber = generate(90)
  expect chamber.colors.any(color => is_mirrored(chamber.secret.pattern(color)))
  expect not level(90).clue.contains("no mirror")
}

// How many of a pattern's arrows point back toward the start of its line.
fn backward_count(pattern: [Stroke]) -> Int {
  var reached = Set.of([grid.origin]), count = 0
  for _ in pattern {
    for part in pattern {
      if reached.has(part.start) == reached.has(part.end()) { continue }
      if reached.has(part.end()) { count += 1 }
      for point in [part.start, part.end()] { reached.add(point) }
    }
  }

  count
}

test "every clue is true of its chamber's secret" {
  set_time_limit(120s)
  for number in 1..=last_number {
    (chamber, clue) = (generate(number), level(number).clue.lower_ascii())
    patterns: List<List<Stroke>> = chamber.colors.map(color => chamber.secret.pattern(color).list())
    for (words, is_true) in [
      ("one secret pattern", patterns.size == 1),
      ("one color", patterns.size == 1),
      ("two colors", patterns.size == 2),
      ("three colors", patterns.size == 3),
      ("three mirrored", patterns.size == 3 and patterns.all(it => is_mirrored(it))),
      ("same on both sides", patterns.all(it => is_mirrored(it))),
      ("no mirror", not patterns.any(it => is_mirrored(it))),
      ("lopsided", patterns.any(it => not is_mirrored(it))),
      ("arrow", patterns.all(it => backward_count(it) == 1)),
    ] {
      expect is_true or not clue.contains(words)
    }
  }
}

// A line for each of a chamber's patterns.
fn spelled(number: Number) -> List<Text> {
  chamber = generate(number)
  chamber.colors.map(color => {
    chamber.secret.pattern(color)
      .map(part => "{part.start.q},{part.start.r} {part.direction.name} {part.color.name}")
      .join("; ")
  })
}

// Saved work is filed by number, so a change to the generator would swap a half-solved puzzle.
test "the chambers keep their secrets from one version to the next" {
  expect generate(1).secret == Recipe { ice: fern() }
  expect generate(2).secret == Recipe { ice: peak(:ice) }
  expect spelled(3)[1] == "0,0 east rose; 1,0 east ice; 2,0 southeast ice; 3,-1 northeast ice"
  expect spelled(9)[0]
    == "0,0 east ice; 1,0 east gold; 2,0 east ice; 1,1 southeast gold; 1,1 east gold"
  expect spelled(500)[0].starts_with("0,0 southeast rose; 1,-1 east ice; 2,-1 northeast gold")
}

fn fingerprint(first: Number, last: Number) -> Text {
  var text = ""
  for number in first..=last { text.add("{number}: {spelled(number).join(" | ")}\n") }

  codec.hex(sha256.sha256(text)[..8])
}

// These pin every stroke of all 999 secrets. If one fails, mend the generator and not the row.
test fingerprint {
  1, 1     => "608ad74741608ca9"
  2, 2     => "4a42f91510d79bae"
  3, 3     => "e267c1f8cfe5b6fb"
  4, 4     => "62e2d07db75685b9"
  5, 5     => "9d108c2dc81a9b2c"
  6, 6     => "5b41eca46ff24c60"
  7, 7     => "b5457997377b3824"
  8, 8     => "43aea6b58bacb9ec"
  9, 9     => "ad083a0802fd931d"
  10, 99   => "854f14ce98d3ef51"
  100, 199 => "9ed02eb7fd3aacc1"
  200, 299 => "df235b3bf2154df4"
  300, 399 => "4b4f505cf277a913"
  400, 499 => "18cff01ede4ef8b6"
  500, 599 => "418635ea1f1a7817"
  600, 699 => "3810c0c3961b5c58"
  700, 799 => "d1914a6df7881a87"
  800, 899 => "242959caf12bfa70"
  900, 999 => "70851a0d9cff3345"
}

// Makes up recipes at random. Nothing here is trusted, since chambers.stet checks each one.
import random { Rng }
import ./grid { Direction, Point, origin }
import ./recipes { Recipe, stretch }
import ./strokes { Color, Stroke }

// A pattern is a spine that joins the two ends of its line, with twigs that sprout from it.
pub table Habit | spine_size: Int | twig_count: Int | is_mirrored: Bool {
  ridge         | 4               | 0               | false
  thorn         | 4               | 1               | false
  coil          | 5               | 0               | false
  feather       | 3               | 2               | false
  fern          | 3               | 1               | true
  plate         | 4               | 0               | true
  plume         | 3               | 2               | true
}

// Each color has one habit. In each pattern, `backward_count` arrows point against the flow.
pub data Style { habits: List<Habit>, backward_count: Size = 0 }

pub fn Style.colors(self) -> List<Color> { Color.all[..@habits.size] }

pub fn propose(edit rng: Rng, style: Style) -> Recipe {
  var habits = style.habits, recipe = Recipe {}
  rng.shuffle(edit habits)
  for i, color in style.colors() {
    // A pattern leans toward its own color, so that each color has whole regions to itself.
    palette = style.colors() + [color]
    recipe.set_pattern(color, pattern(edit rng, habits[i], palette, style.backward_count))
  }

  recipe
}

fn pattern(edit rng: Rng, habit: Habit, palette: [Color], backward_count: Size) -> List<Stroke> {
  var lines = pick(edit rng, paths([], habit.spine_size))
  for _ in 0..habit.twig_count { lines.push(pick(edit rng, twigs(lines, habit))) }
  for edit line in lines { line.color = pick(edit rng, palette) }

  for i in rng.sample(List.filled_by(lines.size, index => index), backward_count) {
    lines[i] = lines[i].reversed()
  }

  if habit.is_mirrored { with_mirror_image(lines) } else { lines }
}

// Every way to carry `path` on to the end of the line, so that it has `size` strokes in all.
fn paths(path: [Stroke], size: Int) -> List<List<Stroke>> {
  tip = path.last()?.end() else origin
  if path.size == size {
    return if tip == recipes.pattern_end { [path] } else { [] }
  }

  sprouts(path, tip).flat_map(next => paths(path + [next], size))
}

// A pattern that will be mirrored has twigs on just one side until then.
fn twigs(lines: [Stroke], habit: Habit) -> List<Stroke> {
  lines
    .filter(line => line.end() != recipes.pattern_end)
    .flat_map(line => sprouts(lines, line.end()))
    .filter(twig => not habit.is_mirrored or twig.end().r > 0)
}

// The strokes from `start` to a point that is alongside the line and hasn't been reached yet.
fn sprouts(lines: [Stroke], start: Point) -> List<Stroke> {
  Direction.all.map(direction => Stroke { start, direction, color: :ice }).filter(sprout => {
    end = sprout.end()
    is_alongside = 0 < 2 * end.q + end.r <= 2 * stretch
    is_alongside and not lines.any(line => line.end() == end)
  })
}

fn with_mirror_image(lines: [Stroke]) -> List<Stroke> {
  images = lines.map(line => Stroke {
    ..line,
    start: Point(line.start.q + line.start.r, -line.start.r),
    direction: Direction.all[(6 - Int(line.direction)) % 6],
  })

  lines + images.filter(image => not lines.any(line => line.edge() == image.edge()))
}

fn pick<T: Copy>(edit rng: Rng, choices: [T]) -> T { choices[rng.below(choices.size)] }

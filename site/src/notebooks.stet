// All that a player has done in one chamber.
import json { Json }
import ./chambers { Chamber, Number }
import ./lock
import ./pads { Pad, is_same_sketch }
import ./recipes { Recipe }
import ./shapes
import ./strokes { Color, Stroke }

pub type Notebook {
  // Every seed that has been tried, whether or not it's still on the shelf.
  pub readonly seeds: List<List<Stroke>> = [],
  // Those that are still on the shelf, in its order. Until one is taken off, this is none and they
  // all are.
  shelved: List<List<Stroke>>? = none,
  // The seed that was left on the pad, whether or not it has been grown.
  pub readonly seed_sketch: List<Stroke> = [],
  pub readonly draft: Recipe = Recipe {},
  pub readonly try_count: Size = 0,
  pub readonly hint_count: Size = 0,
  pub readonly is_open: Bool = false,
}
  claim every seed in @seeds { not seed.is_empty() and Pad.seed.allows(seed) }
  claim if @shelved is some(shelved) {
    every seed in shelved { Pad.seed.allows(seed) and has_sketch(@seeds, seed) }
  }

  claim @seed_sketch.is_empty() or Pad.seed.allows(@seed_sketch)
  claim every color in Color.all {
    @draft.pattern(color).is_empty() or Pad.bench.allows(@draft.pattern(color))
  }

// This is the name that saved work has for the field.
pub Notebook is Json { shelved as "tidied" }

pub fn Notebook.new() -> Notebook {
  claim not result.is_open and result.seeds.is_empty() and result.draft == (Recipe {})
  claim result.seed_sketch.is_empty() and result.try_count == 0 and result.hint_count == 0
  claim result.shelf() == [shapes.sample]

  Notebook {}
}

pub fn Notebook.sketch_seed(edit self, seed: [Stroke]) {
  require Pad.seed.allows(seed)
  claim @seed_sketch == seed
  claim identical(self, Notebook { ..old self, seed_sketch: @seed_sketch })

  @seed_sketch = seed
}

// This is for a seed that has just been grown, and for one that is put back.
pub fn Notebook.shelve(edit self, seed: [Stroke]) {
  require not seed.is_empty() and Pad.seed.allows(seed)

  // The blizzard needs every seed, so none is ever dropped to make room.
  claim any kept in @seeds { is_same_sketch(kept, seed) }
  claim (old @seeds).is_prefix_of(@seeds)

  // Only this seed is added, and only if it's new. The rest of the notebook is left alone.
  spec is_new = every kept in old @seeds { not is_same_sketch(kept, seed) }
  claim @seeds.size == (old @seeds).size + if is_new { 1 } else { 0 }
  claim if is_new { @seeds.last() == seed }
  claim identical(self, Notebook { ..old self, seeds: @seeds, shelved: @shelved })

  // A seed that's on the shelf stays where it is. One that's new or was taken off goes at the end.
  claim if old @is_on_shelf(seed) { @shelf() == old @shelf() }
  claim if not old @is_on_shelf(seed) { @shelf() == old @shelf() + [seed] }
  claim if has_none_twice(old @shelf()) { has_none_twice(@shelf()) }

  if not has_sketch(@seeds, seed) { @seeds.push(seed) }
  if edit @shelved is some(shelved) and not has_sketch(shelved, seed) { shelved.push(seed) }
}

pub fn Notebook.take_off(edit self, seed: [Stroke]) {
  // The sample stays, and the others close up in their order.
  claim @shelf()[1..] == (old @shelf())[1..].filter(kept => not is_same_sketch(kept, seed))
  claim @is_on_shelf(seed) == is_same_sketch(shapes.sample, seed)

  // No other crystal is lost, and nor is anything else that the player has done.
  claim every other in old @shelf() { is_same_sketch(other, seed) or @shelf().has(other) }
  claim identical(self, Notebook { ..old self, shelved: @shelved })
  claim @blizzard_seeds() == old @blizzard_seeds()
  claim if has_none_twice(old @shelf()) { has_none_twice(@shelf()) }

  others = @shelf()[1..].filter(kept => not is_same_sketch(kept, seed))
  proof filter_all(others, kept => not is_same_sketch(shapes.sample, kept))
  @shelved = others
}

pub fn Notebook.shelf(self) -> List<List<Stroke>> {
  claim result.first() == shapes.sample
  claim every kept in result[1..] {
    has_sketch(@seeds, kept) and not is_same_sketch(shapes.sample, kept)
  }

  claim if @shelved is none { result == @blizzard_seeds() }

  led_by_sample(@shelved else @seeds)
}

pub fn Notebook.is_on_shelf(self, seed: [Stroke]) -> Bool {
  claim result == any kept in @shelf() { is_same_sketch(kept, seed) }

  has_sketch(@shelf(), seed)
}

// The chamber's sample, and then every other seed that has been tried.
pub fn Notebook.blizzard_seeds(self) -> List<List<Stroke>> {
  claim result.first() == shapes.sample
  claim every seed in @seeds {
    any kept in result { is_same_sketch(kept, seed) }
  }

  // Nothing is there that wasn't tried, and the sample is there only once.
  claim every kept in result[1..] { @seeds.has(kept) and not is_same_sketch(shapes.sample, kept) }
  claim result.size == 1 + @seeds.count(seed => not is_same_sketch(shapes.sample, seed))

  led_by_sample(@seeds)
}

fn led_by_sample(seeds: [List<Stroke>]) -> List<List<Stroke>> {
  [shapes.sample] + seeds.filter(seed => not is_same_sketch(shapes.sample, seed))
}

fn has_sketch(seeds: [List<Stroke>], seed: [Stroke]) -> Bool {
  seeds.any(kept => is_same_sketch(kept, seed))
}

spec fn has_none_twice(seeds: [List<Stroke>]) -> Bool {
  every later in 0..seeds.size {
    every earlier in 0..later { not is_same_sketch(seeds[earlier], seeds[later]) }
  }
}

pub fn Notebook.sketch(edit self, color: Color, pattern: [Stroke]) {
  require Pad.bench.allows(pattern)
  claim @draft.pattern(color) == pattern
  claim every other: Color {
    other == color or @draft.pattern(other) == (old @draft).pattern(other)
  }

  claim identical(self, Notebook { ..old self, draft: @draft })

  @draft.set_pattern(color, pattern)
}

pub fn Notebook.count_hint(edit self) {
  claim @hint_count == old @hint_count + if @is_open { 0 } else { 1 }
  claim identical(self, Notebook { ..old self, hint_count: @hint_count })

  if not @is_open { @hint_count += 1 }
}

pub fn Notebook.try_lock(edit self, chamber: Chamber) {
  // Only a winning recipe opens a chamber, and it then stays open.
  claim @is_open == (old @is_open or lock.wins(chamber.secret, @draft, chamber.colors))
  claim @try_count == old @try_count + if old @is_open { 0 } else { 1 }
  claim identical(self, Notebook { ..old self, try_count: @try_count, is_open: @is_open })

  if @is_open { return }
  @try_count += 1
  @is_open = lock.wins(chamber.secret, @draft, chamber.colors)
}

pub fn read_saved(text: Str) -> Map<Number, Notebook>? { read_in_full(text) else salvaged(text) }

// This is none if any part of the text would be lost, even just a field that isn't known.
pub fn read_in_full(text: Str) -> Map<Number, Notebook>? {
  json.decode_saved<Map<Number, Notebook>>(text) catch _ { return none }
}

// This reads each notebook by itself, so that damage to one doesn't cost the player the others.
fn salvaged(text: Str) -> Map<Number, Notebook>? {
  entries = try json.try_decode<List<json.RawJson>>(text)
  Map.of(entries.filter_map(entry => json.try_decode<(Number, Notebook)>(entry.text())), it => it)
}

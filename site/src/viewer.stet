// What the player is looking at through the chamber's window.
import ./bench
import ./crystals
import ./game
import ./grid { Point }
import ./layers { Layer }
import ./lenses { Lens }
import ./pads
import ./recipes { Generation, generations }
import ./rulers { Ruler }
import ./seed_pad
import ./shapes
import ./strokes { Stroke }

pub var seed: List<Stroke> = shapes.sample
pub live crystal = crystals.finished(game.chamber.secret, @seed)

// What the player's recipe grows from the same seed.
pub live own_crystal = crystals.finished(game.notebook.draft, @seed)

pub live is_sample = pads.is_same_sketch(@seed, shapes.sample)
pub live is_on_shelf = game.notebook.is_on_shelf(@seed)

pub var lens = Lens.crystal

// The generation that the Yours lens shows.
pub var generation: Generation = generations

pub live sight = match @lens {
  :crystal => lenses.plain(@crystal, @seed)
  :motifs => lenses.motifs(@crystal, bench.color, bench.pattern)
  :compare => lenses.comparison(@crystal, @own_crystal)
  :yours => lenses.yours(@crystal, game.notebook.draft, @seed, @generation)
}

pub var ruler = Ruler.away

pub live tracing: List<Layer> = if @ruler is :laid(span) {
  span.tracing(layers.crystal_layers(@crystal))
} else {
  []
}

// This goes up each time that a crystal is put in the window, which plays its entrance again.
pub var showing_count = 0

// This goes up each time that this tab shelves a crystal, which scrolls the shelf to its tile.
pub var shelving_count = 0

pub fn reset() {
  show(shapes.sample)
  @lens = :crystal
  @generation = generations
}

pub fn grow(strokes: [Stroke]) {
  shelve(strokes)
  show(strokes)

  // On a phone, the window may be off the screen.
  Window.scroll_into_view("window")
}

fn shelve(strokes: [Stroke]) {
  game.shelve(strokes)
  @shelving_count += 1
}

pub fn show(strokes: [Stroke]) {
  @seed = strokes
  @ruler = :away
  @showing_count += 1
}

// These leave the window as it is.
pub fn take_off() { game.take_off(@seed) }
pub fn put_back() { shelve(@seed) }

pub fn edit_seed() {
  seed_pad.draw(@seed)
  Window.scroll_into_view("seed")
}

pub fn look_through(chosen: Lens) { @lens = chosen }
pub fn choose_generation(chosen: Generation) { @generation = chosen }
pub fn pin_ruler(point: Point) { @ruler = @ruler.with_pin(point) }
pub fn put_ruler_away() { @ruler = :away }

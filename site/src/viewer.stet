// What the player is looking at through the chamber's window.
import ./crystals
import ./game
import ./grid { Point }
import ./layers { Layer }
import ./rulers { Ruler }
import ./shapes
import ./strokes { Stroke }

pub var seed: List<Stroke> = shapes.sample
pub live crystal = crystals.finished(game.chamber.secret, @seed)

pub var ruler = Ruler.away

pub live tracing: List<Layer> = if @ruler is :laid(span) {
  span.tracing(layers.crystal_layers(@crystal))
} else {
  []
}

// This goes up each time that a crystal is put in the window, which plays its entrance again.
pub var showing_count = 0

pub fn grow(strokes: [Stroke]) {
  game.record_seed(strokes)
  show(strokes)
}

pub fn show(strokes: [Stroke]) {
  @seed = strokes
  @ruler = :away
  @showing_count += 1
}

pub fn pin_ruler(point: Point) { @ruler = @ruler.with_pin(point) }
pub fn put_ruler_away() { @ruler = :away }

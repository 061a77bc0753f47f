// What the player is looking at through the chamber's window.
import ./crystals
import ./game
import ./shapes
import ./strokes { Stroke }

pub var seed: List<Stroke> = shapes.sample
pub live crystal = crystals.finished(game.chamber.secret, @seed)

// This goes up each time that a crystal is put in the window, which plays its entrance again.
pub var showing_count = 0

pub fn grow(strokes: [Stroke]) {
  game.record_seed(strokes)
  show(strokes)
}

pub fn show(strokes: [Stroke]) {
  @seed = strokes
  @showing_count += 1
}

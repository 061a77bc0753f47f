// The state of the seed pad.
import extra/undo { History }
import ./game
import ./pads
import ./strokes { Stroke }

// The pad starts as it was left, and then doesn't follow other tabs.
pub var seed: List<Stroke> = game.notebook.seed_sketch
pub var history = History<List<Stroke>>.new(max_steps: Size.largest())

pub fn reset() {
  @seed = game.notebook.seed_sketch
  @history.clear()
}

pub fn draw(strokes: [Stroke]) {
  if pads.is_same_sketch(strokes, @seed) { return }
  @history.record(@seed)
  put(strokes)
}

pub fn go_back() {
  var strokes = copy @seed
  if @history.undo(edit strokes) { put(strokes) }
}

pub fn go_forward() {
  var strokes = copy @seed
  if @history.redo(edit strokes) { put(strokes) }
}

fn put(strokes: [Stroke]) {
  @seed = strokes
  game.sketch_seed(strokes)
}

// The state of the workbench. The draft itself is in the notebook.
import extra/undo { History }
import ./game
import ./hints
import ./lock
import ./recipes { Recipe }
import ./strokes { Color, Stroke }

// The color whose pattern is on the pad.
pub var color = Color.ice
pub live pattern: List<Stroke> = game.notebook.draft.pattern(@color)
pub var history = History<Recipe>.new()

// The draft that the history leads up to. The notebook has another only if another tab drew it.
var own_draft = Recipe {}

var last_tried: Recipe? = none

// The colors that the lock objected to. Its verdict is withdrawn once the draft has changed.
pub live mismatches: List<Color>? = if @last_tried == game.notebook.draft {
  lock.mismatches(game.chamber.secret, game.notebook.draft, game.chamber.colors)
} else {
  none
}

// Otherwise Undo would erase what was drawn in the other tab.
task forget_after_outside_change {
  restart on game.notebook.draft, @own_draft

  if game.notebook.draft != @own_draft { @history.clear() }
}

pub fn reset() {
  @color = :ice
  @history.clear()
  @last_tried = none
}

pub fn choose(chosen: Color) { @color = chosen }

pub fn draw(strokes: [Stroke]) {
  @history.record(game.notebook.draft)
  @own_draft = game.notebook.draft
  @own_draft.set_pattern(@color, strokes)
  game.sketch(@color, strokes)
}

pub fn go_back() {
  var draft = copy game.notebook.draft
  if @history.undo(edit draft) { restore(draft) }
}

pub fn go_forward() {
  var draft = copy game.notebook.draft
  if @history.redo(edit draft) { restore(draft) }
}

// This turns to the pattern that changes, so that nothing is undone out of sight.
fn restore(draft: Recipe) {
  @own_draft = draft
  for changed in Color.all {
    if draft.pattern(changed) == game.notebook.draft.pattern(changed) { continue }
    game.sketch(changed, draft.pattern(changed))
    @color = changed
  }
}

// Puts one stroke right, in the pattern that's showing if it can. Returns false if none needs it.
pub fn take_hint() -> Bool {
  (chamber, draft) = (game.chamber, game.notebook.draft)
  if lock.wins(chamber.secret, draft, chamber.colors) { return false }
  for candidate in [@color] + chamber.colors {
    better =
      hints.improved(draft.pattern(candidate), chamber.secret.pattern(candidate)) else continue
    @color = candidate
    draw(better)
    game.count_hint()
    return true
  }

  false
}

pub fn try_lock() {
  game.try_lock()
  @last_tried = game.notebook.draft
}

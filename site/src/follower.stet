// The state of following a line back to the seed. None of it is saved.
import ./ancestries { PatternStroke }
import ./bench
import ./game
import ./picks { Pick }
import ./plane { Vector }
import ./recipes { generations }
import ./strokes { Stroke }
import ./studies
import ./viewer

// What a click, a tap or Enter does in the window.
pub table Mode | label: Str {
  measure      | "Measure"
  follow       | "Follow"
}

pub var mode = Mode.measure
pub fn can_follow() -> Bool { viewer.lens is :compare | :yours }
pub fn is_following() -> Bool { can_follow() and @mode == :follow }

pub var pick: Pick? = none

pub live chosen_stroke: PatternStroke? = if @pick is some(pick) {
  pick.chosen_stroke()
} else {
  none
}

// The lines that the chosen stroke leads to.
pub live lit_lines: List<Stroke> = match (@pick, @chosen_stroke) {
  (some(pick), some(stroke)) => {
    ancestries.descendants(
      ancestries.all(game.notebook.draft, viewer.seed, pick.generation),
      stroke,
    )
  }
  else => []
}

pub live wrong_count: Int? = if @chosen_stroke is not none and viewer.lens == :compare {
  studies.count_wrong(@lit_lines, viewer.crystal, viewer.own_crystal)
} else {
  none
}

task drop_stale_pick {
  restart on game.notebook.draft, viewer.showing_count, viewer.lens, viewer.generation

  drop_pick()
}

pub fn reset() { @mode = :measure }
pub fn switch_to(chosen: Mode) { @mode = chosen }
pub fn drop_pick() { @pick = none }

pub fn pick_near(place: Vector, reach: F64) {
  (draft, seed) = (game.notebook.draft, viewer.seed)
  @pick = if viewer.lens == :compare {
    picks.pick_near(place, reach, draft, seed, generations, viewer.crystal.keys())
  } else {
    picks.pick_near(place, reach, draft, seed, viewer.generation, [])
  }
}

pub fn choose(step: Size) {
  if edit @pick is some(pick) { pick.choose(step) }
  if @chosen_stroke is some(stroke) { bench.choose(stroke.pattern) }
}

pub fn next() {
  if edit @pick is some(pick) { pick.next() }
}

// The ancestry of the line that has been picked, and what the window says about it.
import ./ancestries { PatternStroke }
import ./canvas { Canvas }
import ./follower
import ./game
import ./grid { origin }
import ./layers
import ./pad_pictures
import ./pick_pictures
import ./picks { Pick }
import ./plane { Camera, Frame }
import ./recipes { pattern_end }

pub view Trail() {
  <div id="trail">
    if follower.pick is some(pick) { <AncestryButtons pick={pick}/> }
    <p id="finding" role="status"><Finding/></p>
    if follower.pick is some(pick) and pick.lines.size > 1 {
      <div class="turns">
        <span id="turn" role="status">"{pick.turn + 1} of {pick.lines.size}"</span>
        <button class="small" on.click={follower.next()}>"Next"</button>
      </div>
    }
  </div>
}

view AncestryButtons(pick: Pick) {
  ancestry = pick.ancestry() else return

  <div id="ancestry" role="group" aria-label="Ancestry">
    for i, step in ancestry.steps key i {
      <button
        class="plain"
        aria-label="Generation {i + 1}: {description(step.stroke())}"
        aria-pressed={pick.chosen == i}
        on.click={follower.choose(i)}
      >
        <StrokePicture stroke={step.stroke()}/>
      </button>
    }
  </div>
}

// The pattern lies on its faint arrow, as it does on the workbench.
view StrokePicture(stroke: PatternStroke) {
  var size = canvas.unmeasured
  live pattern = game.notebook.draft.pattern(stroke.pattern).list()
  live ends = @pattern.flat_map(part => [part.start, part.end()]) + [origin, pattern_end]
  live picture = [pad_pictures.parent_line(stroke.pattern), pick_pictures.mark(stroke.part)]
    + layers.sketch_layers(@pattern)

  <Canvas
    aria-hidden="true"
    layers={@picture}
    camera={Camera.fitting(Frame.around(@ends, 0.3), @size)}
    size={edit @size}
  />
}

fn description(stroke: PatternStroke) -> Text {
  (from, to) = (stroke.part.start, stroke.part.end())
  "the {stroke.pattern.name} pattern’s stroke from ({from.q}, {from.r}) to ({to.q}, {to.r})"
}

view Finding() {
  match follower.pick {
    none => if follower.is_following() { "Click a line to see which strokes grew it." }
    some(pick) if pick.chosen is not none => {
      "This stroke leads to {follower.lit_lines.size.with_noun("line", "lines")}."
      match follower.wrong_count {
        some(1) => " 1 of them is on an edge marked wrong."
        some(count) => " {count.with_commas()} of them are on edges marked wrong."
        none => ""
      }
    }
    some(pick) => if pick.ancestry() is some(ancestry) {
      "These strokes grew this {ancestry.line.color.name} line. Choose one."
    } else {
      "Your recipe grew no line here."
    }
  }
}

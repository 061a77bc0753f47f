// The buttons that come with some of the window's lenses.
import ./follower { Mode }
import ./recipes { generations }
import ./viewer

pub view LensControls() {
  if viewer.lens == :yours { <div class="generations"><GenerationButtons/></div> }
  if follower.can_follow() { <ModeButtons/> }
}

view ModeButtons() {
  <div class="segmented" role="group" aria-label="What a click does">
    for mode in Mode.all {
      <button
        class="small"
        aria-pressed={follower.mode == mode}
        on.click={follower.switch_to(mode)}
      >
        {mode.label}
      </button>
    }
  </div>
}

view GenerationButtons() {
  <div class="segmented" role="group" aria-label="Generation">
    <small aria-hidden="true">"Generation"</small>
    for generation in 1..=generations {
      <button
        class="small"
        aria-label="Generation {generation}"
        aria-pressed={viewer.generation == generation}
        on.click={viewer.choose_generation(generation)}
      >
        "{generation}"
      </button>
    }
  </div>
}

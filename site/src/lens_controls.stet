// The buttons that come with some of the window's lenses.
import ./recipes { generations }
import ./viewer

pub view LensControls() {
  if viewer.lens == :yours { <GenerationButtons/> }
}

view GenerationButtons() {
  <div class="segmented" role="group" aria-label="Generation">
    <small aria-hidden="true">"Generation"</small>
    for generation in 1..=generations {
      <button
        class="small"
        aria-label="Generation {generation}"
        aria-pressed={viewer.generation == generation}
        on.click={viewer.choose_generation(generation)}
      >
        "{generation}"
      </button>
    }
  </div>
}

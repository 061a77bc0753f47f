// The crystals that have come out of this chamber, apart from those that were taken off.
import ./game
import ./pads
import ./thumbnail { SketchThumbnail, Thumbnail }
import ./viewer

pub view Shelf() {
  <div class="shelf" role="group" aria-label="Crystals so far">
    for i, seed in game.notebook.shelf() key seed {
      <button
        class="plain"
        aria-label={if i == 0 { "Sample crystal" } else { "Crystal {i}" }}
        aria-pressed={pads.is_same_sketch(seed, viewer.seed)}
        on.click={viewer.show(seed)}
      >
        <Thumbnail recipe={game.chamber.secret} seed={seed}/>
        <span class="inset"><SketchThumbnail sketch={seed}/></span>
      </button>
    }
  </div>
}

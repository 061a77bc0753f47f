// The middle of the page, which has the chamber's window and the shelf of crystals below it.
import ./chamber_window { ChamberWindow }
import ./game
import ./notebooks
import ./thumbnail { Thumbnail }
import ./viewer

pub view ChamberPanel() {
  <section class="chamber" aria-label="Chamber">
    <ChamberWindow key={viewer.showing_count}/>
    <Shelf/>
  </section>
}

view Shelf() {
  <div class="shelf" role="group" aria-label="Crystals so far">
    for i, seed in game.notebook.shelf() key i {
      <button
        class="plain"
        aria-label={if i == 0 { "Sample crystal" } else { "Crystal {i}" }}
        aria-pressed={notebooks.is_same_seed(seed, viewer.seed)}
        on.click={viewer.show(seed)}
      >
        <Thumbnail recipe={game.chamber.secret} seed={seed}/>
      </button>
    }
  </div>
}

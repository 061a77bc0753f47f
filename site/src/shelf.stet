// The crystals that have come out of this chamber, apart from those that were taken off.
import browser
import ./game
import ./pads
import ./thumbnail { SketchThumbnail, Thumbnail }
import ./viewer

pub view Shelf() {
  task show_shelved_tile {
    restart on viewer.shelving_count

    await next_draw()
    scroll_to_marked_tile()
  }

  <div class="shelf" role="group" aria-label="Crystals so far">
    for i, seed in game.notebook.shelf() key seed {
      <button
        class="plain"
        aria-label={if i == 0 { "Sample crystal" } else { "Crystal {i}" }}
        aria-pressed={pads.is_same_sketch(seed, viewer.seed)}
        on.click={viewer.show(seed)}
      >
        <Thumbnail recipe={game.chamber.secret} seed={seed}/>
        <span class="inset"><SketchThumbnail sketch={seed}/></span>
      </button>
    }
  </div>
}

// This is the shelf's padding, in pixels.
const tile_margin = 3.0

// The browser's scroll_into_view would scroll the page as well.
fn scroll_to_marked_tile() {
  shelf = document.query_selector(".shelf") else return
  tile = (shelf.query_selector("[aria-pressed=true]") else return).get_bounding_client_rect()
  box = shelf.get_bounding_client_rect()
  shelf.scroll_by(
    overhang(tile.left - box.left, tile.width, F64(shelf.client_width)),
    overhang(tile.top - box.top, tile.height, F64(shelf.client_height)),
  )
}

// How far a tile sticks out past the end of the shelf's room, or if negative, before its start.
fn overhang(start: F64, length: F64, room: F64) -> F64 {
  min(start - tile_margin, max(0.0, start + length + tile_margin - room))
}

// The window in which a finished crystal is studied.
import icons { Icon }
import ./follower
import ./glass { Glass }
import ./lenses { Lens }
import ./thumbnail { SketchThumbnail }
import ./trail { Trail }
import ./viewer

pub view ChamberWindow() {
  <figure id="window">
    <header>
      <div class="seed">
        <div id="source"><SketchThumbnail sketch={viewer.seed}/></div>
        <small>"Its seed"</small>
      </div>
      <button class="small" on.click={viewer.edit_seed()}>
        <Icon name={icons.pencil}/>"Edit this seed"
      </button>
      <ShelfButton/>
      <LensButtons/>
    </header>
    <Glass key={viewer.showing_count}/>
    <figcaption class.roomy={follower.can_follow()}>
      <p id="caption" role="status">{viewer.sight.caption}</p>
      if viewer.ruler is not :away or not follower.is_following() { <RulerReading/> }
      <Trail/>
    </figcaption>
  </figure>
}

// One button does both jobs, so that it keeps the focus.
view ShelfButton() {
  <button
    id="shelf-button"
    class="small"
    disabled={viewer.is_sample}
    on.click={if viewer.is_on_shelf { viewer.take_off() } else { viewer.put_back() }}
  >
    if viewer.is_on_shelf { "Take off the shelf" } else { "Put back" }
  </button>
}

view LensButtons() {
  <div class="lenses segmented" role="group" aria-label="Lens">
    for lens in Lens.all {
      <button
        data-tip={lens.tip}
        aria-pressed={viewer.lens == lens}
        on.click={viewer.look_through(lens)}
      >
        {lens.label}
      </button>
    }
  </div>
}

view RulerReading() {
  <p class="ruler" class.laid={viewer.ruler is not :away}>
    <Icon name={icons.ruler}/>
    <span id="reading" role="status">
      match viewer.ruler {
        :away => "Click two points to measure and trace a motif."
        :pinned(_) => "Now click its other end."
        :laid(span) => "{span.reading()}"
      }
    </span>
    if viewer.ruler is not :away {
      <button class="link" on.click={viewer.put_ruler_away()}>"Put away"</button>
    }
  </p>
}

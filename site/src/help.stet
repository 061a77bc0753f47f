// How to play.
import icons
import ./modal { Modal }
import ./recipes { Recipe }
import ./shapes { Shape }
import ./controls { IconButton }
import ./strokes { Stroke }
import ./thumbnail { SketchThumbnail, Thumbnail }

// This isn't the secret of any chamber.
const example = Recipe {
  ice: [
    Stroke(0, 0, :northeast, :ice),
    Stroke(0, 1, :east, :ice),
    Stroke(1, 1, :southeast, :ice),
    Stroke(2, 0, :east, :ice),
  ],
}

pub view Help(on.close) {
  <Modal class="help" aria-label="How to play" on.close={on.close()}>
    <header>
      <h2>"How to play"</h2>
      <IconButton label="Close" icon={icons.x} on.click={on.close()}/>
    </header>
    <p>
      "Inside the chamber, every line is replaced by the secret pattern for its color, three times "
      "over. The pattern turns to follow the line’s arrow. You see only what comes out."
    </p>
    <Example/>
    <ol>
      <li>
        <b>"Grow a seed. "</b>
        "A single stroke tells you most. Its crystal’s overall shape is that color’s pattern."
      </li>
      <li>
        <b>"Measure a motif. "</b>
        "Click its two ends, and it appears on the workbench for you to trace. The smallest motifs "
        "are 3 steps long, and show a pattern in its true colors."
      </li>
      <li>
        <b>"Sketch each pattern. "</b>
        "Drag from dot to dot. Click a stroke with its own color to turn its arrow around."
      </li>
      <li>
        <b>"Watch your recipe grow. "</b>
        "The Yours lens shows generation 1, 2 or 3 of your recipe over the faint crystal."
      </li>
      <li>
        <b>"Follow a line. "</b>
        "In Yours or Compare, switch from Measure to Follow and click a line. The small pictures "
        "are the strokes that grew it, oldest first. Choose one to mark it on the workbench and "
        "light every line that it leads to. Next goes round the lines that share an edge."
      </li>
      <li>
        <b>"Try the lock. "</b>
        "It opens if your recipe grows the same crystal as the chamber from a stroke of each color."
      </li>
    </ol>
    <p>
      "“Take off the shelf” clears away the tile of the crystal in the window. “Put back” returns "
      "it, and so does growing its seed again. It falls in the blizzard either way."
    </p>
    <p>"Where lines overlap, gold covers rose, and both cover ice. A covered line still grows."</p>
    <p class="keys">
      "With a keyboard, ← and → turn the cursor on a pad, ↑ and ↓ move it, and Enter draws. In the "
      "window, + and − zoom, the arrows pan, and Enter pins the ruler or follows a line. Escape "
      "lets the line go."
    </p>
    <p class="keys">
      "Ctrl+Z undoes and Ctrl+Shift+Z redoes, with ⌘ for Ctrl on a Mac. They act on the seed or the "
      "workbench if you’re in its panel, and elsewhere on the one that you changed last."
    </p>
  </Modal>
}

view Example() {
  live seed = Shape.line.seed(:ice)

  <div class="example">
    <Plate caption="A seed"><SketchThumbnail sketch={@seed}/></Plate>
    <Plate caption="Once: the pattern"><SketchThumbnail sketch={example.ice}/></Plate>
    <Plate caption="Twice"><SketchThumbnail sketch={example.next_generation(example.ice)}/></Plate>
    <Plate caption="The crystal"><Thumbnail recipe={example} seed={@seed}/></Plate>
  </div>
}

view Plate(caption: Str, children: view()) {
  <figure><div>children()</div><figcaption>{caption}</figcaption></figure>
}

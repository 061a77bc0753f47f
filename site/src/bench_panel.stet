// The workbench, where the player sketches a pattern for each color and tries the lock.
import icons { Icon }
import widgets/tabs
import widgets/toasts
import ./bench
import ./blizzard
import ./controls { IconButton, Swatch, Toolbar }
import ./follower
import ./game
import ./layers { Layer }
import ./lock
import ./pad_pictures
import ./pick_pictures
import ./recipes { Recipe }
import ./sketch_pad { SketchPad }
import ./strokes { Color }
import ./thumbnail { Thumbnail }
import ./tools { Tool }
import ./undo_keys
import ./viewer

pub view BenchPanel() {
  <section
    id="bench"
    class="panel"
    aria-label="Workbench"
    tabindex="-1"
    on.keydown={undo_keys.press(event, :bench)}
  >
    <header>
      <h2>"Workbench"</h2>
      <small>"Every {bench.color.name} line becomes…"</small>
    </header>
    <tabs.Tabs
      id="patterns"
      aria-label="Patterns"
      items={game.chamber.colors}
      selected={bench.color}
      on.select={bench.choose(value)}
    >
      view label(color) { <Swatch color={color}/>{color.label} }
    </tabs.Tabs>
    <tabs.Panel id="patterns" class="pattern"><PatternEditor/></tabs.Panel>
    <div id="preview">
      <Thumbnail recipe={game.notebook.draft} seed={viewer.seed}/>
      <small>"The same seed, grown by your recipe"</small>
      if game.notebook.draft == (Recipe {}) {
        <p>"Drag from dot to dot to sketch what replaces the faint arrow above."</p>
      }
    </div>
    <div id="verdict" role="status">
      if bench.mismatches is some(mismatches) { <Verdict mismatches={mismatches}/> }
    </div>
    <footer>
      <button data-tip="Puts one stroke right" on.click={ask_for_hint()}>
        <Icon name={icons.lightbulb}/>"Hint"
      </button>
      <button class="primary" on.click={try_lock()}>
        <Icon name={icons.key_round}/>"Try the lock"
      </button>
    </footer>
  </section>
}

view PatternEditor() {
  var tool = Tool.pen(:ice)
  live marks: List<Layer> = match follower.chosen_stroke {
    some(stroke) if stroke.pattern == bench.color => [pick_pictures.mark(stroke.part)]
    else => []
  }

  <SketchPad
    key={bench.color}
    pad={:bench}
    label="The {bench.color.name} pattern"
    sketch={bench.pattern}
    tool={@tool}
    underlay={[pad_pictures.parent_line(bench.color)] + @marks + viewer.tracing}
    on.draw={bench.draw(value)}
  />
  <Toolbar colors={game.chamber.colors} tool={edit @tool}>
    <IconButton
      label="Undo"
      icon={icons.undo_2}
      disabled={not bench.history.can_undo()}
      on.click={bench.go_back()}
    />
    <IconButton
      label="Redo"
      icon={icons.redo_2}
      disabled={not bench.history.can_redo()}
      on.click={bench.go_forward()}
    />
    <IconButton
      label="Clear the pattern"
      icon={icons.trash_2}
      disabled={bench.pattern.is_empty()}
      on.click={bench.draw([])}
    />
  </Toolbar>
}

fn try_lock() {
  bench.try_lock()
  if bench.mismatches is some([]) { blizzard.start() }
}

fn ask_for_hint() {
  if not bench.take_hint() { toasts.show("You don’t need a hint. Try the lock!") }
}

fn show_mismatch(color: Color) {
  viewer.grow(lock.test_seed(color))
  viewer.look_through(:compare)
}

view Verdict(mismatches: [Color]) {
  for color in game.chamber.colors {
    <p>
      <Swatch color={color}/>
      if mismatches.has(color) {
        <span>"The {color.name} seed grows differently."</span>
        <button
          class="link"
          aria-label="Show where the {color.name} seed differs"
          on.click={show_mismatch(color)}
        >
          "Show where"
        </button>
      } else {
        <span class="success">"The {color.name} seed matches."</span>
      }
    </p>
  }
}

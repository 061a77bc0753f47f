// Where the player draws a seed, and sends it into the chamber.
import icons { Icon }
import ./game
import ./pads { Pad }
import ./seed_pad
import ./shapes { Shape }
import ./controls { IconButton, Toolbar }
import ./sketch_pad { SketchPad }
import ./tools { Tool }
import ./undo_keys
import ./viewer

pub view SeedPanel() {
  var tool = Tool.pen(:ice)
  live color = if @tool is :pen(chosen) { chosen } else { :ice }

  <section
    id="seed"
    class="panel"
    aria-label="Seed"
    tabindex="-1"
    on.keydown={undo_keys.press(event, :seed)}
  >
    <header>
      <h2>"Seed"</h2>
      <small>"{seed_pad.seed.size} of {Pad.seed.max_strokes} strokes"</small>
    </header>
    <SketchPad
      pad={:seed}
      label="The seed"
      sketch={seed_pad.seed}
      tool={@tool}
      on.draw={seed_pad.draw(value)}
    />
    <Toolbar colors={game.chamber.colors} tool={edit @tool}>
      <IconButton
        label="Undo the seed"
        icon={icons.undo_2}
        disabled={not seed_pad.history.can_undo()}
        on.click={seed_pad.go_back()}
      />
      <IconButton
        label="Redo the seed"
        icon={icons.redo_2}
        disabled={not seed_pad.history.can_redo()}
        on.click={seed_pad.go_forward()}
      />
      <IconButton
        label="Clear the seed"
        icon={icons.trash_2}
        disabled={seed_pad.seed.is_empty()}
        on.click={seed_pad.draw([])}
      />
    </Toolbar>
    <div class="shapes" role="group" aria-label="Ready-made seeds">
      for shape in Shape.all {
        <button class="small" on.click={seed_pad.draw(shape.seed(@color))}>{shape.label}</button>
      }
    </div>
    <button
      class="primary"
      disabled={seed_pad.seed.is_empty()}
      on.click={viewer.grow(seed_pad.seed)}
    >
      <Icon name={icons.snowflake}/>"Grow"
    </button>
    if game.number == 1 and game.notebook.seeds.is_empty() {
      <p class="nudge">"Start here: draw one stroke, and grow it."</p>
    }
  </section>
}

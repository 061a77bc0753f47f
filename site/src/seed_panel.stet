// Where the player draws a seed, and sends it into the chamber.
import icons { Icon }
import ./game
import ./pads { Pad }
import ./shapes { Shape }
import ./controls { IconButton, Toolbar }
import ./sketch_pad { SketchPad }
import ./strokes { Stroke }
import ./tools { Tool }
import ./viewer

pub view SeedPanel() {
  // The pad starts as it was left, and then doesn't follow other tabs.
  var seed: List<Stroke> = game.notebook.seed_sketch
  var tool = Tool.pen(:ice)
  live color = if @tool is :pen(chosen) { chosen } else { :ice }

  fn draw(strokes: [Stroke]) {
    @seed = strokes
    game.sketch_seed(strokes)
  }

  <section id="seed" class="panel" aria-label="Seed">
    <header>
      <h2>"Seed"</h2>
      <small>"{@seed.size} of {Pad.seed.max_strokes} strokes"</small>
    </header>
    <SketchPad pad={:seed} label="The seed" sketch={@seed} tool={@tool} on.draw={draw(value)}/>
    <Toolbar colors={game.chamber.colors} tool={edit @tool}>
      <IconButton
        label="Clear the seed"
        icon={icons.trash_2}
        disabled={@seed.is_empty()}
        on.click={draw([])}
      />
    </Toolbar>
    <div class="shapes" role="group" aria-label="Ready-made seeds">
      for shape in Shape.all {
        <button class="small" on.click={draw(shape.seed(@color))}>{shape.label}</button>
      }
    </div>
    <button class="primary" disabled={@seed.is_empty()} on.click={viewer.grow(@seed)}>
      <Icon name={icons.snowflake}/>"Grow"
    </button>
    if game.number == 1 and game.notebook.seeds.is_empty() {
      <p class="nudge">"Start here: draw one stroke, and grow it."</p>
    }
  </section>
}

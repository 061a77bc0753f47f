// Where the player draws a seed, and sends it into the chamber.
import icons { Icon }
import ./shapes { Shape }
import ./strokes { Stroke }
import ./viewer

pub view SeedPanel() {
  var seed: List<Stroke> = []

  <section id="seed" class="panel" aria-label="Seed">
    <header><h2>"Seed"</h2></header>
    <div class="shapes" role="group" aria-label="Ready-made seeds">
      for shape in Shape.all {
        <button class="small" on.click={@seed = shape.seed(:ice)}>{shape.label}</button>
      }
    </div>
    <button class="primary" disabled={@seed.is_empty()} on.click={viewer.grow(@seed)}>
      <Icon name={icons.snowflake}/>"Grow"
    </button>
  </section>
}

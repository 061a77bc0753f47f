import ./canvas { Canvas }
import ./crystals
import ./growth
import ./layers
import ./plane { Camera }
import ./recipes { Recipe, generations }
import ./snow
import ./strokes { Stroke }

const generation_seconds = 1.4

// Grows each seed in turn, in the open.
pub view Replay(recipe: Recipe, seeds: [List<Stroke>], ...div) {
  var size = canvas.unmeasured
  var turn = 0
  var age = 0.0

  live seed = seeds[@turn % seeds.size]
  live frame = layers.crystal_frame(crystals.finished(recipe, @seed))

  task play {
    if snow.prefers_stillness() {
      @age = F64(generations)
      return
    }

    loop {
      start = await Window.next_frame()
      while @age < F64(generations) {
        now = await Window.next_frame()
        @age = min((now - start) / 1000.0 / generation_seconds, F64(generations))
      }

      await sleep(3s)
      @age = 0.0
      @turn += 1
    }
  }

  <div role="img" aria-label="Seed {@turn % seeds.size + 1} of {seeds.size}, growing" ...>
    <Canvas
      layers={growth.picture(recipe, @seed, @age)}
      camera={Camera.fitting(@frame, @size)}
      size={edit @size}
    />
  </div>
}

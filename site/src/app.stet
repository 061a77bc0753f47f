import widgets/toasts
import widgets/tooltips
import ./bench_panel { BenchPanel }
import ./chamber_window { ChamberWindow }
import ./game
import ./seed_panel { SeedPanel }
import ./shelf { Shelf }
import ./viewer

view Page() {
  <div class="app dark">
    <header class="masthead">
      <h1>"The Snowflake’s Recipe"</h1>
      <hgroup>
        <h2>"Chamber {game.number} · {game.level.name}"</h2>
        <p>{game.level.clue}</p>
      </hgroup>
    </header>
    <main>
      <SeedPanel/>
      <Shelf/>
      <ChamberWindow/>
      <BenchPanel/>
    </main>
    <toasts.ToastList/>
    <tooltips.Tooltips/>
  </div>
}

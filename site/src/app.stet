import icons { Icon }
import widgets/toasts
import widgets/tooltips
import ./bench_panel { BenchPanel }
import ./blizzard { Blizzard }
import ./chamber_window { ChamberWindow }
import ./corridor { Corridor }
import ./damage_notice { DamageNotice }
import ./double_presses { DoublePressGuard }
import ./follower
import ./game
import ./help { Help }
import ./seed_panel { SeedPanel }
import ./shelf { Shelf }
import ./undo_keys
import ./viewer

view Page() {
  var is_choosing = false
  var shows_help = false

  // This hears no keys while a dialog is open, and the blizzard is one.
  fn press_key(event: KeyEvent) {
    if event.key == "Escape" { follower.drop_pick() }
    undo_keys.press(event, game.last_changed else return)
  }

  <DoublePressGuard class="app dark" on.keydown={press_key(event)}>
    <header class="masthead">
      <h1>"The Snowflake’s Recipe"</h1>
      <hgroup>
        <h2>"Chamber {game.number} · {game.level.name}"</h2>
        <p>{game.level.clue}</p>
      </hgroup>
      <nav>
        if game.notebook.is_open {
          <button on.click={blizzard.start()}><Icon name={icons.lock_open}/>"Blizzard"</button>
        }
        <button on.click={@is_choosing = true}><Icon name={icons.layout_grid}/>"Chambers"</button>
        <button on.click={@shows_help = true}><Icon name={icons.book_open}/>"How to play"</button>
      </nav>
    </header>
    <DamageNotice/>
    <main key={game.number}>
      <SeedPanel/>
      <Shelf/>
      <ChamberWindow/>
      <BenchPanel/>
    </main>
    if @is_choosing { <Corridor on.close={@is_choosing = false}/> }
    if @shows_help { <Help on.close={@shows_help = false}/> }
    if blizzard.is_blowing { <Blizzard/> }
    <toasts.ToastList/>
    <tooltips.Tooltips/>
  </DoublePressGuard>
}

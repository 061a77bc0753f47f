// Choosing a chamber, and going into it.
import icons { Icon }
import ./bench
import ./chambers { Number, last_number }
import ./follower
import ./game
import ./modal { Modal }
import ./seed_pad
import ./shapes
import ./controls { IconButton }
import ./thumbnail { Thumbnail }
import ./viewer

pub fn enter(number: Number) {
  // No saved seed or recipe changes, in this chamber or any other.
  claim game.write never called

  if number == game.number { return }
  game.move_to(number)
  seed_pad.reset()
  bench.reset()
  viewer.reset()
  follower.reset()
}

pub view Corridor(on.close) {
  var typed: Number? = none

  // These are the named chambers, the first deep one, and any others that the player has worked on.
  live numbers = List.filled_by(last_number, i => Number(i + 1)).filter(number => {
    number <= chambers.levels.size + 1 or game.all_notebooks.has(number)
  })

  fn choose(number: Number) {
    enter(number)
    on.close()
  }

  <Modal class="corridor" aria-label="Choose a chamber" on.close={on.close()}>
    <header>
      <h2>"Choose a chamber"</h2>
      <IconButton label="Close" icon={icons.x} on.click={on.close()}/>
    </header>
    <div class="doors">
      for number in @numbers { <Door number={number} on.click={choose(number)}/> }
    </div>
    <form on.submit={choose(@typed else return)}>
      <label for="chamber-number">"Or go to any chamber from 1 to {last_number}"</label>
      <input id="chamber-number" inputmode="numeric" value={edit @typed}/>
      <button disabled={@typed is none}>"Go"</button>
    </form>
  </Modal>
}

view Door(number: Number, ...button) {
  live is_open = game.all_notebooks.get(number)?.is_open else false

  <button
    class="plain door"
    aria-current={number == game.number}
    autofocus={number == game.number}
    ...
  >
    <span class="porthole">
      <Thumbnail recipe={chambers.generate(number).secret} seed={shapes.sample}/>
    </span>
    <span>"{number} · {chambers.level(number).name}"</span>
    if @is_open {
      <small class="success"><Icon name={icons.lock_open}/>" Open"</small>
    } else {
      <small class="muted"><Icon name={icons.lock}/>" Sealed"</small>
    }
  </button>
}

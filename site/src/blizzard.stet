// The scene that plays when a chamber opens.
import icons { Icon }
import ./chambers { Number }
import ./corridor
import ./game
import ./modal { Modal }
import ./replay { Replay }
import ./snow { Snow }

pub var is_blowing = false

pub fn start() { @is_blowing = true }

fn leave_for(number: Number) {
  @is_blowing = false
  corridor.enter(number)
}

pub view Blizzard() {
  <Modal class="blizzard" aria-label="The chamber is open" on.close={@is_blowing = false}>
    <Snow recipe={game.chamber.secret} seeds={game.notebook.blizzard_seeds()}/>
    <Replay class="replay" recipe={game.chamber.secret} seeds={game.notebook.blizzard_seeds()}/>
    <div class="plaque">
      <h2>"Chamber {game.number} is open"</h2>
      <p id="score">
        "{game.notebook.seeds.size.with_noun("seed", "seeds")} grown · "
        "{game.notebook.try_count.with_noun("try", "tries")} at the lock · "
        "{game.notebook.hint_count.with_noun("hint", "hints")}"
      </p>
      <div class="row">
        <button on.click={@is_blowing = false}>"Stay here"</button>
        if Number.of(game.number + 1) is some(next) {
          <button class="primary" autofocus on.click={leave_for(next)}>
            "Next chamber"<Icon name={icons.arrow_right}/>
          </button>
        }
      </div>
    </div>
    <div class="shutter"></div>
    <div class="shutter right"></div>
  </Modal>
}

// Tells the player if the page has opened on a damaged save.
import icons
import ./controls { IconButton }
import ./game

// A toast that stayed would lie over the lock's button on a phone, so this has a row of its own.
pub view DamageNotice() {
  var is_showing = game.is_save_damaged()

  if @is_showing {
    <div id="damage" class="alert warning" role="alert">
      <p>"Some of your saved work couldn't be read, and has started afresh."</p>
      <IconButton label="Dismiss" icon={icons.x} on.click={@is_showing = false}/>
    </div>
  }
}

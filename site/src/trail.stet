// What the window says about the line that has been picked.
import ./follower

pub view Trail() {
  <p id="finding" role="status">
    match follower.pick {
      some(pick) => if pick.ancestry() is some(ancestry) {
        "Your recipe grew this {ancestry.line.color.name} line."
      } else {
        "Your recipe grew no line here."
      }
      none => if follower.is_following { "Click a line to see which strokes grew it." }
    }
  </p>
}

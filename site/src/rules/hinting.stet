// How a hint is given away, a little more at each press.
import ./basket { Basket }
import ./puzzle { Hint }
import ./shove { Shove }

// Each tells what the one before it did, and more.
pub type Clue = pieces | direction | strength

// The latest hint that was taken in a room, with any pinned pieces as they lay then.
pub data Hinted { hint: Hint, presses: Int } where presses >= 1

// Where there's a basket, the first press only lays its pieces.
fn Hinted.clue(self) -> Clue {
  clues = Clue.all.filter(clue => clue != :pieces or @has_pieces())
  clues[min(@presses, clues.size) - 1]
}

fn Hinted.has_pieces(self) -> Bool { not @hint.basket.pieces.is_empty() }

// The player's aim, with as much of the hint's shove as has been given away.
pub fn Hinted.applied_to(self, aim: Shove) -> Shove {
  match @clue() {
    :pieces => aim
    :direction => Shove { ..aim, bearing: @hint.shove.bearing }
    :strength => @hint.shove
  }
}

// The furthest clue that has been given and that the player's pieces and aim still keep to.
pub fn Hinted.followed(self, basket: Basket, aim: Shove) -> Clue? {
  if basket.spots() != @hint.basket.spots() { return none }
  if @clue() == :strength and aim == @hint.shove { return :strength }
  if @clue() != :pieces and aim.bearing == @hint.shove.bearing { return :direction }
  if @has_pieces() { :pieces } else { none }
}

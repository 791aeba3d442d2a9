// Selecting and moving things, by pointer or by key. This is where a move goes to the playroom or
// to the basket. They differ on purpose, in these ways:
//
//                       playroom.stet                       arranging.stet
//   What's selected     anything, even the slipper          only a piece that's out
//   Where it may go     anywhere, but nothing solid on      only to an allowed spot, and
//                       the slipper                         nowhere if it's pinned
//   A refused move      says nothing                        says why
//   Turning             anything but the slipper and bed    only a rug
//   Removing            takes it away for good              puts it back in the basket
//   The last trail      is wiped by a change                stays
//   During a pull       a second finger can drag            a second finger is ignored
import ./arranging
import ./game
import ./hand { Grip, Move, Owner }
import ./playroom
import ./pulling
import ./rules/vector { Vector }

live owner = if game.is_building { Owner.playroom } else { Owner.basket }

pub live selection = match @owner {
  :playroom => playroom.selection
  :basket => arranging.selection
}

pub live tags = match @owner {
  :playroom => playroom.plan.tags()
  :basket => game.basket.tags()
}

pub fn make(move: Move) {
  match @owner {
    :playroom => playroom.make(move)
    :basket => arranging.make(move)
  }
}

// The ring round the mat shows while something that has to stay outside it is being moved.
pub live shows_ring =
  @selection?.minds_ring == true and (not hand.grips.is_empty() or shift.running)

// It counts as being moved until a moment after the last key.
pub action shift(step: Vector) {
  restart if running

  if @selection is some(selected) { make(:move_to(selected.at + step)) }
  await sleep(1500ms)
}

// Returns false if the press is left for aiming.
pub fn grab(pointer: Int, at: Vector) -> Bool {
  if @owner == :basket and pulling.band is not none { return false }
  if hand.grips.get(@owner) is some(grip) and grip.pointer != pointer { return true }
  make(:select_at(at))
  selected = @selection else return false
  hand.hold(@owner, Grip { pointer, offset: selected.at - at })
  true
}

pub fn drag(pointer: Int, to: Vector) {
  grip = hand.grips.get(@owner) else return
  if grip.pointer == pointer { make(:move_to(to + grip.offset)) }
}

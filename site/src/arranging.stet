// Laying out the basket's pieces: taking one out, moving, turning or pinning it, and putting it
// back.
import ./game
import ./pulling
import ./rules/basket { spot_near }
import ./rules/vector { Vector }

// `offset` runs from the pointer to the middle of the piece that it holds.
data Grip { pointer: Int, offset: Vector }

// A position in the basket.
pub var selected: Size? = none
var grip: Grip? = none

// Why the latest change was refused.
pub var refusal: Text? = none

// The selected piece, if it's on the floor.
live piece = if @selected is some(index) { game.basket.pieces.get(index) } else { none }
pub live thing = @piece?.thing()
pub live is_held = @grip is not none
pub live is_pinned = @piece?.is_pinned == true
pub live can_move = @thing is not none and not @is_pinned
pub live can_turn = @can_move and @thing?.is_solid() == false

task let_go {
  restart on game.venue, game.hints_taken

  select(none)
}

// Another tab can change a pin too.
task follow_pins {
  restart on game.basket.pins()

  @refusal = none
  if @is_pinned { @grip = none }
}

fn select(index: Size?) {
  @selected = index
  @grip = none
  @refusal = none
}

// Takes a piece out of the basket, or selects it if it's out already.
pub fn pick(index: Size) {
  select(index)
  if game.basket.pieces[index].spot is not none { return }
  if game.basket.taking_out(index) is some(changed) {
    game.rearrange(changed)
  } else {
    @refusal = "There's no room on the floor for the {game.basket.pieces[index].kind.label}."
  }
}

// Goes on to the next piece that's out, or back to the one before, and round at either end.
pub fn select_next(is_onward: Bool) {
  out = if is_onward { game.basket.positions_out() } else { game.basket.positions_out().reversed() }
  current = out.find_where(index => index == @selected) else -1
  if not out.is_empty() { select(out[(current + 1) % out.size]) }
}

fn move_to(point: Vector, is_turning: Bool = false) {
  (some(index), some(moved)) = (@selected, @piece) else return
  from = moved.spot else return
  to = spot_near(point, moved.kind, from.is_turned != is_turning)
  changed = game.basket.laying(index, to) catch refused {
    @refusal = refused.reason()
    return
  }

  @refusal = none
  game.rearrange(changed)
}

pub fn shift(step: Vector) {
  if @thing is some(thing) { move_to(thing.at + step) }
}

// A pinned piece of any kind is tried, so that its refusal is shown.
pub fn turn() {
  if (@can_turn or @is_pinned) and @thing is some(thing) { move_to(thing.at, is_turning: true) }
}

pub fn toggle_pin() {
  if @selected is some(index) { game.toggle_pin(index) }
}

pub fn put_back() {
  index = @selected else return
  changed = game.basket.putting_back(index) catch refused {
    @refusal = refused.reason()
    return
  }

  select(none)
  game.rearrange(changed)
}

// Returns false if the press is left for aiming.
pub fn grab(pointer: Int, at: Vector) -> Bool {
  if pulling.band is not none { return false }
  if @grip is some(held) and held.pointer != pointer { return true }
  select(game.basket.piece_at(at))
  @grip = @thing.map(thing => Grip { pointer, offset: thing.at - at })
  @grip is not none
}

pub fn drag(pointer: Int, to: Vector) {
  if @grip is some(held) and held.pointer == pointer { move_to(to + held.offset) }
}

pub fn drop(pointer: Int) {
  if @grip?.pointer == pointer { @grip = none }
}

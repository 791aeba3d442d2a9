// Laying out the basket's pieces: taking one out, moving, turning or pinning it, and putting it
// back.
import ./game
import ./hand { Move, Selection, next_among }
import ./rules/basket { spot_near }
import ./rules/vector { Vector }

// A position in the basket.
pub var selected: Size? = none

// Why the latest change was refused.
pub var refusal: Text? = none

// The selected piece, if it's on the floor.
live piece = if @selected is some(index) { game.basket.pieces.get(index) } else { none }
pub live thing = @piece?.thing()
pub live is_pinned = @piece?.is_pinned == true
pub live can_move = @thing is not none and not @is_pinned
pub live can_turn = @can_move and @thing?.is_solid() == false

pub live selection = @thing.map(thing => {
  Selection { at: thing.at, size: thing.size, minds_ring: @can_move and thing.is_solid() }
})

// Every hint does this, even one that leaves the pieces as they lie.
task deselect {
  restart on game.venue, game.hinted?.presses

  select(none)
}

// Another tab can change a pin too.
task follow_pins {
  restart on game.basket.pins()

  @refusal = none
  if @is_pinned { hand.let_go(:basket) }
}

pub fn make(move: Move) {
  match move {
    :select_at(point) => select(game.basket.piece_at(point))
    :select_next(is_onward) => {
      if next_among(game.basket.positions_out(), @selected, is_onward) is some(next) {
        select(next)
      }
    }
    :move_to(point) => move_to(point)
    :turn => turn()
    :remove => put_back()
  }
}

fn select(index: Size?) {
  @selected = index
  hand.let_go(:basket)
  @refusal = none
}

// Takes a piece out of the basket, or selects it if it's out already.
pub fn pick(index: Size) {
  select(index)
  if game.basket.pieces[index].spot is not none { return }
  if game.basket.taking_out(index) is some(changed) {
    game.move_pieces(changed)
  } else {
    @refusal = "There's no room on the floor for the {game.basket.pieces[index].kind.label}."
  }
}

fn move_to(point: Vector, is_turning: Bool = false) {
  (some(index), some(moved)) = (@selected, @piece) else return
  from = moved.spot else return
  to = spot_near(point, moved.kind, from.is_turned != is_turning)
  changed = game.basket.laying(index, to) catch refused {
    @refusal = refused.reason()
    return
  }

  @refusal = none
  game.move_pieces(changed)
}

// A pinned piece of any kind is tried, so that its refusal is shown.
pub fn turn() {
  if (@can_turn or @is_pinned) and @thing is some(thing) { move_to(thing.at, is_turning: true) }
}

pub fn toggle_pin() {
  if @selected is some(index) { game.toggle_pin(index) }
}

pub fn put_back() {
  index = @selected else return
  changed = game.basket.putting_back(index) catch refused {
    @refusal = refused.reason()
    return
  }

  select(none)
  game.move_pieces(changed)
}

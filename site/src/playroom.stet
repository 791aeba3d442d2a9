// The room that the player builds, which the browser keeps between visits.
import storage
import ./game
import ./rules/layout { Layout, Movable }
import ./rules/link { Design }
import ./rules/shove { Shove }
import ./rules/thing { Kind }
import ./rules/vector { Vector }

const first_aim = Shove { bearing: 86, strength: 56 }

// `offset` runs from the pointer to the middle of the piece that it holds.
data Grip { pointer: Int, offset: Vector }

live saved = storage.slot("playroom", "", on.outside_change: follow_other_tab())

pub var plan = Layout.first()
pub var selected: Movable? = none
var grip: Grip? = none

pub live outline = if game.is_building { @selected.map(piece => @plan.bounds(piece)) } else { none }

// Each is the layout that the button of that name would make, or none if it can't be pressed.
pub live turned = if @selected is some(:thing(index)) { @plan.turning(index) } else { none }
pub live removed = if @selected is some(:thing(index)) { @plan.removing(index) } else { none }
pub live remarked = if @selected is some(:thing(index)) { @plan.toggling_mark(index) } else { none }

// Where the selected thing comes in the basket, if it's marked.
pub live rank = if @selected is some(:thing(index)) { @plan.marked.find(index) } else { none }
pub live marked_thing = @rank.map(rank => @plan.things[@plan.marked[rank]])
pub live is_held = @grip is not none

fn follow_other_tab() {
  if game.is_building { open() }
}

pub fn open() {
  design = link.read(@saved.value) else Design { layout: Layout.first(), aim: first_aim }
  @plan = design.layout
  @selected = none
  game.enter(:playroom(@plan.place), shove: design.aim)
}

task save {
  run while game.is_building
  restart on @plan, game.aim

  text = link.describe(Design { layout: @plan, aim: game.aim })
  if text != @saved.value { @saved.set(text) }
}

fn change_to(take proposal: Layout?) {
  @plan = proposal else return
  game.enter(:playroom(@plan.place), shove: game.aim)
}

pub fn add(kind: Kind) {
  bigger = @plan.adding(kind) else return
  @grip = none
  change_to(bigger)
  @selected = :thing(@plan.things.size - 1)
}

// Goes on to the next piece, or back to the one before, and round at either end.
pub fn select(is_onward: Bool) {
  pieces = if is_onward { @plan.movables() } else { @plan.movables().reversed() }
  current = pieces.find_where(piece => piece == @selected) else -1
  @grip = none
  @selected = pieces[(current + 1) % pieces.size]
}

pub fn turn() { change_to(@turned) }
pub fn toggle_mark() { change_to(@remarked) }

pub fn remove() {
  smaller = @removed else return
  @selected = none
  change_to(smaller)
}

pub fn shift(step: Vector) {
  piece = @selected else return
  change_to(@plan.moving(piece, @plan.bounds(piece).0 + step))
}

// Returns false if the press is left for aiming.
pub fn grab(pointer: Int, at: Vector) -> Bool {
  if not game.is_building { return false }
  if @grip is some(held) and held.pointer != pointer { return true }
  @selected = @plan.movable_at(at)
  @grip = @selected.map(piece => Grip { pointer, offset: @plan.bounds(piece).0 - at })
  @grip is not none
}

pub fn drag(pointer: Int, to: Vector) {
  (some(held), some(piece)) = (@grip, @selected) else return
  if held.pointer == pointer and game.is_building {
    change_to(@plan.moving(piece, to + held.offset))
  }
}

pub fn drop(pointer: Int) {
  if @grip?.pointer == pointer { @grip = none }
}

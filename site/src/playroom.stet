// The room that the player builds, which the browser keeps between visits.
import storage
import ./game
import ./hand { Move, Selection, next_among }
import ./rules/layout { Layout, Movable }
import ./rules/link { Design }
import ./rules/shove { Shove }
import ./rules/thing { Kind }

const first_aim = Shove { bearing: 86, strength: 56 }

live saved = storage.slot("playroom", "", on.outside_change: follow_other_tab())

pub var plan = Layout.first()
pub var selected: Movable? = none

pub live selection = @selected.map(movable => {
  (at, size) = @plan.bounds(movable)
  Selection { at, size, minds_ring: @marked_thing?.is_solid() == true }
})

// Each is the layout that the button of that name would make, or none if it can't be pressed.
pub live turned = if @selected is some(:thing(index)) { @plan.turning(index) } else { none }
pub live removed = if @selected is some(:thing(index)) { @plan.removing(index) } else { none }
pub live remarked = if @selected is some(:thing(index)) { @plan.toggling_mark(index) } else { none }

// Where the selected thing comes in the basket, if it's marked.
pub live rank = if @selected is some(:thing(index)) { @plan.marked.find(index) } else { none }
live marked_thing = @rank.map(rank => @plan.things[@plan.marked[rank]])

pub fn open() {
  aim = load()
  game.enter(:playroom(@plan.place), shove: aim)
}

fn follow_other_tab() {
  if not game.is_building { return }
  aim = load()
  game.change_playroom(@plan.place, aim)
}

// Takes up the saved plan, and returns the aim that was saved with it.
fn load() -> Shove {
  design = link.read(@saved.value) else Design { layout: Layout.first(), aim: first_aim }
  @plan = design.layout
  @selected = none
  design.aim
}

task save {
  run while game.is_building
  restart on @plan, game.aim

  text = link.describe(Design { layout: @plan, aim: game.aim })
  if text != @saved.value { @saved.set(text) }
}

fn change_to(take proposal: Layout?) {
  @plan = proposal else return
  game.change_playroom(@plan.place, game.aim)
}

pub fn make(move: Move) {
  match move {
    :select_at(point) => select(@plan.movable_at(point))
    :select_next(is_onward) => select(next_among(@plan.movables(), @selected, is_onward))
    :move_to(point) => if @selected is some(movable) { change_to(@plan.moving(movable, point)) }
    :turn => turn()
    :remove => remove()
  }
}

fn select(movable: Movable?) {
  @selected = movable
  hand.let_go(:playroom)
}

pub fn add(kind: Kind) {
  bigger = @plan.adding(kind) else return
  change_to(bigger)
  select(:thing(@plan.things.size - 1))
}

pub fn turn() { change_to(@turned) }
pub fn toggle_mark() { change_to(@remarked) }

// In the middle of a drag, the pointer keeps its grip on nothing, so a second finger still waits.
pub fn remove() {
  smaller = @removed else return
  @selected = none
  change_to(smaller)
}

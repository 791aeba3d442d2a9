// Aiming by pulling back from any point of the room, and shoving by letting go.
import ./game
import ./rules/shove { Shove }
import ./rules/vector { Vector }

// `earlier_aim` is put back if the pull comes to nothing.
data Pull { pointer: Int, from: Vector, to: Vector, earlier_aim: Shove }

var pull: Pull? = none

pub live band = @pull.map(it => (it.from, it.to))

// A second finger is ignored. The same pointer starts afresh, in case its release was never heard.
pub fn begin(pointer: Int, at: Vector) {
  if @pull is some(held) and held.pointer != pointer { return }
  @pull = Pull { pointer, from: at, to: at, earlier_aim: game.aim }
}

pub fn move(pointer: Int, to: Vector) {
  held = @pull else return
  if held.pointer != pointer { return }
  @pull = Pull { ..held, to }
  if Shove.from_pull(to - held.from) is some(aim) { game.take_aim(aim) } else { put_back(held) }
}

pub fn release(pointer: Int) {
  held = @pull else return
  if held.pointer != pointer { return }
  @pull = none
  aim = Shove.from_pull(held.to - held.from) else return
  game.take_aim(aim)
  game.shove()
}

pub fn cancel() {
  if @pull.take() is some(held) { put_back(held) }
}

fn put_back(held: Pull) {
  if game.aim != held.earlier_aim { game.take_aim(held.earlier_aim) }
}

task cancel_on_leaving {
  loop {
    await Window.wait_for(["blur"])
    cancel()
  }
}

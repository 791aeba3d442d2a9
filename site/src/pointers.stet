// Turns a pointer's events on the room into a drag of a piece, or else a pull.
import ./hand
import ./moving
import ./paint/camera { Camera }
import ./pulling
import ./rules/vector { Vector }

// How the canvas lay in the window at a press. A drag is measured by that, so that it goes only as
// far as the pointer does, even if the page is scrolled or resized under it.
data Press { left: F64, top: F64, frame: Camera }

// One for each pointer that's down.
var presses = Map<Int, Press>()

fn Press.point_of(self, event: PointerEvent) -> Vector {
  @frame.in_room(event.client_x - @left, event.client_y - @top)
}

pub fn press(event: PointerEvent) {
  if event.button != 0 { return }
  pressed = Press {
    left: event.client_x - event.x,
    top: event.client_y - event.y,
    frame: Camera { width: event.width, height: event.height },
  }

  @presses[event.id] = pressed
  at = pressed.point_of(event)
  if not moving.grab(event.id, at) { pulling.begin(event.id, at) }
}

pub fn move(event: PointerEvent) {
  to = @presses.get(event.id)?.point_of(event) else return
  moving.drag(event.id, to)
  pulling.move(event.id, to)
}

pub fn release(pointer: Int) {
  lift(pointer)
  pulling.release(pointer)
}

pub fn cancel(pointer: Int) {
  lift(pointer)
  pulling.cancel()
}

fn lift(pointer: Int) {
  _ = @presses.swap_remove(pointer)
  hand.drop(pointer)
}

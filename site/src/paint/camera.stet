// How a room fits on the canvas. On a canvas that's taller than it's wide, as on a phone, the room
// is given a quarter turn, so that its left wall is at the bottom.
import ../rules/room
import ../rules/vector { Vector }

pub const wall = 22.0

const length = room.width + 2.0 * wall

// The canvas's size, in pixels of any kind.
pub data Camera { width: F64, height: F64 }

pub fn Camera.is_turned(self) -> Bool { @height > @width }
pub fn Camera.scale(self) -> F64 { max(@width, @height) / length }

// The point of the room that a point of the canvas shows.
pub fn Camera.in_room(self, x: F64, y: F64) -> Vector {
  unturned = if @is_turned() { Vector { x: @height - y, y: x } } else { Vector { x, y } }
  unturned / @scale() - Vector { x: wall, y: wall }
}

test "the room's top left corner is at the bottom left of a tall canvas" {
  expect Camera { width: 2008.0, height: 1288.0 }.in_room(44.0, 64.0) == Vector { y: 10.0 }
  expect Camera { width: 322.0, height: 502.0 }.in_room(16.0, 491.0) == Vector { y: 10.0 }
}

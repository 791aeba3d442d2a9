// The one thing that the player chooses.
import ./vector { Vector }

// A compass bearing in degrees, where 0 is up the page and 90 is to the right.
pub type Bearing = Int where 0 <= it < 360
pub type Strength = Int where 1 <= it <= 100

pub data Shove { bearing: Bearing, strength: Strength }

pub fn Shove.direction(self) -> Vector { Vector.at_angle(F64(@bearing - 90).to_radians()) }

// How far it would carry the slipper if nothing were in the way.
pub fn Shove.distance(self) -> F64 { F64(@strength) * 16.0 }

pub fn Shove.nudged(self, turn: i32, harder: i32) -> Shove {
  Shove { bearing: (@bearing + turn).floor_mod(360), strength: (@strength + harder).clamp(1, 100) }
}

test "a nudge goes round past north, and stops at either end of the strength" {
  expect Shove { bearing: 358, strength: 98 }.nudged(5, 5) == Shove { bearing: 3, strength: 100 }
  expect Shove { bearing: 0, strength: 1 }.nudged(-1, -1) == Shove { bearing: 359, strength: 1 }
}

// The one thing that the player chooses.
import ./vector { Vector }

// A compass bearing in degrees, where 0 is up the page and 90 is to the right.
pub type Bearing = Int where 0 <= it < 360
pub type Strength = Int where 1 <= it <= 100

pub data Shove { bearing: Bearing, strength: Strength }

// A pull that's shorter than this is a tap, or a change of mind.
const least_pull = 14.0
const pull_per_strength = 2.4

// The shove that a pull makes, as on a catapult. It goes the opposite way.
pub fn Shove.from_pull(pull: Vector) -> Shove? {
  if pull.length() < least_pull { return none }
  Shove {
    bearing: (pull.angle().to_degrees() - 90.0).round().to_int_clamped(-360, 360).floor_mod(360),
    strength: (pull.length() / pull_per_strength).round().to_int_clamped(1, 100),
  }
}

pub fn Shove.direction(self) -> Vector { Vector.at_angle(F64(@bearing - 90).to_radians()) }

// How far it would carry the slipper if nothing were in the way.
pub fn Shove.distance(self) -> F64 { F64(@strength) * 16.0 }

pub fn Shove.nudged(self, turn: i32, harder: i32) -> Shove {
  Shove { bearing: (@bearing + turn).floor_mod(360), strength: (@strength + harder).clamp(1, 100) }
}

test "a nudge goes round past north, and stops at either end of the strength" {
  expect Shove { bearing: 358, strength: 98 }.nudged(5, 5) == Shove { bearing: 3, strength: 100 }
  expect Shove { bearing: 0, strength: 1 }.nudged(-1, -1) == Shove { bearing: 359, strength: 1 }
}

test "a pull straight back along a shove makes that shove" (shove: Shove) {
  pull = shove.direction() * (F64(shove.strength) * -2.4)
  expect Shove.from_pull(pull) == if shove.strength < 6 { none } else { shove }
}

expect Shove.from_pull(Vector { y: 900.0 }) == Shove { bearing: 0, strength: 100 }

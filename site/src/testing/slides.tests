// Makes slides and judges them, with no page.
import ../rules/level { Level }
import ../rules/puzzle { Hint }
import ../rules/room { Room }
import ../rules/shove { Shove, Strength }
import ../rules/slide { Mark, Trail, trail_of }
import ../rules/thing { Thing }
import ../rules/vector { Vector }
import ../rules/verdict { Verdict, verdict_on }
import ./rooms { test_room }

pub fn hint_in(level: Level) -> Hint { level.puzzle().hint else panic("no hint") }

pub fn judge(place: Room, shove: Shove) -> Verdict { verdict_on(place, trail_of(place, shove)) }

pub fn slide_right(things: [Thing], strength: Strength) -> Trail {
  trail_of(test_room(things), Shove { bearing: 90, strength })
}

pub fn end_of(trail: Trail) -> Mark { trail[trail.size - 1] }

// Whether a shove leaves the slipper within 1 of a point, with this charge.
pub fn ends_at(place: Room, shove: Shove, x: F64, y: F64, charge: Int) -> Bool {
  end = end_of(trail_of(place, shove))
  end.at.distance_to(Vector { x, y }) < 1.0 and end.charge == charge
}

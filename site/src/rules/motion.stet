// How the slipper moves in one tick. Speeds are in the room's units a second.
import ./charge { Charge }
import ./room { Room, gap, slipper_radius }
import ./shove { Shove }
import ./thing { Kind, Thing }
import ./vector { Vector }

pub const ticks_per_second = 120
const tick = 1.0 / F64(ticks_per_second)

// How much speed the floor takes away each second. The shaggy mat takes more.
const friction = 150.0
const mat_friction = 520.0

const wall_bounce = 0.7

// At this speed a tick is still too short to carry the slipper into the core of anything.
const top_speed = 1200.0

pub data Motion { at: Vector, velocity: Vector }

// `kind` is none for a wall. `speed` is how fast the slipper was closing on what it hit.
pub data Bump { kind: Kind?, speed: F64 }

pub fn Motion.new(start: Vector, shove: Shove) -> Motion {
  Motion { at: start, velocity: shove.direction() * (2.0 * friction * shove.distance()).sqrt() }
}

// What all of a room's balloons do, together, to a slipper at `point`.
pub fn push_at(place: Room, point: Vector, carried: Charge) -> Vector {
  var total = Vector {}
  for thing in place.things {
    if thing.kind.role is :balloon(held) { total += charge.push(carried, held, point - thing.at) }
  }

  total
}

pub fn Motion.advance(edit self, place: Room, carried: Charge) -> Bump? {
  @velocity += push_at(place, @at, carried) * tick
  slowing = (if place.is_on_mat(@at) { mat_friction } else { friction }) * tick
  @velocity = @velocity.with_length((@velocity.length() - slowing).clamp(0.0, top_speed))
  @at += @velocity * tick

  var bump = @bounce_off(place.bed)
  for thing in place.things {
    if @bounce_off(thing) is some(hit) { bump = hit }
  }

  if @bounce_off_walls() is some(hit) { bump = hit }
  bump
}

fn Motion.bounce_off(edit self, thing: Thing) -> Bump? {
  if not thing.is_solid() { return none }
  overlap = -gap(thing, @at)
  if overlap <= 0.0 { return none }
  outward = thing.offset_of(@at).with_length(1.0)
  @at += outward * overlap
  Bump { kind: thing.kind, speed: @rebound(outward, thing.kind.bounce) }
}

fn Motion.bounce_off_walls(edit self) -> Bump? {
  inside = Vector {
    x: @at.x.clamp(slipper_radius, room.width - slipper_radius),
    y: @at.y.clamp(slipper_radius, room.height - slipper_radius),
  }

  if inside == @at { return none }
  across = @rebound(Vector { x: inside.x - @at.x }.with_length(1.0), wall_bounce)
  down = @rebound(Vector { y: inside.y - @at.y }.with_length(1.0), wall_bounce)
  @at = inside
  Bump { kind: none, speed: max(across, down) }
}

// Turns back the part of the velocity that goes into a surface, and returns how much that was.
fn Motion.rebound(edit self, outward: Vector, bounce: F64) -> F64 {
  closing = max(-@velocity.dot(outward), 0.0)
  @velocity += outward * (closing * (1.0 + bounce))
  closing
}

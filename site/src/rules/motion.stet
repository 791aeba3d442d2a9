// How the slipper moves in one tick. Speeds are in the room's units a second.
import ./charge { Charge }
import ./room { Room, gap, slipper_radius }
import ./shove { Shove }
import ./thing { Thing }
import ./vector { Vector }

pub const ticks_per_second = 120
const tick = 1.0 / F64(ticks_per_second)

// How much speed the floor takes away each second. The shaggy mat takes more.
const friction = 150.0
const mat_friction = 520.0

const wall_bounce = 0.7

// At this speed a tick is still too short to carry the slipper into the core of anything.
const top_speed = 1200.0

pub data Motion { at: Vector, velocity: Vector }

// One tick can have several bounces. `speed` is how fast the slipper was closing at the last, and
// `struck` has the position of each of the room's things that it bounced off.
pub data Bump { speed: F64, struck: List<Size> = [] }

pub spec fn strikes(bump: Bump?, index: Int) -> Bool {
  bump is some(it) and any position in it.struck { position == index }
}

pub spec fn strikes_a_cat(place: Room, bump: Bump?) -> Bool {
  any index, thing in place.things { thing.kind == :cat and strikes(bump, index) }
}

pub fn Motion.new(start: Vector, shove: Shove) -> Motion {
  Motion { at: start, velocity: shove.direction() * (2.0 * friction * shove.distance()).sqrt() }
}

// The pushes of the balloons among the first `count` things, added up.
pub spec fn sum_of_pushes(things: [Thing], count: Int, point: Vector, carried: Charge) -> Vector {
  require 0 <= count <= things.size
  decreases count

  if count == 0 { return Vector {} }
  (others, thing) = (sum_of_pushes(things, count - 1, point, carried), things[count - 1])
  match thing.kind {
    :plus => others + charge.push(carried, 5, point - thing.at)
    :minus => others + charge.push(carried, -5, point - thing.at)
    else => others
  }
}

// What all of a room's balloons do, together, to a slipper at `point`.
pub fn push_at(place: Room, point: Vector, carried: Charge) -> Vector {
  claim if carried == 0 {
    result == Vector {}
  } else {
    identical(result, sum_of_pushes(place.things, place.things.size, point, carried))
  }

  if carried == 0 { return Vector {} }
  var total = Vector {}
  for thing in place.things {
    if thing.kind.role is :balloon(held) { total += charge.push(carried, held, point - thing.at) }
  }

  total
}

// Where a tick takes the slipper if nothing's in the way. The balloons add to its velocity, and
// then the floor takes some speed off, without turning it.
pub spec fn glide(place: Room, carried: Charge, before: Motion) -> Motion {
  pushed = before.velocity + push_at(place, before.at, carried) * (1.0 / 120.0)
  loss = (if place.is_on_mat(before.at) { 520.0 } else { 150.0 }) * (1.0 / 120.0)
  velocity = pushed.with_length((pushed.length() - loss).clamp(0.0, 1200.0))
  Motion { at: before.at + velocity * (1.0 / 120.0), velocity }
}

spec fn is_clear_of(thing: Thing, point: Vector) -> Bool {
  not thing.is_solid() or gap(thing, point) >= 0.0
}

// Whether a slipper at `point` is clear of the walls and of everything solid.
pub spec fn is_open_floor(place: Room, point: Vector) -> Bool {
  20.0 <= point.x <= 940.0
    and 20.0 <= point.y <= 580.0
    and is_clear_of(place.bed, point)
    and every thing in place.things { is_clear_of(thing, point) }
}

pub spec fn is_past_a_wall(point: Vector) -> Bool {
  point.x < 20.0 or point.x > 940.0 or point.y < 20.0 or point.y > 580.0
}

// What the bed and the first `count` things would do to a slipper that could pass through cats.
spec fn past_cats(place: Room, count: Int, glided: Motion) -> Motion {
  require 0 <= count <= place.things.size
  decreases count

  if count == 0 { return bounced(glided, place.bed) }
  (so_far, thing) = (past_cats(place, count - 1, glided), place.things[count - 1])
  if thing.kind == :cat { so_far } else { bounced(so_far, thing) }
}

spec fn bounced(before: Motion, thing: Thing) -> Motion {
  var motion = before
  _ = motion.bounce_off(thing)
  motion
}

// How a tick would end for that slipper.
pub spec fn with_no_cats(place: Room, glided: Motion) -> Motion {
  var motion = past_cats(place, place.things.size, glided)
  _ = motion.bounce_off_walls()
  motion
}

pub fn Motion.advance(edit self, place: Room, carried: Charge) -> Bump? {
  spec glided = glide(place, carried, old self)
  claim (result is none) == is_open_floor(place, glided.at)
  claim if result is none { identical(self, glided) }
  claim not is_past_a_wall(@at)

  // No cat turns the slipper unnoticed.
  claim strikes_a_cat(place, result) or identical(self, with_no_cats(place, glided))

  @velocity += push_at(place, @at, carried) * tick
  slowing = (if place.is_on_mat(@at) { mat_friction } else { friction }) * tick
  @velocity = @velocity.with_length((@velocity.length() - slowing).clamp(0.0, top_speed))
  @at += @velocity * tick

  var bump = @bounce_off(place.bed)
  var struck = List<Size>()
  for done, thing in place.things {
    invariant if bump is none { identical(self, glided) }
    invariant (bump is none)
      == (is_clear_of(place.bed, glided.at)
        and every i in 0..done { is_clear_of(place.things[i], glided.at) })
    invariant if bump is none { struck.is_empty() }
    invariant (any i in struck { i < done and place.things[i].kind == :cat })
      or identical(self, past_cats(place, done, glided))

    if @bounce_off(thing) is some(hit) {
      bump = hit
      struck.push(done)
    }
  }

  if @bounce_off_walls() is some(hit) { bump = hit }
  Bump { ..(try bump), struck }
}

fn Motion.bounce_off(edit self, thing: Thing) -> Bump? {
  claim (result is none) == is_clear_of(thing, old @at)
  claim if result is none { identical(self, old self) }

  if not thing.is_solid() { return none }
  overlap = -gap(thing, @at)
  if overlap <= 0.0 { return none }
  outward = thing.offset_of(@at).with_length(1.0)
  @at += outward * overlap
  Bump { speed: @rebound(outward, thing.kind.bounce) }
}

fn Motion.bounce_off_walls(edit self) -> Bump? {
  inside = Vector {
    x: @at.x.clamp(slipper_radius, room.width - slipper_radius),
    y: @at.y.clamp(slipper_radius, room.height - slipper_radius),
  }

  if inside == @at { return none }
  across = @rebound(Vector { x: inside.x - @at.x }.with_length(1.0), wall_bounce)
  down = @rebound(Vector { y: inside.y - @at.y }.with_length(1.0), wall_bounce)
  @at = inside
  Bump { speed: max(across, down) }
}

// Turns back the part of the velocity that goes into a surface, and returns how much that was.
fn Motion.rebound(edit self, outward: Vector, bounce: F64) -> F64 {
  closing = max(-@velocity.dot(outward), 0.0)
  @velocity += outward * (closing * (1.0 + bounce))
  closing
}

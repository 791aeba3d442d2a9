// A whole slide, from the shove until the slipper stops. It's worked out at once, as a trail with
// a mark for each tick. The page shows the slipper, its trail and the meter from those same marks.
import ./charge { Charge, Static }
import ./motion {
  Bump, Motion, glide, is_open_floor, is_past_a_wall, strikes_a_cat, ticks_per_second, with_no_cats,
}
import ./room { Room }
import ./shove { Shove }
import ./spark
import ./vector { Vector }

// The slipper has stopped once it has moved less than this in each of so many ticks. A single tick
// wouldn't do, since a slipper that a balloon turns back is still for a moment.
const creep = 0.05
const ticks_to_settle = 12

pub const most_ticks = 20 * ticks_per_second

// A charged slipper picks up the lost sock from this close.
pub const cling_range = 34.0

// `target` is a position in the room's things, and `charge` is what the spark carried away.
pub data Spark { target: Size, charge: Charge }

// Where the slipper was at the end of a tick, the charge that it had there, and what happened.
pub data Mark {
  at: Vector,
  velocity: Vector = Vector {},
  charge: Charge = 0,
  // The sliding that hasn't yet made a whole unit.
  rubbed: F64 = 0.0,
  spark: Spark? = none,
  bump: Bump? = none,
  has_sock: Bool = false,
}

pub fn Mark.motion(self) -> Motion { Motion { at: @at, velocity: @velocity } }

// The charge that the slipper had gathered at this mark, before any spark took it.
pub fn Mark.gathered(self) -> Charge { @spark?.charge else @charge }

// Each 32 of sliding on a carpet makes a unit, up to nine. What's left over is kept, until a spark.
pub spec fn gathers(place: Room, before: Mark, after: Mark) -> Bool {
  distance = after.at.distance_to(before.at)
  (more, less) = (before.rubbed + distance, before.rubbed - distance)
  (gain, left_over) = match place.carpet_at(after.at) {
    some(:wool) => if more >= 32.0 { (1, more - 32.0) } else { (0, more) }
    some(:nylon) => if less <= -32.0 { (-1, less + 32.0) } else { (0, less) }
    none => (0, before.rubbed)
  }

  after.gathered() == max(-9, min(before.charge + gain, 9))
    and (after.spark is not none or identical(after.rubbed, left_over))
}

// A spark jumps just when it can, and takes every unit and any part of one.
pub spec fn sparks(place: Room, mark: Mark) -> Bool {
  mark.spark?.target == spark.target(place.things, mark.at, mark.gathered())
    and (mark.spark is none or (mark.charge == 0 and mark.rubbed == 0.0))
}

// Unless the slipper hits something, it's the charge on the trail that steers it. A cat that the
// trail doesn't show it hitting has no part in where it goes.
pub spec fn moves(place: Room, before: Mark, after: Mark) -> Bool {
  glided = glide(place, before.charge, before.motion())
  (after.bump is none) == is_open_floor(place, glided.at)
    and (after.bump is not none or identical(after.motion(), glided))
    and not is_past_a_wall(after.at)
    and (strikes_a_cat(place, after.bump) or identical(after.motion(), with_no_cats(place, glided)))
}

// The sock clings to a charged slipper that comes within 34 of it, and then stays on.
spec fn clings(place: Room, before: Mark, after: Mark) -> Bool {
  is_near = place.sock is some(sock) and sock.distance_to(after.at) <= 34.0
  after.has_sock == (before.has_sock or (is_near and after.gathered() != 0))
}

// The rules, as they look to someone who reads one mark of a trail and then the next.
pub spec fn follows(place: Room, before: Mark, after: Mark) -> Bool {
  opaque

  moves(place, before, after)
    and gathers(place, before, after)
    and sparks(place, after)
    and clings(place, before, after)
}

fn first_mark(place: Room, shove: Shove) -> Mark {
  claim identical(result, Mark { at: place.start, velocity: result.velocity })

  Mark { at: place.start, velocity: Motion(place.start, shove).velocity }
}

fn mark_after(place: Room, before: Mark) -> Mark {
  claim follows(place, before, result)

  var slipper = before.motion()
  bump = slipper.advance(place, before.charge)
  Motion { at, velocity } = slipper
  carried = Static { charge: before.charge, rubbed: before.rubbed }
  Static { charge, rubbed } = carried.after_sliding(place.carpet_at(at), at.distance_to(before.at))
  has_sock = before.has_sock or (charge != 0 and is_by_sock(place, at))
  if spark.target(place.things, at, charge) is some(target) {
    return Mark { at, velocity, spark: Spark { target, charge }, bump, has_sock }
  }

  Mark { at, velocity, charge, rubbed, bump, has_sock }
}

fn is_by_sock(place: Room, point: Vector) -> Bool {
  place.sock is some(sock) and sock.distance_to(point) <= cling_range
}

pub type Trail = List<Mark> where it.size >= 1

// Whether the slipper hardly moved on its way to this mark.
spec fn is_still(marks: [Mark], at: Int) -> Bool {
  1 <= at < marks.size and marks[at].at.distance_to(marks[at - 1].at) < 0.05
}

// Whether it has been still for the tenth of a second that ends at this mark.
pub spec fn is_at_rest(marks: [Mark], last: Int) -> Bool {
  every i in last - 11..=last { is_still(marks, i) }
}

// This is false for a slide that was cut off, unless it came to rest on its very last tick.
pub fn has_stopped(marks: [Mark]) -> Bool {
  claim result == is_at_rest(marks, marks.size - 1)

  marks.size > ticks_to_settle and every i in marks.size - ticks_to_settle..marks.size {
    marks[i].at.distance_to(marks[i - 1].at) < creep
  }
}

pub fn trail_of(place: Room, shove: Shove) -> Trail {
  claim identical(result[0], Mark { at: place.start, velocity: result[0].velocity })
  claim every i in 1..result.size { follows(place, result[i - 1], result[i]) }

  // It ends as soon as the slipper is at rest, or else after 20 seconds of 120 ticks.
  spec ticks = result.size - 1
  claim ticks == 20 * 120 or (ticks < 20 * 120 and is_at_rest(result, ticks))
  claim every i in 0..ticks { not is_at_rest(result, i) }

  var marks: List<Mark> = [first_mark(place, shove)]
  var still_ticks = 0
  while still_ticks < ticks_to_settle and marks.size <= most_ticks {
    invariant 1 <= marks.size <= 2401 and 0 <= still_ticks <= min(12, marks.size - 1)
    invariant not is_still(marks, marks.size - 1 - still_ticks)
    invariant every i in marks.size - still_ticks..marks.size { is_still(marks, i) }

    before = marks[marks.size - 1]
    mark = mark_after(place, before)
    still_ticks = if mark.at.distance_to(before.at) < creep { still_ticks + 1 } else { 0 }
    spec earlier = marks
    marks.push(mark)
    prove every i in -12..earlier.size { is_still(marks, i) == is_still(earlier, i) }
    prove is_still(marks, earlier.size) == (still_ticks > 0)
  }

  marks
}

// A whole slide, from the shove until the slipper stops. It's worked out at once, as a trail with
// a mark for each tick. The page shows the slipper, its trail and the meter from those same marks.
import ./charge { Carpet, Charge, Static }
import ./motion { Bump, Motion, ticks_per_second }
import ./room { Room }
import ./shove { Shove }
import ./spark
import ./vector { Vector }

// The slipper has stopped once it has moved less than this in each of so many ticks. A single tick
// wouldn't do, since a slipper that a balloon turns back is still for a moment.
const creep = 0.05
const ticks_to_settle = 12

pub const most_ticks = 20 * ticks_per_second

// A charged slipper picks up the lost sock from this close.
pub const cling_range = 34.0

// `target` is a position in the room's things, and `charge` is what the spark carried away.
pub data Spark { target: Size, charge: Charge }

// Where the slipper was at the end of a tick, the charge that it had there, and what happened.
pub data Mark {
  at: Vector,
  charge: Charge = 0,
  spark: Spark? = none,
  bump: Bump? = none,
  has_sock: Bool = false,
}

// The charge that the slipper had gathered at this mark, before any spark took it.
pub fn Mark.gathered(self) -> Charge { @spark?.charge else @charge }

spec fn could_gather(carpet: Carpet?, before: Int, after: Int) -> Bool {
  after == before
    or (carpet == :wool and after == before + 1)
    or (carpet == :nylon and after == before - 1)
}

// The rules of charge, as they look to someone who reads one mark of a trail and then the next.
pub spec fn follows(place: Room, before: Mark, after: Mark) -> Bool {
  could_gather(place.carpet_at(after.at), before.charge, after.gathered())
    and after.spark?.target == spark.target(place.things, after.at, after.gathered())
    and (after.spark is none or after.charge == 0)
}

type Slipper { motion: Motion, static: Static = Static {} }

fn Slipper.advance(edit self, place: Room, before: Mark) -> Mark {
  proved require before.charge == @static.charge
  claim result.charge == @static.charge and identical(result.at, @motion.at)
  claim follows(place, before, result)

  bump = @motion.advance(place, @static.charge)
  at = @motion.at
  @static = @static.after_sliding(place.carpet_at(at), at.distance_to(before.at))
  gathered = @static.charge
  has_sock = before.has_sock or (gathered != 0 and is_by_sock(place, at))
  if spark.target(place.things, at, gathered) is some(target) {
    @static = Static {}
    return Mark { at, charge: 0, spark: Spark { target, charge: gathered }, bump, has_sock }
  }

  Mark { at, charge: gathered, bump, has_sock }
}

fn is_by_sock(place: Room, point: Vector) -> Bool {
  place.sock is some(sock) and sock.distance_to(point) <= cling_range
}

pub type Trail = List<Mark> where it.size >= 1

// Whether the slipper hardly moved on its way to this mark.
spec fn is_still(marks: [Mark], at: Int) -> Bool {
  1 <= at < marks.size and marks[at].at.distance_to(marks[at - 1].at) < 0.05
}

// Whether it has been still for the tenth of a second that ends at this mark.
spec fn is_at_rest(marks: [Mark], last: Int) -> Bool {
  every i in last - 11..=last { is_still(marks, i) }
}

pub fn trail_of(place: Room, shove: Shove) -> Trail {
  claim result[0].charge == 0 and identical(result[0].at, place.start)
  claim every i in 1..result.size { follows(place, result[i - 1], result[i]) }

  // It ends as soon as the slipper is at rest, or else after 20 seconds of 120 ticks.
  spec ticks = result.size - 1
  claim ticks == 20 * 120 or (ticks < 20 * 120 and is_at_rest(result, ticks))
  claim every i in 0..ticks { not is_at_rest(result, i) }

  var slipper = Slipper { motion: Motion(place.start, shove) }
  var marks: List<Mark> = [Mark { at: place.start }]
  var still_ticks = 0
  while still_ticks < ticks_to_settle and marks.size <= most_ticks {
    invariant 0 <= still_ticks <= 12 and not is_still(marks, marks.size - 1 - still_ticks)
    invariant every i in marks.size - still_ticks..marks.size { is_still(marks, i) }
    invariant every i in 0..marks.size - 1 { not is_at_rest(marks, i) }

    before = marks[marks.size - 1]
    mark = slipper.advance(place, before)
    still_ticks = if mark.at.distance_to(before.at) < creep { still_ticks + 1 } else { 0 }
    marks.push(mark)
  }

  marks
}

// How balloons and sparks shape the path of a whole slide. These are proved from the rules for one
// tick, and none of it is built into the page.
import ./charge { Charge, is_across_a_room, push, pushes_sideways }
import ./motion { Motion, glide, push_at, sum_of_pushes }
import ./room { Room }
import ./shove { Shove }
import ./slide { Mark, moves, trail_of }
import ./thing { Thing }
import ./vector { Vector, is_within, rightward }

// The slipper only slowed down, and moved on the way that it was already going.
spec fn goes_straight(before: Motion, after: Motion) -> Bool {
  after.at == before.at + after.velocity * (1.0 / 120.0)
    and any share: F64 { share >= 0.0 and after.velocity == before.velocity * share }
}

// From a spark on, no balloon bends the path, for as long as the slipper gathers nothing more.
pub proof fn a_spark_straightens_the_path(place: Room, shove: Shove, zap: Size, at: Size) {
  spec marks = trail_of(place, shove)

  require 1 <= zap <= at < marks.size - 1, marks[zap].spark is not none
  require every i in zap + 1..=at { marks[i].gathered() == marks[i - 1].charge }

  claim marks[at].charge == 0
  claim if marks[at + 1].bump is none { goes_straight(marks[at].motion(), marks[at + 1].motion()) }

  prove every i in zap..=at { marks[i].charge == 0 }
  an_empty_slipper_goes_straight(place, marks[at], marks[at + 1])
}

proof fn an_empty_slipper_goes_straight(place: Room, before: Mark, after: Mark) {
  require moves(place, before, after), before.charge == 0

  claim if after.bump is none { goes_straight(before.motion(), after.motion()) }

  if after.bump is none {
    spec pushed = before.velocity + push_at(place, before.at, 0) * (1.0 / 120.0)
    spec loss = (if place.is_on_mat(before.at) { 520.0 } else { 150.0 }) * (1.0 / 120.0)
    spec speed = (pushed.length() - loss).clamp(0.0, 1200.0)
    prove after.velocity == after.velocity
    resizing_keeps_the_direction(pushed, speed)
    no_push_is_no_change(before.velocity, push_at(place, before.at, 0), share_of(pushed, speed))
    prove after.velocity == before.velocity * share_of(pushed, speed)
  }
}

proof fn no_push_is_no_change(velocity: Vector, force: Vector, share: F64) {
  spec slowed = (velocity + force * (1.0 / 120.0)) * share

  require force == Vector {}, slowed == slowed

  claim slowed == velocity * share
}

// What `with_length` multiplies a vector by.
spec fn share_of(vector: Vector, length: F64) -> F64 {
  if vector.length() == 0.0 { 1.0 } else { length / vector.length() }
}

proof fn resizing_keeps_the_direction(vector: Vector, length: F64) {
  require not (length < 0.0), vector.with_length(length) == vector.with_length(length)

  claim vector == vector
  claim share_of(vector, length) >= 0.0
  claim vector.with_length(length) == vector * share_of(vector, length)
}

// The slipper was going at a likely speed, hit nothing, and is still going.
spec fn is_under_way(before: Mark, after: Mark) -> Bool {
  is_within(before.velocity, 2000.0) and after.bump is none and after.velocity.length() >= 1.0
}

spec fn is_the_only_balloon(things: [Thing], index: Int) -> Bool {
  0 <= index < things.size
    and every i, thing in things { (thing.kind is :plus | :minus) == (i == index) }
}

spec fn held_by(balloon: Thing) -> Charge {
  if balloon.kind == :plus { 5 } else { -5 }
}

// In a room with one balloon, a charged slipper that isn't heading straight for it or from it
// curves toward it if their kinds are opposite, and away from it if they're alike.
pub proof fn a_balloon_curves_the_path(place: Room, shove: Shove, at: Size, balloon: Size) {
  spec marks = trail_of(place, shove)

  require at < marks.size - 1, is_the_only_balloon(place.things, balloon)

  spec (before, after) = (marks[at], marks[at + 1])
  spec offset = before.at - place.things[balloon].at

  require before.charge != 0, is_under_way(before, after), is_across_a_room(offset)
  require rightward(before.velocity, offset).abs() >= 10.0

  spec turn = rightward(before.velocity, after.velocity)
  spec turns_away = if rightward(before.velocity, offset) > 0.0 { turn > 0.0 } else { turn < 0.0 }
  spec is_alike = (before.charge > 0) == (place.things[balloon].kind == :plus)
  claim turn.abs() > 0.0 and turns_away == is_alike

  a_lone_push(place, balloon, before)
  the_path_curves_with_the_push(place, before, after)
}

proof fn a_lone_push(place: Room, balloon: Int, mark: Mark) {
  require is_the_only_balloon(place.things, balloon)

  spec offset = mark.at - place.things[balloon].at

  require mark.charge != 0, is_within(mark.velocity, 2000.0), is_across_a_room(offset)
  require rightward(mark.velocity, offset).abs() >= 10.0

  spec force = push_at(place, mark.at, mark.charge)
  spec is_alike = (mark.charge > 0) == (place.things[balloon].kind == :plus)
  claim is_within(force, 5e6)
  claim if (rightward(mark.velocity, offset) > 0.0) == is_alike {
    rightward(mark.velocity, force) >= 4e-4
  } else {
    rightward(mark.velocity, force) <= -4e-4
  }

  spec held = held_by(place.things[balloon])
  spec one = push(mark.charge, held, offset)
  one_push_is_the_sum(place.things, place.things.size, balloon, mark.at, mark.charge)
  pushes_sideways(mark.charge, held, offset, mark.velocity)
  prove identical(force, Vector {} + one)
  prove force == one
  equals_point_alike(mark.velocity, force, one)
  prove is_alike == (mark.charge * held > 0)
}

proof fn equals_point_alike(heading: Vector, first: Vector, second: Vector) {
  require is_within(heading, 2000.0), is_within(second, 5e6), first == second

  claim rightward(heading, first) == rightward(heading, second)
}

proof fn one_push_is_the_sum(
  things: [Thing],
  count: Int,
  only: Int,
  point: Vector,
  carried: Charge,
) {
  require is_the_only_balloon(things, only), 0 <= count <= things.size

  spec one = Vector {} + push(carried, held_by(things[only]), point - things[only].at)
  claim identical(
    sum_of_pushes(things, count, point, carried),
    if count > only { one } else { Vector {} },
  )

  if count > 0 { one_push_is_the_sum(things, count - 1, only, point, carried) }
}

// With any number of balloons, the slipper curves to the side that they push it, taken together.
pub proof fn the_path_curves_with_the_push(place: Room, before: Mark, after: Mark) {
  spec force = push_at(place, before.at, before.charge)

  require moves(place, before, after), is_under_way(before, after), is_within(force, 5e6)

  spec turn = rightward(before.velocity, after.velocity)
  claim if rightward(before.velocity, force) >= 4e-4 { turn > 0.0 }
  claim if rightward(before.velocity, force) <= -4e-4 { turn < 0.0 }

  spec pushed = before.velocity + force * (1.0 / 120.0)
  spec loss = (if place.is_on_mat(before.at) { 520.0 } else { 150.0 }) * (1.0 / 120.0)
  spec speed = (pushed.length() - loss).clamp(0.0, 1200.0)
  prove identical(after.velocity, pushed.with_length(speed))
  a_push_turns(before.velocity, force)
  prove 0.0 <= pushed.length() <= 1e5
  if pushed.length() < 1.0 { no_length_is_left(pushed, speed) }
  prove pushed.length() >= 1.0
  resizing_keeps_the_length(pushed, speed)
  resizing_keeps_the_side(before.velocity, pushed, speed)
}

proof fn a_push_turns(velocity: Vector, force: Vector) {
  require is_within(velocity, 2000.0), is_within(force, 5e6)

  spec pushed = velocity + force * (1.0 / 120.0)
  claim is_within(pushed, 5e4)
  claim (rightward(velocity, pushed) - rightward(velocity, force) / 120.0).abs() <= 5e-7
}

proof fn no_length_is_left(vector: Vector, length: F64) {
  require is_within(vector, 5e4), length == 0.0

  claim vector.with_length(length).length() < 1.0
}

proof fn resizing_keeps_the_length(vector: Vector, length: F64) {
  require is_within(vector, 5e4), vector.length() >= 1.0, 0.0 <= length <= 1200.0

  claim (vector.with_length(length).length() - length).abs() <= 1e-6
}

proof fn resizing_keeps_the_side(heading: Vector, vector: Vector, length: F64) {
  require is_within(heading, 2000.0), is_within(vector, 5e4)
  require vector.length() >= 1.0, 0.5 <= length <= 1200.0

  spec (before, after) =
    (rightward(heading, vector), rightward(heading, vector.with_length(length)))
  claim if before >= 1e-6 { after > 0.0 }
  claim if before <= -1e-6 { after < 0.0 }
}

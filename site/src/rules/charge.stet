// How the slipper gathers static, and how charges push each other. Distances are in the room's
// units, of which a room is 960 across.
import ./vector { Vector, is_within, rightward }

pub const most_charge = 9

// How far the slipper has to slide on a carpet to gain one unit.
pub const rub_per_unit = 32.0

// A push is this, times the two charges, over the square of the distance between them.
const push_scale = 200_000.0

// This is added to that square, so that a push stays finite when two charges touch.
const softening = 2_500.0

pub type Charge = Int where -most_charge <= it <= most_charge
pub type Carpet = wool | nylon

// `rubbed` is the sliding that hasn't yet made a whole unit. Wool adds to it and nylon takes away.
pub data Static { charge: Charge = 0, rubbed: F64 = 0.0 }

// The static after sliding a short way, on a carpet or on bare boards.
pub fn Static.after_sliding(self, carpet: Carpet?, distance: F64) -> Static {
  claim if carpet is none { identical(result, self) }
  claim if carpet == :wool {
    count = @rubbed + distance
    result.charge == (if count >= 32.0 { min(@charge + 1, 9) } else { @charge })
      and identical(result.rubbed, if count >= 32.0 { count - 32.0 } else { count })
  }

  claim if carpet == :nylon {
    count = @rubbed - distance
    result.charge == (if count <= -32.0 { max(@charge - 1, -9) } else { @charge })
      and identical(result.rubbed, if count <= -32.0 { count + 32.0 } else { count })
  }

  kind = carpet else return self
  (gain, rubbed) = match kind {
    :wool => (1, @rubbed + distance)
    :nylon => (-1, @rubbed - distance)
  }

  has_whole_unit = if gain > 0 { rubbed >= rub_per_unit } else { rubbed <= -rub_per_unit }
  if not has_whole_unit { return Static { charge: @charge, rubbed } }
  Static {
    charge: (@charge + gain).clamp(-most_charge, most_charge),
    rubbed: if gain > 0 { rubbed - rub_per_unit } else { rubbed + rub_per_unit },
  }
}

// How hard two single units of one kind push each other apart, for each unit of their distance.
fn falloff(distance: F64) -> F64 {
  claim if 1.0 <= distance <= 1500.0 { 1e-5 <= result <= 100.0 }

  push_scale / (distance * distance + softening) / distance
}

// The field of a single plus, at `offset` from it.
fn field(offset: Vector) -> Vector {
  scale = falloff(max(offset.length(), 1.0))
  Vector { x: offset.x * scale, y: offset.y * scale }
}

// The push on a charge that lies at `offset` from a balloon.
pub fn push(charge: Charge, balloon: Charge, offset: Vector) -> Vector {
  field(offset) * F64(charge * balloon)
}

// Whether two points that are this far apart could both be in one room, and not on the same spot.
pub spec fn is_across_a_room(offset: Vector) -> Bool {
  offset.x.abs() <= 1000.0
    and offset.y.abs() <= 1000.0
    and (offset.x.abs() >= 1.0 or offset.y.abs() >= 1.0)
}

// The part of a push that points away from the balloon, times the distance from it.
spec fn outward_push(charge: Charge, balloon: Charge, offset: Vector) -> F64 {
  push(charge, balloon, offset).dot(offset)
}

pub proof fn like_repels_and_opposite_attracts(charge: Charge, balloon: Charge, offset: Vector) {
  require is_across_a_room(offset)

  claim if charge * balloon > 0 { outward_push(charge, balloon, offset) > 0.0 }
  claim if charge * balloon < 0 { outward_push(charge, balloon, offset) < 0.0 }
  claim if charge == 0 { push(charge, balloon, offset) == Vector {} }
}

// Along either axis, one more unit of either kind makes a balloon's push or pull stronger.
pub proof fn more_charge_is_stronger(less: Charge, more: Charge, balloon: Charge, offset: Vector) {
  require is_across_a_room(offset), less.abs() < more.abs(), balloon != 0

  claim if offset.x.abs() >= 1.0 {
    push(less, balloon, offset).x.abs() < push(more, balloon, offset).x.abs()
  }

  claim if offset.y.abs() >= 1.0 {
    push(less, balloon, offset).y.abs() < push(more, balloon, offset).y.abs()
  }

  if offset.x.abs() >= 1.0 {
    multiples_grow(field(offset).x, less * balloon, more * balloon)
  }

  if offset.y.abs() >= 1.0 {
    multiples_grow(field(offset).y, less * balloon, more * balloon)
  }
}

proof fn multiples_grow(x: F64, less: Int, more: Int) {
  require 1e-6 <= x.abs() <= 1e6, less.abs() < more.abs() <= 81

  claim (x * F64(less)).abs() < (x * F64(more)).abs()

  larger_factor(x, F64(less), F64(more))
}

proof fn larger_factor(x: F64, less: F64, more: F64) {
  require 1e-6 <= x.abs() <= 1e6, less.abs() + 0.5 <= more.abs() <= 81.0

  claim (x * less).abs() < (x * more).abs()
}

// A slipper that's passing a balloon is pushed off to its own side of it, or pulled to the other.
pub proof fn pushes_sideways(charge: Charge, balloon: Charge, offset: Vector, velocity: Vector) {
  require is_across_a_room(offset), is_within(velocity, 2000.0), balloon.abs() == 5, charge != 0
  require rightward(velocity, offset).abs() >= 10.0

  spec force = push(charge, balloon, offset)
  claim is_within(force, 5e6) and rightward(velocity, force).abs() >= 4e-4
  claim (rightward(velocity, force) > 0.0)
    == ((rightward(velocity, offset) > 0.0) == (charge * balloon > 0))

  scaling_keeps_the_side(
    velocity,
    offset,
    falloff(max(offset.length(), 1.0)),
    F64(charge * balloon),
  )
}

proof fn scaling_keeps_the_side(velocity: Vector, offset: Vector, scale: F64, product: F64) {
  require is_within(velocity, 2000.0), is_within(offset, 1000.0)
  require 1e-5 <= scale <= 100.0, 5.0 <= product.abs() <= 45.0

  spec force = Vector { x: offset.x * scale, y: offset.y * scale } * product
  spec (before, after) = (rightward(velocity, offset), rightward(velocity, force))
  claim is_within(force, 5e6)
  claim if before >= 10.0 and product > 0.0 { after >= 4e-4 }
  claim if before >= 10.0 and product < 0.0 { after <= -4e-4 }
  claim if before <= -10.0 and product > 0.0 { after <= -4e-4 }
  claim if before <= -10.0 and product < 0.0 { after >= 4e-4 }
}

// A charge as it's written on the page, with a real minus sign.
pub fn signed(charge: Charge) -> Text {
  spec digit = "0123456789"[charge.abs()..charge.abs() + 1]
  claim if charge == 0 { result == "0" }
  claim if charge > 0 { result == "+" + digit }
  claim if charge < 0 { result == "−" + digit }

  if charge > 0 { "+{charge}" } else if charge < 0 { "−{-charge}" } else { "0" }
}

// Where a spark jumps to.
import ./charge { Charge }
import ./room { gap }
import ./thing { Thing }
import ./vector { Vector }

const reach_per_unit = 10.0

// The widest gap that a spark can cross.
pub fn reach(charge: Charge) -> F64 { F64(charge.abs()) * reach_per_unit }

// Whether a slipper at `point` could spark to this thing, if there were nothing nearer.
pub spec fn is_in_range(thing: Thing, point: Vector, charge: Charge) -> Bool {
  thing.conducts() and charge != 0 and gap(thing, point) <= F64(charge.abs()) * 10.0
}

// The position in `things` of the one that the slipper sparks to. The earlier one wins a tie.
pub fn target(things: [Thing], point: Vector, charge: Charge) -> Size? {
  claim (result is none) == every thing in things { not is_in_range(thing, point, charge) }
  claim if result is some(chosen) {
    chosen < things.size and is_in_range(things[chosen], point, charge) and every other in things {
      not (other.conducts() and gap(other, point) < gap(things[chosen], point))
    }
  }

  if charge == 0 { return none }
  var nearest: Size? = none
  for index, thing in things {
    if not (thing.conducts() and gap(thing, point) <= reach(charge)) { continue }
    if nearest is some(rival) and gap(things[rival], point) <= gap(thing, point) { continue }
    nearest = index
  }

  nearest
}

// A room of the toy house, seen from above.
import ./charge { Carpet }
import ./thing { Thing }
import ./vector { Vector }

pub const width = 960.0
pub const height = 600.0

// The rules treat the slipper as a disc.
pub const slipper_radius = 20.0
pub const mat_radius = 52.0

pub data Room {
  start: Vector,
  bed: Thing,
  things: List<Thing> = [],
  sock: Vector? = none,
  needs_doorknob: Bool = false,
}

// The middle of the bedside mat, which lies on the side of the bed that has more floor.
pub fn Room.mat(self) -> Vector {
  side = if @bed.at.x < width / 2.0 { 1.0 } else { -1.0 }
  @bed.at + Vector { x: side * (@bed.size.x / 2.0 + mat_radius) }
}

pub fn Room.is_on_mat(self, point: Vector) -> Bool { point.distance_to(@mat()) <= mat_radius }

// Where rugs overlap, the later one lies on top. The mat is cotton, and lies on top of them all.
pub fn Room.carpet_at(self, point: Vector) -> Carpet? {
  spec underfoot = @things.filter(it => it.kind is :wool | :nylon and it.covers(point))
  claim result
    == if @is_on_mat(point) or underfoot.is_empty() {
      none
    } else if underfoot[underfoot.size - 1].kind == :wool {
      some(Carpet.wool)
    } else {
      some(Carpet.nylon)
    }

  if @is_on_mat(point) { return none }
  for thing in reverse @things {
    if thing.kind.role is :rug(carpet) and thing.covers(point) { return carpet }
  }

  none
}

// The clear floor between a thing and a slipper that's at `point`.
pub fn gap(thing: Thing, point: Vector) -> F64 { thing.distance_to(point) - slipper_radius }

// A few points all over the floor, at the emptiest of which a new thing is put down.
pub fn drop_points() -> List<Vector> {
  List.filled_by(24, i => Vector { x: F64(180 + i % 6 * 120), y: F64(120 + i / 6 * 120) })
}

// The slipper counts as wide enough that even a sofa can't be put down on it.
pub fn Room.clearance_at(self, point: Vector) -> F64 {
  var least = min(point.distance_to(@start) - 130.0, point.distance_to(@mat()) - 100.0)
  for thing in [@bed] + @things { least = min(least, max(thing.distance_to(point), 0.0)) }
  least
}

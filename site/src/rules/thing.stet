// The things that furnish a room. Each is a box with rounded corners, which may make it a circle.
import ./charge { Carpet, Charge }
import ./vector { Vector }

// What a thing does to the slipper. It slides over a rug, and bounces off all the rest.
pub type Role = rug(Carpet) | balloon(Charge) | conductor | furniture

// `bounce` is the share of its speed that the slipper keeps when it hits one head on.
pub table Kind | label: Str      | role: Role   | width: F64 | height: F64 | corner: F64 | bounce: F64 {
  wool         | "wool rug"      | :rug(:wool)  | 220.0      | 160.0       | 0.0         | 0.0
  nylon        | "nylon rug"     | :rug(:nylon) | 220.0      | 160.0       | 0.0         | 0.0
  plus         | "plus balloon"  | :balloon(5)  | 56.0       | 56.0        | 28.0        | 0.4
  minus        | "minus balloon" | :balloon(-5) | 56.0       | 56.0        | 28.0        | 0.4
  doorknob     | "doorknob"      | :conductor   | 26.0       | 26.0        | 13.0        | 0.6
  radiator     | "radiator"      | :conductor   | 140.0      | 30.0        | 10.0        | 0.6
  bucket       | "bucket"        | :conductor   | 48.0       | 48.0        | 24.0        | 0.6
  robot        | "tin robot"     | :conductor   | 44.0       | 44.0        | 12.0        | 0.6
  cat          | "cat"           | :conductor   | 72.0       | 72.0        | 36.0        | 0.2
  bed          | "bed"           | :furniture   | 116.0      | 190.0       | 12.0        | 0.15
  sofa         | "sofa"          | :furniture   | 84.0       | 200.0       | 18.0        | 0.25
  shelf        | "bookshelf"     | :furniture   | 200.0      | 52.0        | 4.0         | 0.65
  chest        | "toy chest"     | :furniture   | 110.0      | 76.0        | 8.0         | 0.65
  plant        | "pot plant"     | :furniture   | 64.0       | 64.0        | 32.0        | 0.5
}

// `at` is its middle.
pub data Thing { kind: Kind, at: Vector, size: Vector }

// A thing of the usual size for its kind.
pub fn Thing.new(kind: Kind, x: F64, y: F64) -> Thing {
  Thing { kind, at: Vector { x, y }, size: Vector { x: kind.width, y: kind.height } }
}

pub fn Thing.sized(self, width: F64, height: F64) -> Thing {
  Thing { ..self, size: Vector { x: width, y: height } }
}

// The same thing after a quarter turn.
pub fn Thing.turned(self) -> Thing { @sized(@size.y, @size.x) }

pub fn Thing.conducts(self) -> Bool { @kind.role == :conductor }
pub fn Thing.is_solid(self) -> Bool { @kind.role is not :rug(_) }

// Cats and balloons stir, so they're painted in each frame, over all that stands still.
pub fn Thing.is_figure(self) -> Bool { @kind is :cat | :plus | :minus }

// A thing's outline is everywhere `corner` away from a plain box, its core. This is the way to
// `point` from the nearest part of that core.
pub fn Thing.offset_of(self, point: Vector) -> Vector {
  Vector {
    x: beyond(point.x - @at.x, @size.x / 2.0 - @kind.corner),
    y: beyond(point.y - @at.y, @size.y / 2.0 - @kind.corner),
  }
}

fn beyond(value: F64, limit: F64) -> F64 {
  if value > limit { value - limit } else if value < -limit { value + limit } else { 0.0 }
}

// How far `point` is outside the outline. It's zero or less for a point that's inside.
pub fn Thing.distance_to(self, point: Vector) -> F64 { @offset_of(point).length() - @kind.corner }

pub fn Thing.covers(self, point: Vector) -> Bool { @distance_to(point) <= 0.0 }

// The part of the outline that's nearest to a point outside it.
pub fn Thing.edge_nearest(self, point: Vector) -> Vector {
  point - @offset_of(point).with_length(@distance_to(point))
}

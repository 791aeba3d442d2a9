test "a round thing is measured from its rim" {
  bucket = Thing(:bucket, 100.0, 100.0)
  point = Vector { x: 160.0, y: 20.0 }
  expect bucket.distance_to(point) == 76.0
  expect bucket.edge_nearest(point).distance_to(Vector { x: 114.4, y: 80.8 }) < 1e-9
}

test "a long thing is measured from its nearest side, whichever way it's turned" {
  radiator = Thing(:radiator, 100.0, 100.0)
  expect radiator.distance_to(Vector { x: 150.0, y: 200.0 }) == 85.0
  expect radiator.distance_to(Vector { x: 0.0, y: 100.0 }) == 30.0
  expect radiator.turned().distance_to(Vector { x: 0.0, y: 100.0 }) == 85.0
}

test "a rug covers its corners, and nothing past them" {
  rug = Thing(:wool, 100.0, 100.0).sized(40.0, 20.0)
  expect rug.covers(Vector { x: 120.0, y: 90.0 })
  expect not rug.covers(Vector { x: 121.0, y: 100.0 })
  expect not rug.covers(Vector { x: 100.0, y: 89.0 })
}

test "metal and the cat conduct, and nothing else does" {
  conductors = Kind.all.filter(kind => Thing(kind, 0.0, 0.0).conducts())
  expect conductors == [:doorknob, :radiator, :bucket, :robot, :cat]
}

type Offset = Int where -300 <= it <= 300

// Points all round an outline, from its four arcs and the sides between them, under 1 apart.
fn outline_of(thing: Thing) -> List<Vector> {
  corner = thing.kind.corner
  (half_x, half_y) = (thing.size.x / 2.0 - corner, thing.size.y / 2.0 - corner)
  var points = List<Vector>()
  for (x, y) in [(1.0, 1.0), (1.0, -1.0), (-1.0, 1.0), (-1.0, -1.0)] {
    for step in 0..=120 {
      part = F64(step) / 120.0
      turn = (part * 90.0).to_radians()
      for (across, down) in [
        (half_x * part, half_y + corner),
        (half_x + corner, half_y * part),
        (half_x + corner * turn.cos(), half_y + corner * turn.sin()),
      ] {
        points.push(thing.at + Vector { x: x * across, y: y * down })
      }
    }
  }

  points
}

// The claims about sparks, rugs and bumps all take this measure on trust.
test "any thing is as far away as the nearest point of its outline" (
  is_turned: Bool,
  x: Offset,
  y: Offset,
) {
  point = Vector { x: F64(400 + x), y: F64(300 + y) }
  for kind in Kind.all {
    thing = if is_turned { Thing(kind, 400.0, 300.0).turned() } else { Thing(kind, 400.0, 300.0) }
    outline = outline_of(thing)
    nearest = outline.map(it => it.distance_to(point)).min() else panic("no outline")
    if not thing.covers(point) {
      expect thing.distance_to(point).is_near(nearest, 0.5)
      expect outline.any(it => it.distance_to(thing.edge_nearest(point)) <= 0.5)
    }

    // A point is inside if the outline goes past it both across and down.
    is_inside = outline.any(it => it.x - 400.0 >= F64(x.abs()) and it.y - 300.0 >= F64(y.abs()))
    if nearest > 1.0 { expect thing.covers(point) == is_inside }
  }
}

import ./thing { Kind }

const slipper = Vector { x: 400.0, y: 300.0 }

// A round thing with this much clear floor between it and the slipper, to its right or its left.
fn beside(kind: Kind, floor: F64, side: F64 = 1.0) -> Thing {
  Thing(kind, slipper.x + side * (20.0 + floor + kind.width / 2.0), slipper.y)
}

test "each unit of either kind reaches ten further" (charge: Charge) {
  if charge == 0 { return }
  furthest = F64(charge.abs() * 10)
  expect target([beside(:bucket, furthest)], slipper, charge) == 0
  expect target([beside(:bucket, furthest + 0.5)], slipper, charge) is none
}

test "an empty slipper doesn't spark, even when it touches metal" {
  expect target([beside(:bucket, 0.0)], slipper, 0) is none
}

test "the nearer edge gets the spark, though the other's middle is nearer" {
  things = [beside(:doorknob, 31.0), beside(:cat, 30.0, side: -1.0)]
  expect target(things, slipper, 9) == 1
  expect target(things.reversed(), slipper, 9) == 0
}

test "a tie makes one spark" {
  expect target([beside(:bucket, 30.0), beside(:cat, 30.0, side: -1.0)], slipper, 9) == 0
}

test "a spark passes over things that don't conduct" {
  things = [beside(:plant, 1.0), beside(:plus, 1.0), beside(:bucket, 80.0, side: -1.0)]
  expect target(things, slipper, -8) == 2
}

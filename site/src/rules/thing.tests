test "a round thing is measured from its rim" {
  bucket = Thing(:bucket, 100.0, 100.0)
  point = Vector { x: 160.0, y: 20.0 }
  expect bucket.distance_to(point) == 76.0
  expect bucket.edge_nearest(point).distance_to(Vector { x: 114.4, y: 80.8 }) < 1e-9
}

test "a long thing is measured from its nearest side, whichever way it's turned" {
  radiator = Thing(:radiator, 100.0, 100.0)
  expect radiator.distance_to(Vector { x: 150.0, y: 200.0 }) == 85.0
  expect radiator.distance_to(Vector { x: 0.0, y: 100.0 }) == 30.0
  expect radiator.turned().distance_to(Vector { x: 0.0, y: 100.0 }) == 85.0
}

test "a rug covers its corners, and nothing past them" {
  rug = Thing(:wool, 100.0, 100.0).sized(40.0, 20.0)
  expect rug.covers(Vector { x: 120.0, y: 90.0 })
  expect not rug.covers(Vector { x: 121.0, y: 100.0 })
  expect not rug.covers(Vector { x: 100.0, y: 89.0 })
}

test "metal and the cat conduct, and nothing else does" {
  conductors = Kind.all.filter(kind => Thing(kind, 0.0, 0.0).conducts())
  expect conductors == [:doorknob, :radiator, :bucket, :robot, :cat]
}

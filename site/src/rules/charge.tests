// Slides over each stretch of floor in turn, four units at a time.
fn charge_after(stretches: [(Carpet?, Int)]) -> Charge {
  var static = Static {}
  for (carpet, length) in stretches {
    for _ in 0..length by 4 { static = static.after_sliding(carpet, 4.0) }
  }

  static.charge
}

test "wool gives a plus for every 32 units of sliding, and nylon a minus" {
  expect charge_after([(:wool, 28)]) == 0
  expect charge_after([(:wool, 32)]) == 1
  expect charge_after([(:wool, 124)]) == 3
  expect charge_after([(:nylon, 128)]) == -4
}

test "bare boards keep the charge, and any part of a unit" {
  expect charge_after([(:wool, 80), (none, 500)]) == 2
  expect charge_after([(:wool, 80), (none, 500), (:wool, 16)]) == 3
}

test "nylon undoes wool, and then goes on to minus" {
  expect charge_after([(:wool, 96), (:nylon, 96)]) == 0
  expect charge_after([(:wool, 96), (:nylon, 160)]) == -2
}

test "a full slipper saves nothing up" {
  expect charge_after([(:wool, 640)]) == 9
  expect charge_after([(:wool, 640), (:nylon, 32)]) == 8
}

test "a push lies along the line from the balloon, and fades with distance" {
  // 200,000 × 2 × 5 / (50² + 2,500) is 400.
  near = push(2, 5, Vector { x: 30.0, y: -40.0 })
  expect near == Vector { x: 240.0, y: -320.0 }
  expect push(2, -5, Vector { x: 150.0 }).distance_to(Vector { x: -80.0 }) < 1e-9
  expect push(9, 5, Vector {}) == Vector {}
}

expect [signed(3), signed(0), signed(-9)] == ["+3", "0", "−9"]

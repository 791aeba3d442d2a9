fn room_with(bed_x: F64, things: [Thing]) -> Room {
  Room { start: Vector {}, bed: Thing(:bed, bed_x, 300.0), things }
}

test "the mat touches the side of the bed that faces the middle of the room" {
  expect room_with(900.0, []).mat() == Vector { x: 790.0, y: 300.0 }
  expect room_with(60.0, []).mat() == Vector { x: 170.0, y: 300.0 }
}

test "the mat reaches 52 from its middle, and no further" {
  room = room_with(900.0, [])
  expect room.is_on_mat(Vector { x: 738.0, y: 300.0 })
    and room.is_on_mat(Vector { x: 826.0, y: 337.0 })
  expect not room.is_on_mat(Vector { x: 737.9, y: 300.0 })
  expect not room.is_on_mat(Vector { x: 827.0, y: 337.0 })
}

test "the slipper rubs only on what's uppermost" {
  room = room_with(900.0, [Thing(:wool, 600.0, 300.0), Thing(:nylon, 750.0, 300.0)])
  carpets = [400.0, 500.0, 700.0, 790.0].map(x => room.carpet_at(Vector { x, y: 300.0 }))
  expect carpets == [none, some(:wool), some(:nylon), none]
}

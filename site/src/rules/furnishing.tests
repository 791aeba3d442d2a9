import ./basket { spot_near }
import ./vector { Vector }

test "however a room's pieces are laid and pinned, they come back so, and in no other room" (
  moves: List<(u8, u8, u8, Bool)>,
) {
  (fresh, other) = (Level.dairy.puzzle().basket, Level.loft.puzzle().basket)
  var furnishing = Furnishing {}, laid = fresh
  for (piece, x, y, is_turned) in moves {
    index = Size(piece % 3)
    spot =
      spot_near(Vector { x: F64(x) * 4.0, y: F64(y) * 2.5 }, laid.pieces[index].kind, is_turned)
    laid = if piece > 200 {
      laid.putting_back(index) catch _ { continue }
    } else if piece % 4 == 1 {
      laid.toggling_pin(index)
    } else {
      laid.laying(index, spot) catch _ { continue }
    }

    furnishing.record(:dairy, laid)
    read_back = json.decode<Furnishing>(json.encode(furnishing))
    expect read_back.restore(:dairy, fresh) == laid and read_back.restore(:loft, other) == other
  }
}

test "an edited save leaves a piece in the basket if its spot is forbidden, and adds none" {
  on_floor = some(Spot { x: 450, y: 300 })
  past_a_wall = some(Spot { x: Int.max_value(), y: 300 })
  spots = [past_a_wall, on_floor, on_floor, on_floor]
  furnishing = Furnishing { rooms: [Furnished { level: :loft, spots }] }
  restored = furnishing.restore(:loft, Level.loft.puzzle().basket)
  expect restored.pieces.map(piece => piece.spot) == [none, on_floor, none]
}

test "a save pins only the pieces that it has out, and an older one pins none" {
  start = `{"rooms":[{"level":"loft","spots":[null,{"x":380,"y":60},{"x":660,"y":360}]`
  for (more, is_pinned) in [
    ("", false),
    (`,"pins":[true]`, false),
    (`,"pins":[true,true,true,true]`, true),
  ] {
    furnishing = json.decode<Furnishing>(start + more + "}]}")
    restored = furnishing.restore(:loft, Level.loft.puzzle().basket)
    expect restored.spots() == [none, none, some(Spot { x: 660, y: 360 })]
    expect restored.pins() == [false, false, is_pinned]
  }
}

import ../testing/slides { ends_at, hint_in, judge }
import ./basket { spot_near }
import ./level { Building, Level }
import ./vector { Vector }

fn pinning_at(basket: Basket, index: Size, x: Int, y: Int) -> Basket {
  basket.laying(index, Spot { x, y }).toggling_pin(index)
}

test "a hint lays the other pieces round one that's pinned, if its shove still delivers" {
  hint = hint_in(:loft).around_pins(pinning_at(Level.loft.puzzle().basket, 2, 660, 360))
    else panic("no hint")

  expect hint.basket.spots()
    == [(200, 390), (270, 260), (660, 360)].map(((x, y)) => some(Spot { x, y }))
  expect hint.basket.pins() == [false, false, true]
  expect hint.shove == Shove { bearing: 58, strength: 28 }
  expect ends_at(hint.basket.room(), hint.shove, 788.0, 302.0, 7)
}

test "there's no hint if a pinned piece spoils its shove, or is in the way of another's spot" {
  (x, y) = each((850, 60), (280, 260))
  basket = pinning_at(pinning_at(Level.loft.puzzle().basket, 0, 200, 390), 2, x, y)
  expect hint_in(:loft).around_pins(basket) is none
  expect hint_in(:loft).strays_in(basket) == [:minus]
}

test "pieces that lie on each other's spots aren't in a hint's way" {
  fresh = Level.loft.puzzle().basket
  swapped = fresh.laying(1, Spot { x: 650, y: 360 }).laying(2, Spot { x: 270, y: 260 })
  expect hint_in(:loft).around_pins(swapped) == hint_in(:loft)
}

test "every room gives its usual hint while nothing is pinned" {
  for level in Level.all {
    expect hint_in(level).around_pins(level.puzzle().basket) == hint_in(level)
  }
}

// The hint's room with the pinned pieces in place of its own, made with no help from a basket.
fn room_round_pins(level: Level, basket: Basket) -> Room {
  var things = level.blueprint().answer
  for index, piece in basket.pieces {
    if piece.is_pinned and piece.thing() is some(thing) { things[index] = thing }
  }

  Room { ..level.room(), things: level.room().things + things }
}

fn do_pieces_overlap(place: Room, count: Size) -> Bool {
  round = place.things[place.things.size - count..].filter(thing => thing.is_solid())
  round.size == 2 and round[0].at.distance_to(round[1].at) < round.sum(it => it.kind.corner)
}

test "a hint is refused only where it can't work, and never once the pieces it names are loose" (
  room: u8,
  moves: List<(u8, i8, i8, Bool)>,
) {
  level = Building.cottage.levels()[room % 6]
  usual = hint_in(level)
  var basket = usual.basket
  for (piece, across, down, is_turned) in moves {
    index = Size(piece % basket.pieces.size)
    from = level.blueprint().answer[index]
    to = from.at + Vector { x: F64(across), y: F64(down) } * F64(piece % 4)
    basket = basket.laying(
      index,
      spot_near(to, from.kind, is_turned and not from.is_solid()),
    ) catch _ {
      basket
    }

    if piece % 5 < 3 { basket = basket.toggling_pin(index) }
  }

  place = room_round_pins(level, basket)
  works = not do_pieces_overlap(place, basket.pieces.size)
    and judge(place, level.blueprint().shove) == :delivered

  expect usual.around_pins(basket).map(hint => hint.basket.room())
    == if works { some(place) } else { none }

  strays = usual.strays_in(basket)
  for index, piece in copy basket.pieces {
    if strays.has(piece.kind) { basket = basket.toggling_pin(index) }
  }

  expect usual.around_pins(basket)?.basket.room() == usual.basket.room()
}

import ../testing/slides { hint_in, judge }
import ./basket { Spot }
import ./level { Building, Level }
import ./shove { Shove }
import ./slide { trail_of }
import ./verdict { Star, Verdict, stars_for, verdict_on }

const levels = Building.cottage.levels()

test "the six baskets grow from one piece to three, and use all five kinds" {
  expect levels.map(level => Int(level) + 1) == [13, 14, 15, 16, 17, 18]
  expect levels.map(level => level.puzzle().basket.pieces.size) == [1, 1, 2, 2, 3, 3]
  expect Set.of(levels.flat_map(level => level.blueprint().answer.map(piece => piece.kind))).size
    == 5
  expect Building.house.levels().all(level => level.blueprint().answer.is_empty())
}

test "no shove at all delivers with every piece left in the basket" {
  set_time_limit(300s)
  place = each(levels).puzzle().basket.room()
  for bearing in 0..360 {
    for strength in 1..=100 {
      trail = trail_of(place, Shove { bearing, strength })
      expect verdict_on(place, trail) is not :delivered | :never_stopped
    }
  }
}

test "each hint needs all of its pieces" {
  hint = hint_in(each(levels))
  for one, _ in hint.basket.pieces {
    for another, _ in hint.basket.pieces {
      without = hint.basket.putting_back(one).putting_back(another)
      expect judge(without.room(), hint.shove) != :delivered
    }
  }
}

test "each hint still works with one piece 10 off, across or down" {
  hint = hint_in(each(levels))
  for index, piece in hint.basket.pieces {
    spot = piece.spot else panic("not laid")
    for (across, down) in [(-10, 0), (10, 0), (0, -10), (0, 10)] {
      moved = hint.basket.laying(index, Spot { ..spot, x: spot.x + across, y: spot.y + down })
      expect judge(moved.room(), hint.shove) == :delivered
    }
  }
}

// The stars for a shove, with the pieces on these spots, which have to be allowed.
fn stars_with(level: Level, spots: [(Int, Int)], bearing: Int, strength: Int) -> List<Star> {
  var laid = level.puzzle().basket
  for index, (x, y) in spots { laid = laid.laying(index, Spot { x, y }) }
  stars_for(laid.room(), trail_of(laid.room(), Shove { bearing, strength }))
}

test "every moon can be stopped on" {
  expect stars_with(:porch, [(590, 400)], 77, 47).has(:neatness)
  expect stars_with(:scullery, [(430, 360)], 108, 53).has(:neatness)
  expect stars_with(:snug, [(560, 260), (370, 400)], 247, 52).has(:neatness)
  expect stars_with(:pantry, [(260, 470), (710, 500)], 92, 68).has(:neatness)
  expect stars_with(:dairy, [(230, 340), (550, 140), (550, 450)], 36, 98).has(:neatness)
  expect stars_with(:loft, [(200, 390), (270, 260), (650, 360)], 43, 74).has(:neatness)
}

test "every sock can be brought, but not by the hint" {
  expect stars_with(:porch, [(640, 330)], 68, 41).has(:sock)
  expect stars_with(:scullery, [(540, 350)], 125, 61).has(:sock)
  expect stars_with(:snug, [(620, 210), (320, 470)], 240, 62).has(:sock)
  expect stars_with(:pantry, [(260, 470), (710, 500)], 92, 68).has(:sock)
  expect stars_with(:dairy, [(230, 340), (660, 130), (530, 320)], 41, 97).has(:sock)
  expect stars_with(:loft, [(220, 410), (380, 200), (660, 340)], 55, 88).has(:sock)
  for hint in levels.map(hint_in) {
    expect stars_for(hint.basket.room(), trail_of(hint.basket.room(), hint.shove)) == [:delivery]
  }
}

test "what a cottage lesson says will save the slide really does" {
  for (level, piece, verdict) in [
    (Level.scullery, 0, Verdict.cat_zapped),
    (Level.pantry, 1, Verdict.cat_zapped),
    (Level.dairy, 1, Verdict.off_the_mat),
  ] {
    expect judge(hint_in(level).basket.putting_back(piece).room(), level.blueprint().shove)
      == verdict
  }
}

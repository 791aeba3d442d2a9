import ../testing/rooms { builders_shove }
import ../testing/slides { ends_at, judge }
import ./shove { Shove }

// The room that the link `gift` gives a friend, with its wool, balloon and bucket in the basket.
fn gift_basket() -> Basket {
  own = Room {
    start: Vector { x: 110.0, y: 470.0 },
    bed: Thing(:bed, 896.0, 190.0),
    things: [Thing(:nylon, 600.0, 190.0), Thing(:cat, 250.0, 170.0)],
  }

  Basket(own, [:wool, :minus, :bucket])
}

test "a piece does nothing in the basket, and acts like any thing of its kind on the floor" {
  expect ends_at(gift_basket().room(), builders_shove, 910.0, 409.0, 0)
  with_wool = gift_basket().laying(0, Spot { x: 290, y: 450 })
  expect ends_at(with_wool.room(), builders_shove, 910.0, 409.0, 6)

  whole = with_wool.laying(2, Spot { x: 780, y: 480 }).laying(1, Spot { x: 470, y: 340 })
  expect ends_at(whole.room(), builders_shove, 787.0, 218.0, 6)
  turned = whole.laying(0, Spot { x: 290, y: 450, is_turned: true })
  expect ends_at(turned.room(), builders_shove, 816.0, 227.0, 5)
  expect judge(turned.room(), builders_shove) == :delivered
  expect whole.putting_back(1).putting_back(2) == with_wool
}

test "a rug lies over the room's own" {
  shove = Shove { bearing: 60, strength: 40 }
  expect ends_at(gift_basket().room(), shove, 663.0, 151.0, -6)
  expect ends_at(gift_basket().laying(0, Spot { x: 600, y: 190 }).room(), shove, 663.0, 151.0, 6)
}

test "a rug lies over any that's earlier in the basket, whichever was laid first" {
  (first, second) = each((0, 1), (1, 0))
  spot = Spot { x: 400, y: 400 }
  basket = Basket(gift_basket().own, [:nylon, :wool]).laying(first, spot).laying(second, spot)
  expect basket.room().carpet_at(Vector { x: 400.0, y: 400.0 }) == :wool
}

test "a balloon may touch the ring round the mat or something solid, but not the slipper" {
  basket = gift_basket().laying(2, Spot { x: 780, y: 480 })
  for (allowed, refused, y, obstacle) in [
    (646, 647, 190, Obstacle.mat),
    (314, 313, 170, Obstacle.solid(:cat)),
    (160, 159, 470, Obstacle.slipper),
    (728, 729, 480, Obstacle.solid(:bucket)),
    (28, 27, 300, Obstacle.wall),
  ] {
    expect basket.laying(1, Spot { x: allowed, y }).pieces[1].spot == Spot { x: allowed, y }
    expect basket.obstacle_at(1, Spot { x: refused, y }) == obstacle
  }

  expect basket.laying(1, Spot { x: 920, y: 312 }) fails Refusal { obstacle: :solid(:bed), .. }
}

test "a piece that's moved past a wall stops at it, on whole numbers" {
  expect spot_near(Vector { x: 5.0, y: 300.4 }, :minus, false) == Spot { x: 28, y: 300 }
  expect spot_near(Vector { x: 2000.0, y: -9.0 }, :wool, false) == Spot { x: 850, y: 80 }
  expect spot_near(Vector { x: 2000.0, y: -9.0 }, :wool, true)
    == Spot { x: 880, y: 110, is_turned: true }
}

// Where that basket's balloon may lie, in whole numbers and without the game's geometry.
fn may_balloon_lie(x: Int, y: Int, bucket: Spot) -> Bool {
  (beside_bed, past_bed) = (max((x - 896).abs() - 46, 0), max((y - 190).abs() - 83, 0))
  28 <= x <= 932
    and 28 <= y <= 572
    and (x - 110).pow(2) + (y - 470).pow(2) > 49 * 49
    and (x - 786).pow(2) + (y - 190).pow(2) >= 140 * 140
    and (x - 250).pow(2) + (y - 170).pow(2) >= 64 * 64
    and (x - bucket.x).pow(2) + (y - bucket.y).pow(2) >= 52 * 52
    and beside_bed.pow(2) + past_bed.pow(2) >= 40 * 40
}

test "at every spot in the room, a balloon is allowed just if a plain model says so" {
  set_time_limit(120s)
  bucket = Spot { x: 600, y: 200 }
  basket = gift_basket().laying(0, Spot { x: 400, y: 400 }).laying(2, bucket)
  for x in 0..=960 {
    for y in 0..=600 {
      expect (basket.obstacle_at(1, Spot { x, y }) is none) == may_balloon_lie(x, y, bucket)
    }
  }
}

test "pieces that are taken out don't land on each other" (kind: Portable) {
  var basket = Basket(gift_basket().own, [kind, kind, kind])
  for index in 0..3 { basket = basket.taking_out(index) else panic("no room") }
  out = basket.out()
  expect every i, thing in out { out[..i].all(other => not other.covers(thing.at)) }
}

test "a crowded room's only spot is found, and then there's none for the next piece" {
  set_time_limit(120s)

  // This leaves a gap of 56 by 56 in the bottom right corner.
  things = [
    Thing(:shelf, 452.0, 572.0).sized(904.0, 400.0),
    Thing(:shelf, 480.0, 272.0).sized(2000.0, 544.0),
  ]

  one_out = Basket(Room { ..gift_basket().own, things }, [:plus, :bucket]).taking_out(0)
  expect one_out?.pieces[0].spot == Spot { x: 932, y: 572 }
  expect one_out?.taking_out(1) is none
}

test "a press takes the piece on top, and none through the cat, the slipper or the mat" {
  rugs = Basket(gift_basket().own, [:wool, :plus, :nylon])
  basket = rugs.laying(0, Spot { x: 200, y: 200 }).laying(2, Spot { x: 200, y: 300 })
  points = [(150.0, 150.0), (150.0, 250.0), (250.0, 170.0), (600.0, 190.0), (500.0, 500.0)]
  expect points.map(((x, y)) => basket.piece_at(Vector { x, y }))
    == [some(Size(0)), some(2), none, none, none]

  for (x, y) in [(110, 470), (786, 190)] {
    expect rugs.laying(0, Spot { x, y }).piece_at(Vector { x: F64(x), y: F64(y) }) is none
  }
}

test "a pinned piece can't be moved, turned or put back until it's unpinned, and the others can" {
  spot = Spot { x: 290, y: 450 }
  laid = gift_basket().laying(0, spot)
  pinned = laid.toggling_pin(0)
  expect pinned.pins() == [true, false, false] and pinned.room() == laid.room()
  expect pinned.laying(0, Spot { ..spot, x: 300 }) fails Refusal { obstacle: :pin, .. }
  expect pinned.laying(0, Spot { ..spot, is_turned: true }) fails Refusal { obstacle: :pin, .. }
  expect pinned.putting_back(0) fails Refusal { obstacle: :pin, .. }
  expect pinned.laying(1, spot).putting_back(1) == pinned and pinned.toggling_pin(0) == laid
}

test "each tag names the thing that wears it, whichever pieces are still in the basket" {
  basket = gift_basket().laying(2, Spot { x: 780, y: 480 }).laying(0, Spot { x: 290, y: 450 })
  expect basket.toggling_pin(2)
      .tags()
      .map(it => (basket.room().things[it.thing].kind, it.is_pinned))
    == [(Kind.wool, false), (Kind.bucket, true)]
}

expect gift_basket().toggling_pin(1) == gift_basket()

test "a press takes no pinned piece, nor any that's under one" {
  spots = [Spot { x: 400, y: 400 }, Spot { x: 500, y: 400 }, Spot { x: 550, y: 400 }]
  var basket = Basket(gift_basket().own, [:wool, :nylon, :plus])
  for index, spot in spots { basket = basket.laying(index, spot) }
  points = [320.0, 450.0, 550.0].map(x => Vector { x, y: 400.0 })
  expect points.map(it => basket.toggling_pin(1).piece_at(it)) == [some(Size(0)), none, some(2)]
  expect points.map(it => basket.toggling_pin(2).piece_at(it)) == [some(Size(0)), some(1), none]
}

import ../testing/rooms { test_room }
import ../testing/slides { end_of, slide_right }
import ./thing { Kind, Thing }

// Sliding across this gives five units.
fn rug(kind: Kind) -> Thing { Thing(kind, 240.0, 200.0).sized(176.0, 100.0) }

test "on bare boards, each step of strength carries the slipper sixteen further" {
  for strength in [1, 10, 50] {
    end = end_of(slide_right([], strength))
    expect end.at.distance_to(Vector { x: 100.0 + F64(strength * 16), y: 200.0 }) < 3.0
    expect end.charge == 0
  }
}

test "a wall sends it back with seven tenths of its speed" {
  // It has 1,600 − 840 left to go at the wall, and 0.7² of that is 372.
  expect end_of(slide_right([], 100)).at.x.is_near(940.0 - 372.0, 5.0)
}

test "it curves toward an opposite balloon, and away from a like one" {
  for (carpet, like, opposite) in [(Kind.wool, Kind.plus, Kind.minus), (:nylon, :minus, :plus)] {
    expect end_of(slide_right([rug(carpet), Thing(opposite, 500.0, 400.0)], 40)).at.y > 240.0
    expect end_of(slide_right([rug(carpet), Thing(like, 500.0, 400.0)], 40)).at.y < 160.0
  }
}

test "a balloon does nothing to an empty slipper" {
  expect slide_right([Thing(:plus, 500.0, 260.0)], 40) == slide_right([], 40)
}

test "a slipper that a balloon turns back doesn't stop at the turn" {
  trail = slide_right([rug(:wool), Thing(:plus, 600.0, 200.0)], 45)
  furthest = trail.map(mark => mark.at.x).max() else 0.0
  expect end_of(trail).at.x < furthest - 20.0
}

test "a spark empties the slipper, and from there its path is straight" {
  things = [rug(:wool), Thing(:minus, 560.0, 400.0), Thing(:bucket, 480.0, 130.0)]
  trail = slide_right(things, 45)
  zap = trail.find_where(mark => mark.spark is not none) else panic("no spark")
  expect trail[zap].spark == Spark { target: 2, charge: 5 }
  expect trail[zap].at.y > 201.0 and trail[zap..].all(mark => mark.charge == 0)

  heading = (trail[zap + 1].at - trail[zap].at).angle()
  expect (end_of(trail).at - trail[zap].at).angle().is_near(heading, 1e-9)
}

test "a spark takes the part of a unit too" {
  // The first rug gives a unit and 24 over. The second is 24 long, so it needs that part.
  (carpet, unit) = each((Kind.wool, 1), (Kind.nylon, -1))
  rugs = [
    Thing(carpet, 200.0, 200.0).sized(56.0, 100.0),
    Thing(carpet, 500.0, 200.0).sized(24.0, 100.0),
  ]

  expect end_of(slide_right(rugs, 40)).charge == 2 * unit
  zapped = slide_right(rugs + [Thing(:bucket, 350.0, 250.0)], 40)
  expect zapped.filter_map(mark => mark.spark?.charge) == [unit] and end_of(zapped).charge == 0
}

test "the sock clings only to a slipper that's charged" {
  sock = Vector { x: 500.0, y: 230.0 }
  shove = Shove { bearing: 90, strength: 40 }
  expect end_of(trail_of(Room { ..test_room([rug(:nylon)]), sock }, shove)).has_sock
  expect not end_of(trail_of(Room { ..test_room([]), sock }, shove)).has_sock
}

type Column = Int where 2 <= it <= 9
type Row = Int where 0 <= it <= 6

fn scattered(places: [(Kind, Column, Row)]) -> List<Thing> {
  places.map(((kind, column, row)) => Thing(kind, F64(column * 100), F64(row * 100)))
}

test "in any clutter, the slipper stays in the room" (
  places: List<(Kind, Column, Row)>,
  shove: Shove,
) {
  for mark in trail_of(test_room(scattered(places[..min(places.size, 12)])), shove) {
    expect 20.0 <= mark.at.x <= 940.0 and 20.0 <= mark.at.y <= 580.0
  }
}

// A tick gives one unit at most, so the charge would lag behind a slipper that went further.
test "in any clutter, no tick carries it as far as a unit takes" (
  places: List<(Kind, Column, Row)>,
  shove: Shove,
) {
  trail = trail_of(test_room([rug(:wool)] + scattered(places[..min(places.size, 23)])), shove)
  expect every i in 1..trail.size { trail[i].at.distance_to(trail[i - 1].at) < 32.0 }
}

// The proofs about curves take this limit on speed for granted, and say nothing of bounces.
test "in any clutter, it keeps to a likely speed and never sinks into anything solid" (
  places: List<(Kind, Column, Row)>,
  shove: Shove,
) {
  place = test_room([rug(:wool)] + scattered(places[..min(places.size, 23)]))
  solids = [place.bed] + place.things.filter(it => it.is_solid())
  if solids.any(it => room.gap(it, place.start) < 0.0) { return }
  for mark in trail_of(place, shove) {
    expect mark.velocity.length() < 2000.0
    expect solids.all(it => not it.covers(mark.at))
  }
}

test "a solid thing sends it back with its own share of the speed" {
  (kinds, share): (List<Kind>, F64) = each(
    ([:bed], 0.15),
    ([:cat], 0.2),
    ([:sofa], 0.25),
    ([:plus, :minus], 0.4),
    ([:plant], 0.5),
    ([:doorknob, :radiator, :bucket, :robot], 0.6),
    ([:shelf, :chest], 0.65),
  )

  kind = each(kinds)
  thing = Thing(kind, 500.0, 200.0)
  trail = slide_right([thing], 60)
  hit = trail.find_where(mark => mark.bump is not none) else panic("no bump")
  arriving = trail[hit - 1].velocity.x - 150.0 / 120.0
  expect trail[hit].bump?.struck == [0] and trail[hit].velocity.x.is_near(-share * arriving, 1e-9)
  expect trail[hit].at.x.is_near(500.0 - kind.width / 2.0 - 20.0, 1e-9)
}

test "a glancing blow keeps the speed along the wall" {
  trail = trail_of(test_room([]), Shove { bearing: 45, strength: 60 })
  hit = trail.find_where(mark => mark.bump is not none) else panic("no bump")
  (before, after) = (trail[hit - 1].velocity, trail[hit].velocity)
  expect after.x.is_near(before.x, 1.0) and after.y.is_near(-0.7 * before.y, 1.0)
}

// This is `a_balloon_curves_the_path` on real slides, to show that they meet its conditions.
test "it curves the right way in every tick that it spends passing a balloon" {
  (carpet, kind) = (each(Kind.wool, Kind.nylon), each(Kind.plus, Kind.minus))
  balloon = Thing(kind, 500.0, 400.0)
  trail = slide_right([rug(carpet), balloon], 40)
  charged = trail.find_where(mark => mark.charge != 0) else panic("no charge")
  for i in charged..charged + 100 {
    (before, after) = (trail[i].velocity, trail[i + 1].velocity)
    right = Vector { x: -before.y, y: before.x }
    expect trail[i + 1].bump is none and after.length() >= 1.0
    expect right.dot(balloon.at - trail[i].at) >= 10.0
    expect (right.dot(after) > 0.0) == ((carpet == :wool) == (kind == :minus))
  }
}

// This works out the charge from the path alone, as a physicist would. Friction acts along the
// path, so whatever bends it is the balloon.
test "the charge on each mark is the one that bent the path there" {
  shove = Shove { bearing: each(70, 85, 100), strength: each(45, 90) }
  balloon = Thing(:minus, 520.0, 330.0)
  nylon = Thing(:nylon, 640.0, 200.0).sized(320.0, 400.0)
  place = test_room([rug(:wool), nylon, balloon, Thing(:bucket, 700.0, 60.0)])
  trail = trail_of(place, shove)
  var checked = 0
  for i in 1..trail.size - 1 {
    (before, mark, after) = (trail[i - 1], trail[i], trail[i + 1])
    (step, next_step) = (mark.at - before.at, after.at - mark.at)
    if mark.bump is not none or after.bump is not none or next_step.length() < 0.5 { continue }

    sideways = Vector { x: -next_step.y, y: next_step.x }.with_length(1.0)
    bend = -step.dot(sideways) * 120.0 * 120.0
    away = mark.at - balloon.at
    per_unit = away.with_length(1.0).dot(sideways) * -1e6 / (away.dot(away) + 2500.0)
    expect bend.is_near(per_unit * F64(mark.charge), 1e-4)
    if mark.charge != 0 { checked += 1 }
  }

  expect checked > 20
}

test "a slipper that would never stop is cut off after twenty seconds" {
  // A heap of balloons pulls harder than the floor holds, so it goes round and round them.
  trail = slide_right([rug(:wool)] + List.filled(8, Thing(:minus, 500.0, 260.0)), 40)
  expect F64(trail.size - 1) / F64(ticks_per_second) == 20.0
  expect end_of(trail).at.distance_to(trail[trail.size - 2].at) > 1.0
}

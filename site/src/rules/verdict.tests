import math { tau }
import random { Rng }
import ../testing/rooms { cat_and_chest, room_in, whirl }
import ../testing/slides { ends_at, judge }
import ./level { Level }
import ./shove { Shove, Strength }
import ./thing { Thing }
import ./vector { Vector }

// The mat is centered on (790, 100), straight ahead of the slipper. A strength of 51 stops on its
// middle, since the 178 that's left at its edge is cut to 51 by the shag.
fn runway(things: [Thing]) -> Room {
  Room { start: Vector { x: 100.0, y: 100.0 }, bed: Thing(:bed, 900.0, 100.0), things }
}

fn ahead(strength: Strength) -> Shove { Shove { bearing: 90, strength } }

// Sliding across this gives five units, which reach 50.
const wool = Thing(:wool, 240.0, 100.0).sized(176.0, 100.0)

test "the slipper has to stop on the mat" {
  expect judge(runway([]), ahead(39)) == :off_the_mat
  expect judge(runway([]), ahead(41)) == :delivered
}

test "the cat mustn't be zapped, even by a slipper that goes on to the mat" {
  expect judge(runway([wool, Thing(:cat, 500.0, 205.0)]), ahead(51)) == :cat_zapped
  expect judge(runway([wool, Thing(:cat, 500.0, 207.0)]), ahead(51)) == :delivered
}

test "an empty slipper may pass close to the cat, but mustn't touch it" {
  expect judge(runway([Thing(:cat, 500.0, 158.0)]), ahead(51)) == :delivered
  expect judge(runway([Thing(:cat, 500.0, 155.0)]), ahead(51)) == :cat_bumped
}

test "metal that's nearer takes the spark, and spares the cat" {
  things = [wool, Thing(:cat, 500.0, 205.0), Thing(:radiator, 500.0, 35.0)]
  expect judge(runway(things), ahead(51)) == :delivered
}

test "a room that asks for the doorknob takes no other metal in its place" {
  for (metal, expected) in [(Kind.doorknob, Verdict.delivered), (:bucket, :doorknob_missed)] {
    place = Room { ..runway([wool, Thing(metal, 500.0, 20.0)]), needs_doorknob: true }
    expect judge(place, ahead(51)) == expected
  }
}

test "neatness and the sock each add a star, but only to a delivery" {
  place = Room { ..runway([wool]), sock: Vector { x: 500.0, y: 110.0 } }
  expect stars_for(place, trail_of(place, ahead(51))) == [:delivery, :neatness, :sock]
  expect stars_for(place, trail_of(place, ahead(42))) == [:delivery, :sock]
  expect stars_for(place, trail_of(place, ahead(35))) == []
  expect stars_for(runway([]), trail_of(runway([]), ahead(51))) == [:delivery, :neatness]
}

test "a slide that's cut off never stopped, on the mat or off it, and with a doorknob or not" {
  (bearing, from_the_mat) = each((141, 45.0), (138, 119.0))
  place = Room { ..room_in(whirl), needs_doorknob: each(false, true) }
  trail = trail_of(place, Shove { bearing, strength: 89 })
  expect trail[2400].at.distance_to(place.mat()).is_near(from_the_mat, 1.0)
  expect verdict_on(place, trail) == :never_stopped and stars_for(place, trail) == []
}

test "a bumped cat is still the reason, in a slide that's cut off" {
  place = room_in(whirl.replace("cat.206.127", "cat.310.470"))
  trail = trail_of(place, Shove { bearing: 35, strength: 89 })
  expect not has_stopped(trail) and verdict_on(place, trail) == :cat_bumped
}

test "a slipper that comes to rest on the very last tick has stopped" {
  (still_ticks, expected) = each((12, Verdict.delivered), (11, Verdict.never_stopped))
  trail = List.filled_by(2401, tick => Mark {
    at: Vector { x: 790.0 - 0.25 * F64(max(2400 - still_ticks - tick, 0)), y: 100.0 },
  })

  expect verdict_on(runway([]), trail) == expected
}

test "a slipper that's slow for long enough has stopped, though a balloon is still pushing it" {
  place = Level.bedroom.room()
  trail = trail_of(place, Shove { bearing: 337, strength: 75 })
  expect trail.size - 1 == 519 and trail[519].charge == 9
  expect trail[519].at.distance_to(Vector { x: 276.0, y: 326.0 }) < 1.0
  expect verdict_on(place, trail) == :off_the_mat
}

test "a bounce off the cat and a chest at once bumps the cat, whichever was added first" {
  place = room_in(each(cat_and_chest, "281.93_442.288_896.300_chest.281.223_cat.300.300"))
  expect judge(place, Shove { bearing: 281, strength: each(91..=95) }) == :cat_bumped
}

test "that slipper goes where it always did, and one that meets only the chest is delivered" {
  place = room_in(cat_and_chest)
  expect ends_at(place, Shove { bearing: 281, strength: 93 }, 737.0, 288.0, 0)
  shove = Shove { bearing: 288, strength: 80 }
  expect judge(place, shove) == :delivered and ends_at(place, shove, 769.0, 302.0, 0)
}

test "a bounce off the cat and a bucket at once bumps the cat" {
  place = room_in("148.74_198.219_896.300_cat.300.300_bucket.248.333")
  expect judge(place, Shove { bearing: 148, strength: 74 }) == :cat_bumped
}

// A slipper that's shoved into the crook between a cat and something solid, which may be another
// cat, in a room that may have a wall close behind them.
fn crook(edit rng: Rng) -> (Room, Shove) {
  cat = Thing(:cat, 300.0, if rng.chance(0.2) { 60.0 } else { 300.0 })
  kind = rng.choice(Kind.all.filter(it => it.role is not :rug(_))) else panic("no kinds")
  way = Vector.at_angle(rng.float() * tau)
  clearance = 30.0 + rng.float() * 20.0
  var neighbor = Thing(kind, cat.at.x, cat.at.y)
  while neighbor.distance_to(cat.at) < clearance { neighbor.at += way }

  var things: List<Thing> = [cat, neighbor]
  rng.shuffle(edit things)
  start = cat.at + way * 45.0 + Vector { x: -way.y, y: way.x } * 150.0
  toward = (cat.at + way * (30.0 + rng.float() * 30.0) - start) * (1.0 + rng.float() * 0.6)
  (Room { ..runway(things), start }, Shove.from_pull(toward * -1.0) else panic("no pull"))
}

fn path_in(place: Room, shove: Shove) -> List<Vector> {
  trail_of(place, shove).map(mark => mark.at)
}

// With no carpet there's no charge, so a cat can change the path only by being hit.
test "the cat is bumped just if it changed the slipper's path, or a tick ended within 1 of it" {
  set_time_limit(120s)
  var rng = random.new(1)
  var by_path_alone = 0, spared = 0
  for _ in 0..20000 {
    (place, shove) = crook(edit rng)
    path = path_in(place, shove)
    no_cats = Room { ..place, things: place.things.filter(it => it.kind != :cat) }
    is_turned = path != path_in(no_cats, shove)
    is_near = place.things.any(it => it.kind == :cat and path.any(at => it.distance_to(at) < 21.0))
    expect (judge(place, shove) == :cat_bumped) == (is_turned or is_near)
    if is_turned and not is_near { by_path_alone += 1 }
    if not is_turned and not is_near { spared += 1 }
  }

  expect by_path_alone >= 10 and spared >= 10
}

import ./shove { Shove, Strength }
import ./thing { Thing }
import ./vector { Vector }

// The mat is centered on (790, 100), straight ahead of the slipper. A strength of 51 stops on its
// middle, since the 178 that's left at its edge is cut to 51 by the shag.
fn corridor(things: [Thing]) -> Room {
  Room { start: Vector { x: 100.0, y: 100.0 }, bed: Thing(:bed, 900.0, 100.0), things }
}

fn shoved(place: Room, strength: Strength) -> Trail {
  slide.trail_of(place, Shove { bearing: 90, strength })
}

fn judge(place: Room, strength: Strength = 51) -> Verdict {
  verdict_on(place, shoved(place, strength))
}

// Sliding across this gives five units, which reach 50.
const wool = Thing(:wool, 240.0, 100.0).sized(176.0, 100.0)

test "the slipper has to stop on the mat" {
  expect judge(corridor([]), strength: 39) == :off_the_mat
  expect judge(corridor([]), strength: 41) == :delivered
}

test "the cat mustn't be zapped, even by a slipper that goes on to the mat" {
  expect judge(corridor([wool, Thing(:cat, 500.0, 205.0)])) == :cat_zapped
  expect judge(corridor([wool, Thing(:cat, 500.0, 207.0)])) == :delivered
}

test "an empty slipper may pass close to the cat, but mustn't touch it" {
  expect judge(corridor([Thing(:cat, 500.0, 158.0)])) == :delivered
  expect judge(corridor([Thing(:cat, 500.0, 155.0)])) == :cat_bumped
}

test "metal that's nearer takes the spark, and spares the cat" {
  things = [wool, Thing(:cat, 500.0, 205.0), Thing(:radiator, 500.0, 35.0)]
  expect judge(corridor(things)) == :delivered
}

test "a room that asks for the doorknob takes no other metal in its place" {
  for (metal, expected) in [(Kind.doorknob, Verdict.delivered), (:bucket, :doorknob_missed)] {
    place = Room { ..corridor([wool, Thing(metal, 500.0, 20.0)]), needs_doorknob: true }
    expect judge(place) == expected
  }
}

test "neatness and the sock each add a star, but only to a delivery" {
  place = Room { ..corridor([wool]), sock: Vector { x: 500.0, y: 110.0 } }
  expect stars_for(place, shoved(place, 51)) == [:delivery, :neatness, :sock]
  expect stars_for(place, shoved(place, 42)) == [:delivery, :sock]
  expect stars_for(place, shoved(place, 35)) == []
  expect stars_for(corridor([]), shoved(corridor([]), 51)) == [:delivery, :neatness]
}

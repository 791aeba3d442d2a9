import ../rules/level { Level }
import ../rules/shove { Shove }
import ../rules/slide { Spark, trail_of }
import ../testing/rooms { design_in, whirl }

// This tries every point of a grid, half a unit apart.
fn has_free_spot(home: Vector, earlier: [Vector]) -> Bool {
  near = earlier.filter(other => other.distance_to(home) < 90.0)
  for across in -120..=120 {
    for down in -120..=120 {
      if across * across + down * down >= 120 * 120 { continue }
      spot = home + Vector { x: F64(across), y: F64(down) } / 2.0
      is_inside = 13.0 < spot.x < 947.0 and 13.0 < spot.y < 587.0
      if is_inside and near.all(other => other.distance_to(spot) > 26.0) { return true }
    }
  }

  false
}

// How many of a slide's numbers overlap an earlier one, each of which must have had nowhere to go.
fn count_stuck(place: Room, marks: [Mark]) -> Int {
  spots = spots_for(place, marks)
  var stuck = 0
  for i, number in numbers_on(place, marks) {
    if spots[..i].all(other => other.distance_to(spots[i]) >= 26.0) { continue }
    expect spots[i] == number.home and not has_free_spot(number.home, spots[..i])
    stuck += 1
  }

  stuck
}

test "in the house, no number overlaps another, or is moved by one that stood aside" {
  set_time_limit(120s)
  place = each(Level.all).room()
  for bearing in 0..360 by 9 {
    for strength in [45, 100] {
      marks = trail_of(place, Shove { bearing, strength })
      expect count_stuck(place, marks) == 0

      homes = numbers_on(place, marks).map(number => number.home)
      expect every i, spot in spots_for(place, marks) {
        spot == homes[i] or homes[..i].any(other => other.distance_to(homes[i]) < 26.0)
      }
    }
  }
}

test "a whirl with hundreds of numbers leaves one at home only if there's no free spot" {
  set_time_limit(120s)
  rugs = "_nylon.486.267_wool.429.192_wool.344.119_nylon.528.217_wool.462.308"
  text = "17.69_322.447_896.100_cat.40.560{"_minus.471.170".repeat(15)}_nylon.583.137{rugs}"
  design = design_in(text)
  expect count_stuck(design.layout.place, trail_of(design.layout.place, design.aim)) > 200
}

test "a bolt's number stands aside too" {
  // The second spark jumps from the same place as the first.
  spark = Mark { at: Vector { x: 640.0, y: 490.0 }, spark: Spark { target: 1, charge: 5 } }
  spots = spots_for(Level.landing.room(), [Mark { at: spark.at }, spark, spark])
  expect spots[0] == Vector { x: 682.0, y: 490.0 }
  expect 26.0 <= spots[1].distance_to(spots[0]) <= 60.0
}

test "a number stands clear of a balloon, which is painted over the last try" {
  design = design_in(whirl)
  place = design.layout.place
  nine = spots_for(place, trail_of(place, design.aim))[8]
  expect nine.distance_to(Vector { x: 534.0, y: 194.0 }) >= 28.0 + 13.0
}

type Offset = Int where 0 <= it <= 70

// The charge changes at each of these points, which are measured inward from a corner of the room.
fn huddle(corner: Vector, inward: F64, offsets: [(Int, Int)]) -> List<Mark> {
  var marks: List<Mark> = [Mark { at: corner }]
  for i, (x, y) in offsets {
    marks.push(Mark { at: corner + Vector { x: F64(x), y: F64(y) } * inward, charge: 1 + i % 2 })
  }

  marks
}

test "in any huddle, a number overlaps another only if there's no free spot" (
  offsets: List<(Offset, Offset)>,
) {
  set_time_limit(120s)
  (x, y, inward) = each((0.0, 0.0, 1.0), (960.0, 600.0, -1.0), (400.0, 300.0, 1.0))

  // Thirty are more than there's room for.
  crowd = List.filled_by(30, i => offsets.get(i % max(offsets.size, 1)) else (35, 35))
  _ = count_stuck(Level.landing.room(), huddle(Vector { x, y }, inward, crowd))
}

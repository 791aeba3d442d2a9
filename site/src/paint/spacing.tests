import ../rules/house { Level }
import ../rules/shove { Shove }
import ../rules/slide { trail_of }

// This tries every point of a grid, half a unit apart.
fn has_free_spot(home: Vector, earlier: [Vector]) -> Bool {
  near = earlier.filter(other => other.distance_to(home) < 90.0)
  for across in -120..=120 {
    for down in -120..=120 {
      if across * across + down * down >= 120 * 120 { continue }
      spot = home + Vector { x: F64(across), y: F64(down) } / 2.0
      is_inside = 13.0 < spot.x < 947.0 and 13.0 < spot.y < 587.0
      if is_inside and near.all(other => other.distance_to(spot) > 26.0) { return true }
    }
  }

  false
}

// How many of a slide's numbers overlap an earlier one, each of which must have had nowhere to go.
fn count_stuck(place: Room, marks: [Mark]) -> Int {
  spots = spots_for(place, marks)
  var stuck = 0
  for i, number in numbers_on(place, marks) {
    if spots[..i].all(other => other.distance_to(spots[i]) >= 26.0) { continue }
    expect spots[i] == number.home and not has_free_spot(number.home, spots[..i])
    stuck += 1
  }

  stuck
}

test "in the house, a number overlaps another only if there's no free spot" {
  set_time_limit(120s)
  place = each(Level.all).room()
  for bearing in 0..360 by 9 {
    for strength in [45, 100] {
      _ = count_stuck(place, trail_of(place, Shove { bearing, strength }))
    }
  }
}

type Offset = Int where 0 <= it <= 70

// The charge changes at each of these points, which are measured inward from a corner of the room.
fn huddle(corner: Vector, inward: F64, offsets: [(Int, Int)]) -> List<Mark> {
  var marks: List<Mark> = [Mark { at: corner }]
  for i, (x, y) in offsets {
    marks.push(Mark { at: corner + Vector { x: F64(x), y: F64(y) } * inward, charge: 1 + i % 2 })
  }

  marks
}

test "in any huddle, a number overlaps another only if there's no free spot" (
  offsets: List<(Offset, Offset)>,
) {
  set_time_limit(120s)
  (x, y, inward) = each((0.0, 0.0, 1.0), (960.0, 600.0, -1.0), (400.0, 300.0, 1.0))

  // Thirty are more than there's room for.
  crowd = List.filled_by(30, i => offsets.get(i % max(offsets.size, 1)) else (35, 35))
  _ = count_stuck(Level.landing.room(), huddle(Vector { x, y }, inward, crowd))
}

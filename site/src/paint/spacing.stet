// Where a trail's numbers stand, so that one doesn't hide another.
import ../rules/room { Room }
import ../rules/slide { Mark }
import ../rules/vector { Vector }
import ./numbers { numbers_on }

spec fn overlaps(spot: Vector, earlier: [Vector]) -> Bool {
  any other in earlier { not (other.distance_to(spot) >= 26.0) }
}

spec fn is_free_for(spot: Vector, home: Vector, earlier: [Vector]) -> Bool {
  13.0 <= spot.x <= 947.0
    and 13.0 <= spot.y <= 587.0
    and home.distance_to(spot) <= 60.0
    and not overlaps(spot, earlier)
}

// A spot for each of a whole slide's numbers.
pub fn spots_for(place: Room, marks: [Mark]) -> List<Vector> {
  spec numbers = numbers_on(place, marks)
  claim result.size == numbers.size

  // A number leaves its home only if it would overlap an earlier one, and only for a free spot.
  claim every i, spot in result {
    (home, earlier) = (numbers[i].home, result[..i])
    identical(spot, home) or (overlaps(home, earlier) and is_free_for(spot, home, earlier))
  }

  numbers_on(place, marks).map(number => number.home)
}

// Where a trail's numbers stand, so that one doesn't hide another.
import math { tau }
import ../rules/room { Room }
import ../rules/slide { Mark }
import ../rules/vector { Vector }
import ./numbers { numbers_on, radius }

// The furthest that a number may stand from its home.
const reach = 60.0

// The steps aside that are tried first. They're long enough for the line back to show.
const tidy_steps = [40.0, 56.0].flat_map(length => {
  List.filled_by(24, i => Vector.at_angle(F64(i) * tau / 24.0) * length)
})

// The slipper, its own number and the sock all lie this close to its middle.
const slipper_room = 60.0

spec fn overlaps(spot: Vector, earlier: [Vector]) -> Bool {
  any other in earlier { not (other.distance_to(spot) >= 26.0) }
}

spec fn is_free_for(spot: Vector, home: Vector, earlier: [Vector]) -> Bool {
  13.0 <= spot.x <= 947.0
    and 13.0 <= spot.y <= 587.0
    and home.distance_to(spot) <= 60.0
    and not overlaps(spot, earlier)
}

// A number leaves its home only if it would overlap an earlier one, and only for a free spot.
spec fn may_stand(spot: Vector, home: Vector, earlier: [Vector]) -> Bool {
  identical(spot, home) or (overlaps(home, earlier) and is_free_for(spot, home, earlier))
}

// A spot for each of a whole slide's numbers.
pub fn spots_for(place: Room, marks: [Mark]) -> List<Vector> {
  spec numbers = numbers_on(place, marks)
  claim result.size == numbers.size
  claim every i, spot in result { may_stand(spot, numbers[i].home, result[..i]) }

  homes = numbers_on(place, marks).map(number => number.home)
  var spots = List<Vector>()
  for i, home in homes {
    spots.push(spot_for(home, spots, homes[i + 1..], place, marks))
  }

  spots
}

fn spot_for(
  home: Vector,
  earlier: [Vector],
  later: [Vector],
  place: Room,
  marks: [Mark],
) -> Vector {
  claim may_stand(result, home, earlier)

  if is_clear(home, earlier, 2.0 * radius) { return home }
  tidiest = tidy_steps
    .map(step => home + step)
    .filter(spot => is_free(spot, home, earlier))
    .min_by(spot => drawbacks(spot, home, later, place, marks))

  tidiest else search(home, earlier, home, reach) else home
}

fn is_clear(spot: Vector, others: [Vector], distance: F64) -> Bool {
  others.all(other => other.distance_to(spot) >= distance)
}

// Every limit is eased by `give`, so this is true if there's a free spot within that distance.
fn is_free(spot: Vector, home: Vector, earlier: [Vector], give: F64 = 0.0) -> Bool {
  margin = radius - give
  margin <= spot.x <= room.width - margin
    and margin <= spot.y <= room.height - margin
    and home.distance_to(spot) <= reach + give
    and is_clear(spot, earlier, 2.0 * radius - give)
}

// Worst first: whether a spot takes a later number's home, whether something may be painted over
// it, and how much nearer the trail is to it than its home is.
fn drawbacks(
  spot: Vector,
  home: Vector,
  later: [Vector],
  place: Room,
  marks: [Mark],
) -> (Bool, Bool, F64) {
  ends = [marks[0].at, marks[marks.size - 1].at]
  is_on_figure = place.things.any(thing => thing.is_figure() and thing.distance_to(spot) < radius)

  // Every third mark is close enough for this, and a slide may have thousands.
  var to_trail = F64.infinity()
  for i in 0..marks.size by 3 { to_trail = min(to_trail, marks[i].at.distance_to(spot)) }
  (
    not is_clear(spot, later, 2.0 * radius),
    is_on_figure or not is_clear(spot, ends, slipper_room),
    spot.distance_to(home) - to_trail,
  )
}

// Looks for any free spot in the square that reaches `half` each way from `middle`, by quarters.
fn search(home: Vector, earlier: [Vector], middle: Vector, half: F64) -> Vector? {
  claim if result is some(spot) { is_free_for(spot, home, earlier) }

  if half < 0.01 or not is_free(middle, home, earlier, give: half * 1.42) { return none }
  if is_free(middle, home, earlier) { return middle }
  for (x, y) in [(-0.5, -0.5), (0.5, -0.5), (-0.5, 0.5), (0.5, 0.5)] {
    quarter = middle + Vector { x, y } * half
    if search(home, earlier, quarter, half / 2.0) is some(spot) { return spot }
  }

  none
}

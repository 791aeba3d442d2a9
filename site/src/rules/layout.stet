// A room that the player furnishes. Each change gives a new layout, or none if it's refused.
import ./basket { Portable, Refusal, Tag, most_pieces }
import ./motion
import ./puzzle
import ./room { Room, gap, slipper_radius }
import ./thing { Kind, Thing }
import ./vector { Vector }

pub const most_things = 24

// A doorknob's middle is this far from its wall.
const knob_stem = 18.0

// What a press can pick up in the playroom. A thing is named by its position in a list of things.
pub type Movable = slipper | bed | thing(Size)

// There's always a cat to spare, the slipper never starts inside anything, and a doorknob has to be
// zapped just if there is one.
pub type Layout {
  // The things in the order that they were added.
  pub readonly things: List<Thing>,
  // The positions of those that are marked for the basket, in the order of marking.
  pub readonly marked: List<Size>,
  // The room as it's played, where the marked things come last, as a basket's do.
  pub readonly place: Room,
}
  claim @place.things.size <= 24 and any thing in @place.things { thing.kind == :cat }
  claim motion.is_open_floor(@place, @place.start)
  claim @place.needs_doorknob == any thing in @place.things { thing.kind == :doorknob }
  claim can_mark(@things, @marked)
  claim is_layered(@place.things, @things, layers(@things.size, @marked))

spec fn is_layered(played: [Thing], things: [Thing], order: [Size]) -> Bool {
  played.size == order.size and every layer, index in order {
    index < things.size and identical(played[layer], things[index])
  }
}

// Up to three different things can be marked, if they're of kinds that a basket holds.
pub fn can_mark(things: [Thing], marked: [Size]) -> Bool {
  claim result
    == (marked.size <= 3 and every i, index in marked {
      index < things.size
        and things[index].kind is :wool | :nylon | :plus | :minus | :bucket
        and not marked[..i].has(index)
    })

  marked.size <= most_pieces and every i, index in marked {
    index < things.size
      and Portable.of(things[index].kind) is not none
      and not marked[..i].has(index)
  }
}

// The positions, among `count` things, of those that aren't marked.
pub fn unmarked(count: Size, marked: [Size]) -> List<Size> {
  List.filled_by(count, index => Size(index)).filter(index => not marked.has(index))
}

// The positions of `count` things, from the bottom layer to the top.
fn layers(count: Size, marked: [Size]) -> List<Size> { unmarked(count, marked) + marked }

fn is_playable(place: Room) -> Bool {
  place.things.size <= most_things
    and not (place.start.x.is_nan() or place.start.y.is_nan())
    and place.things.any(it => it.kind == :cat)
    and gap(place.bed, place.start) > 1.0
    and place.things.all(it => not it.is_solid() or gap(it, place.start) > 1.0)
}

// Puts everything inside the walls, on whole numbers. A doorknob has to be zapped if there is one.
pub fn Layout.of(start: Vector, bed: Thing, things: [Thing], marked: [Size] = []) -> Layout? {
  added = things.map(fitted)
  if not can_mark(added, marked) { return none }
  layered = layers(added.size, marked).map(index => added[index])
  place = Room {
    start: inside(start, Vector { x: slipper_radius, y: slipper_radius }),
    bed: fitted(bed),
    things: layered,
    needs_doorknob: layered.any(it => it.kind == :doorknob),
  }

  if is_playable(place) { Layout { things: added, marked, place } } else { none }
}

pub fn Layout.first() -> Layout {
  things = [
    Thing(:wool, 290.0, 450.0),
    Thing(:minus, 470.0, 340.0),
    Thing(:nylon, 600.0, 190.0),
    Thing(:cat, 250.0, 170.0),
    Thing(:bucket, 780.0, 480.0),
  ]

  Layout.of(Vector { x: 110.0, y: 470.0 }, Thing(:bed, 896.0, 190.0), things)
    else panic("the first layout is playable")
}

fn inside(point: Vector, margin: Vector) -> Vector {
  Vector {
    x: point.x.round().clamp(margin.x, room.width - margin.x),
    y: point.y.round().clamp(margin.y, room.height - margin.y),
  }
}

fn fitted(thing: Thing) -> Thing {
  if thing.kind != :doorknob {
    return Thing { ..thing, at: inside(thing.at, thing.size / 2.0) }
  }

  at = inside(thing.at, Vector { x: knob_stem, y: knob_stem })
  on_walls = [
    Vector { ..at, y: knob_stem },
    Vector { ..at, y: room.height - knob_stem },
    Vector { ..at, x: knob_stem },
    Vector { ..at, x: room.width - knob_stem },
  ]

  Thing { ..thing, at: on_walls.min_by(spot => spot.distance_to(at)) else at }
}

// Whether one solid thing is painted after another, and so hides it where they overlap.
spec fn lies_over(things: [Thing], upper: Int, lower: Int) -> Bool {
  require 0 <= upper < things.size, 0 <= lower < things.size

  (is_figure, other_is_figure) = (things[upper].is_figure(), things[lower].is_figure())
  if is_figure == other_is_figure { upper > lower } else { is_figure }
}

// What a press at `point` picks up, which is whatever is drawn on top there. A near miss will do
// for something solid.
pub fn movable_at(place: Room, point: Vector) -> Movable? {
  // Away from the slipper, a press on solid things takes one of them that none of the others hides.
  spec things = place.things
  claim every index, thing in things {
    if thing.is_solid() and thing.covers(point) and point.distance_to(place.start) > 28.0 {
      result is some(:thing(picked))
        and picked < things.size
        and things[picked].is_solid()
        and things[picked].covers(point)
        and not lies_over(things, index, picked)
    }
  }

  if point.distance_to(place.start) <= slipper_radius + 8.0 { return :slipper }
  if (solid_within(place, 0.0, point) else solid_within(place, 8.0, point)) is some(index) {
    return :thing(index)
  }

  if place.bed.covers(point) or place.is_on_mat(point) { return :bed }
  :thing(try place.things.find_last_where(it => it.covers(point)))
}

// The uppermost of the solid things that are within `reach` of a point.
fn solid_within(place: Room, reach: F64, point: Vector) -> Size? {
  place.things.find_last_where(it => it.is_figure() and it.distance_to(point) <= reach)
    else place.things.find_last_where(it => it.is_solid() and it.distance_to(point) <= reach)
}

pub fn Layout.movable_at(self, point: Vector) -> Movable? {
  // It's the same thing, named by its position among those that were added.
  spec order = layers(@things.size, @marked)
  claim every index, thing in @place.things {
    if thing.is_solid() and thing.covers(point) and point.distance_to(@place.start) > 28.0 {
      any layer, picked in order {
        result == :thing(picked)
          and @things[picked].is_solid()
          and @things[picked].covers(point)
          and not lies_over(@place.things, index, layer)
      }
    }
  }

  match try movable_at(@place, point) {
    :thing(layer) => :thing(layers(@things.size, @marked)[layer])
    other => other
  }
}

pub fn Layout.movables(self) -> List<Movable> {
  [Movable.slipper, Movable.bed] + List.filled_by(@things.size, index => Movable.thing(index))
}

// Its middle and its size.
pub fn Layout.bounds(self, movable: Movable) -> (Vector, Vector) {
  match movable {
    :slipper => (@place.start, Vector { x: 54.0, y: 54.0 })
    :bed => (@place.bed.at, @place.bed.size)
    :thing(index) => (@things[index].at, @things[index].size)
  }
}

pub fn Layout.moving(self, movable: Movable, to: Vector) -> Layout? {
  match movable {
    :slipper => Layout.of(to, @place.bed, @things, marked: @marked)
    :bed => Layout.of(@place.start, Thing { ..@place.bed, at: to }, @things, marked: @marked)
    :thing(index) => @replacing(index, Thing { ..@things[index], at: to })
  }
}

pub fn Layout.turning(self, index: Size) -> Layout? { @replacing(index, @things[index].turned()) }

pub fn Layout.removing(self, index: Size) -> Layout? {
  marked: List<Size> =
    @marked.filter(it => it != index).map(it => if it > index { it - 1 } else { it })
  Layout.of(@place.start, @place.bed, @things[..index] + @things[index + 1..], marked: marked)
}

fn Layout.replacing(self, index: Size, other: Thing) -> Layout? {
  var things = @things
  things[index] = other
  Layout.of(@place.start, @place.bed, things, marked: @marked)
}

// Marks a thing for the basket, or unmarks one that's marked.
pub fn Layout.toggling_mark(self, index: Size) -> Layout? {
  marked = if @marked.has(index) { @marked.filter(it => it != index) } else { @marked + [index] }
  Layout.of(@place.start, @place.bed, @things, marked: marked)
}

// Each marked thing wears a tag.
pub fn Layout.tags(self) -> List<Tag> {
  List.filled_by(@marked.size, i => Tag { thing: @place.things.size - @marked.size + i })
}

// Why a friend couldn't lay the marked things where they are.
pub fn Layout.refusal(self) -> Refusal? {
  count = @place.things.size - @marked.size
  own = Room { ..@place, things: @place.things[..count] }
  puzzle.refusal_of(own, @place.things[count..])
}

// A new thing goes last in the list, on the emptiest of a few spots on the floor or the walls.
pub fn Layout.adding(self, kind: Kind) -> Layout? {
  choices = room.drop_points().map(spot => fitted(Thing(kind, spot.x, spot.y)))
  chosen = try choices.max_by(it => @place.clearance_at(it.at))
  Layout.of(@place.start, @place.bed, @things + [chosen], marked: @marked)
}

// The tag that a basket's piece wears on the floor, or the pin that takes its place.
import ../rules/basket { Tag }
import ../rules/layout { movable_at }
import ../rules/room { Room }
import ../rules/thing { Thing }
import ../rules/vector { Vector }
import ./brush { Brush, cream, gold, ink }

// `index` is a position in the room's things. This passes over one that wears no tag.
pub fn draw(brush: Brush, place: Room, index: Size, tags: [Tag]) {
  is_pinned = tags.first_where(it => it.thing == index)?.is_pinned else return
  at = if is_pinned { corner_for_pin(place, index) } else { corners(place.things[index])[0] }
  brush.upright(at, () => {
    brush.placed(Vector {}, 0.7, () => if is_pinned { pin(brush) } else { tag(brush) })
  })
}

// A point just inside each corner, starting at the bottom right.
fn corners(piece: Thing) -> List<Vector> {
  inset = if piece.is_solid() { 9.0 } else { 26.0 }
  (x, y) = (piece.size.x / 2.0 - inset, piece.size.y / 2.0 - inset)
  [(x, y), (x, -y), (-x, -y), (-x, y)].map(
    ((across, down)) => piece.at + Vector { x: across, y: down }
  )
}

// A rug's corner may be under something, and then its pin goes in another if that one shows.
fn corner_for_pin(place: Room, index: Size) -> Vector {
  points = corners(place.things[index])
  if place.things[index].is_solid() { return points[0] }
  points.first_where(point => movable_at(place, point) == :thing(index)) else points[0]
}

fn tag(brush: Brush) {
  label = "M-13 0l7 -7h19v14h-19Z"
  brush.curve(label, ink, 3.5)
  brush.shape(label, gold)
  brush.disc(-5.0, 0.0, 2.2, ink)
  brush.curve("M-5 0q-6 -6 -14 -2", cream, 1.5)
}

// It's green, here and in basket_bar.css, to show on a piece of either kind.
fn pin(brush: Brush) {
  brush.curve("M0 8v11", ink, 5.5)
  brush.curve("M0 8v11", cream, 2.5)
  head = "M-8 -15h16v5h-3v9l6 6v4h-22v-4l6 -6v-9h-3Z"
  brush.curve(head, ink, 3.5)
  brush.shape(head, "#9be3b5")
}

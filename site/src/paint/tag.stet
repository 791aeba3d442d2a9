// The tag that a basket's piece wears on the floor.
import ../rules/room { Room }
import ../rules/vector { Vector }
import ./brush { Brush, cream, gold, ink }

// The last `tagged` of a room's things are pieces, and this passes over any other.
pub fn draw(brush: Brush, place: Room, index: Size, tagged: Size) {
  if index < place.things.size - tagged { return }
  piece = place.things[index]
  inset = if piece.is_solid() { 9.0 } else { 26.0 }
  brush.upright(piece.at + piece.size / 2.0 - Vector { x: inset, y: inset }, () => {
    brush.placed(Vector {}, 0.7, () => {
      label = "M-13 0l7 -7h19v14h-19Z"
      brush.curve(label, ink, 3.5)
      brush.shape(label, gold)
      brush.disc(-5.0, 0.0, 2.2, ink)
      brush.curve("M-5 0q-6 -6 -14 -2", cream, 1.5)
    })
  })
}

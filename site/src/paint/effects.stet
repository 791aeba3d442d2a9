// Sparks, the confetti for a delivery, the outline of a selection, and the ring round the mat.
import browser
import math { tau }
import ../rules/basket { mat_clearance }
import ../rules/motion { ticks_per_second }
import ../rules/room { Room }
import ../rules/slide { Mark }
import ../rules/vector { Vector }
import ./brush { Brush, color_of, cream, gold, ink, scatter }

const flash_seconds = 0.6

// Every spark leaves a thin bolt behind.
pub fn bolts(brush: Brush, place: Room, marks: [Mark]) {
  claim never uses Brush.write

  for i, mark in marks {
    end = landing_point(place, mark) else continue
    points = zigzag(mark.at, end, i)
    brush.polyline(points, ink, 5.5)
    brush.polyline(points, gold, 2.5)
  }
}

// The sparks that jumped just before the last mark flash, and throw off embers.
pub fn flashes(brush: Brush, place: Room, marks: [Mark]) {
  for i, mark in marks {
    age = F64(marks.size - i) / F64(ticks_per_second) / flash_seconds
    if age >= 1.0 { continue }
    end = landing_point(place, mark) else continue
    brush.glow(end, 220.0, "255 244 200", 0.6 * (1.0 - age) * (1.0 - age))
    brush.faded(2.0 - 2.0 * age, () => {
      points = zigzag(mark.at, end, i)
      brush.polyline(points, gold, 11.0 * (1.0 - age))
      brush.polyline(points, "#ffffff", 5.0 * (1.0 - age))
      embers(brush, end, age)
      size = 22.0 + F64(mark.gathered().abs()) * 2.0
      brush.write("ZAP!", beside(mark.at, end), size, gold, outline: ink)
    })
  }
}

// Where a spark met the conductor that took it.
pub fn landing_point(place: Room, mark: Mark) -> Vector? {
  claim (result is none) == (mark.spark is none)
  claim every index, thing in place.things {
    if mark.spark?.target == index { identical(result, some(thing.edge_nearest(mark.at))) }
  }

  place.things[(try mark.spark).target].edge_nearest(mark.at)
}

// A place for a word that won't hide the bolt, or be cut off by a wall.
fn beside(from: Vector, to: Vector) -> Vector {
  spot = to + Vector { x: from.y - to.y, y: to.x - from.x }.with_length(85.0)
  Vector { x: spot.x.clamp(40.0, room.width - 40.0), y: spot.y.clamp(40.0, room.height - 40.0) }
}

fn zigzag(from: Vector, to: Vector, seed: Int) -> List<Vector> {
  along = to - from
  across = Vector { x: -along.y, y: along.x }.with_length(1.0)
  List.filled_by(8, i => {
    side = if i == 0 or i == 7 { 0.0 } else if i % 2 == 0 { 1.0 } else { -1.0 }
    from + along * (F64(i) / 7.0) + across * (side * (3.0 + 6.0 * scatter(seed + i)))
  })
}

fn embers(brush: Brush, at: Vector, age: F64) {
  for ember in 0..14 {
    flight = Vector.at_angle(F64(ember) * tau / 14.0) * (30.0 + 50.0 * scatter(ember))
    brush.polyline([at + flight * age, at + flight * age.sqrt()], cream, 2.5)
  }
}

// `age` runs from 0 to 1.
pub fn confetti(brush: Brush, at: Vector, age: F64) {
  colors = [gold, cream, color_of(1), color_of(-1), "#9be3b5"]
  spread = 1.0 - (1.0 - age).powi(4)
  brush.faded(3.0 - 3.0 * age, () => {
    for piece in 0..60 {
      flight = Vector.at_angle(scatter(piece) * tau) * (50.0 + 190.0 * scatter(piece + 70))
      brush.placed(at + flight * spread, F64(piece) + age * 7.0, () => {
        brush.box(0.0, 0.0, 11.0, 6.0, colors[piece % colors.size], corner: 1.5)
      })
    }
  })
}

pub fn outline(brush: Brush, at: Vector, size: Vector) {
  (width, height) = (size.x + 14.0, size.y + 14.0)
  brush.placed(at, 0.0, () => {
    brush.pen.set_line_dash([7.0, 7.0])
    brush.curve("M{-width / 2.0} {-height / 2.0}h{width}v{height}h{-width}Z", gold, 2.5)
  })
}

// The ring that a basket's balloons and buckets keep their middles out of.
pub fn keep_out(brush: Brush, mat: Vector) {
  brush.placed(mat, 0.0, () => {
    brush.disc(0.0, 0.0, mat_clearance, "rgb(255 157 176 / 0.16)")
    brush.pen.set_line_dash([10.0, 9.0])
    brush.ring(0.0, 0.0, mat_clearance, "#ff9db0", 3.0)
  })
}

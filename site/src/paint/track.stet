// The trail on the floor, whose color and width both give the slipper's charge.
import ../rules/slide { Mark }
import ../rules/trail { Stretch, stretches }
import ../rules/vector { Vector }
import ./brush { Brush, color_of, ink }

spec fn is_painted(marks: [Mark], part: Stretch) -> Bool {
  part.from < part.to <= marks.size
    and Brush.polyline(
      points: points_of(marks, part),
      color: color_of(part.charge),
      width: 3.0 + F64(part.charge.abs()),
    ) called
}

// A dot is on the trail, and has the color of the charge there unless it's the edging.
spec fn is_dot_on(marks: [Mark], at: Vector, color: Str) -> Bool {
  any mark in marks {
    identical(mark.at, at) and (color == ink or color == color_of(mark.charge))
  }
}

pub fn draw(brush: Brush, marks: [Mark]) {
  // Each stretch gets a line of its own charge's color and width, and there's no other but the
  // edging.
  claim every part in stretches(marks) { is_painted(marks, part) }
  claim before Brush.polyline(_, points, color) {
    color == ink or any part in stretches(marks) {
      identical(points, points_of(marks, part)) and color == color_of(part.charge)
    }
  }

  // Its numbers are painted later, over every line.
  claim never uses Brush.write
  claim never uses Brush.disc

  parts = stretches(marks)
  for part in parts {
    brush.polyline(points_of(marks, part), ink, width_of(part) + 4.0)
  }

  for part in parts {
    brush.polyline(points_of(marks, part), color_of(part.charge), width_of(part))
  }
}

fn width_of(part: Stretch) -> F64 { 3.0 + F64(part.charge.abs()) }

// The slipper carries a mark's charge as far as the next mark.
fn points_of(marks: [Mark], part: Stretch) -> List<Vector> {
  proved require part.from < part.to <= marks.size
  claim result.size == min(part.to + 1, marks.size) - part.from
  claim every i, point in result { identical(point, marks[part.from + i].at) }

  marks[part.from..min(part.to + 1, marks.size)].map(mark => mark.at)
}

// The start of a slide that hasn't been made yet, as dots that fade out.
pub fn preview(brush: Brush, marks: [Mark]) {
  claim before Brush.disc(_, x, y, _, color) { is_dot_on(marks, Vector { x, y }, color) }

  var last_dot = marks.first()?.at else return
  for i, mark in marks {
    if mark.at.distance_to(last_dot) < 15.0 { continue }
    last_dot = mark.at
    brush.faded(2.0 - 1.8 * F64(i) / F64(marks.size), () => {
      brush.disc(mark.at.x, mark.at.y, 5.0, ink)
      brush.disc(mark.at.x, mark.at.y, 3.5, color_of(mark.charge))
    })
  }
}

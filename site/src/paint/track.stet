// The trail on the floor, whose color, width and numbers all give the slipper's charge.
import ../rules/charge { signed }
import ../rules/slide { Mark }
import ../rules/trail { Stretch, stretches }
import ../rules/vector { Vector }
import ./brush { Brush, color_of, ink }

pub fn draw(brush: Brush, marks: [Mark]) {
  parts = stretches(marks)
  for part in parts {
    brush.polyline(points_of(marks, part), ink, width_of(part) + 4.0)
  }

  for part in parts {
    brush.polyline(points_of(marks, part), color_of(part.charge), width_of(part))
  }

  for part in parts {
    if part.from > 0 { bead(brush, marks[part.from]) }
  }
}

fn width_of(part: Stretch) -> F64 { 3.0 + F64(part.charge.abs()) }

// The slipper carries a mark's charge as far as the next mark.
fn points_of(marks: [Mark], part: Stretch) -> List<Vector> {
  marks[part.from..min(part.to + 1, marks.size)].map(mark => mark.at)
}

fn bead(brush: Brush, mark: Mark) {
  brush.disc(mark.at.x, mark.at.y, 13.0, ink)
  brush.disc(mark.at.x, mark.at.y, 11.5, color_of(mark.charge))
  brush.write(signed(mark.charge), mark.at, 12.5, ink)
}

// The start of a slide that hasn't been made yet, as dots that fade out.
pub fn preview(brush: Brush, marks: [Mark]) {
  var last_dot = marks.first()?.at else return
  for i, mark in marks {
    if mark.at.distance_to(last_dot) < 15.0 { continue }
    last_dot = mark.at
    brush.faded(2.0 - 1.8 * F64(i) / F64(marks.size), () => {
      brush.disc(mark.at.x, mark.at.y, 5.0, ink)
      brush.disc(mark.at.x, mark.at.y, 3.5, color_of(mark.charge))
    })
  }
}

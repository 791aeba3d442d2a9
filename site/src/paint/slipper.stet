// The slipper, the charge that it wears, and the arrow that aims it.
import browser
import ../rules/charge { signed }
import ../rules/room { slipper_radius }
import ../rules/shove { Shove }
import ../rules/slide { Mark }
import ../rules/spark
import ../rules/vector { Vector }
import ./brush { Brush, color_of, cream, gold, ink, shadow }

const sole = "M-26 0C-26 -12 -14 -12 -4 -12C6 -15 27 -19 27 0C27 19 6 15 -4 12C-14 12 -26 12 -26 0Z"
const toe = "M0 -13C10 -16 27 -18 27 0C27 18 10 16 0 13Z"

pub fn draw(brush: Brush, mark: Mark, heading: Vector) {
  claim (mark.charge != 0) == (Brush.write called)
  claim before Brush.write(_, text, _, _, color) {
    text == signed(mark.charge) and color == color_of(mark.charge)
  }

  brush.placed(mark.at + Vector { x: 2.0, y: 4.0 }, heading.angle(), () => {
    brush.shape(sole, shadow)
  })

  brush.placed(mark.at, heading.angle(), () => {
    brush.curve(sole, ink, 4.0)
    brush.shape(sole, "#a98be0")
    brush.oval(-9.0, 0.0, 14.0, 7.5, "#f6e9ff")
    brush.shape(toe, "#bfa2f5")
    for tuft in -2..=2 {
      brush.disc(F64(tuft.abs()) * -1.0 + 2.0, F64(tuft) * 5.2, 4.2, "#ffffff")
    }

    brush.disc(16.0, 0.0, 6.0, gold)
  })

  if mark.charge != 0 { badge(brush, mark) }
}

fn badge(brush: Brush, mark: Mark) {
  brush.upright(mark.at, () => {
    brush.write(signed(mark.charge), Vector { y: -36.0 }, 24.0, color_of(mark.charge), outline: ink)
  })
}

// A spark jumps as soon as this ring touches a conductor.
pub fn reach(brush: Brush, mark: Mark) {
  claim (mark.charge != 0) == (Brush.ring called)
  claim before Brush.ring(_, x, y, radius) {
    identical(Vector { x, y }, mark.at) and radius == 20.0 + F64(mark.charge.abs()) * 10.0
  }

  if mark.charge == 0 { return }
  radius = slipper_radius + spark.reach(mark.charge)
  brush.faded(0.13, () => brush.disc(mark.at.x, mark.at.y, radius, color_of(mark.charge)))
  brush.faded(0.9, () => {
    brush.pen.set_line_dash([5.0, 7.0])
    brush.ring(mark.at.x, mark.at.y, radius, color_of(mark.charge), 2.0)
  })
}

// A wide head shows on both sides of a row of numbers that lies over it.
pub fn arrow(brush: Brush, from: Vector, aim: Shove, is_wide: Bool) {
  (back, aside) = if is_wide { (17.0, 20.0) } else { (11.0, 10.0) }
  tip = 52.0 + F64(aim.strength) * 1.1
  path = "M36 0H{tip}M{tip - back} {-aside}L{tip} 0L{tip - back} {aside}"
  brush.placed(from, aim.direction().angle(), () => {
    brush.curve(path, ink, 9.0)
    brush.curve(path, cream, 5.0)
  })
}

pub fn band(brush: Brush, from: Vector, to: Vector) {
  brush.faded(0.6, () => {
    brush.ring(from.x, from.y, 14.0, cream, 2.0)
    brush.polyline([from, to], cream, 2.5)
    brush.disc(to.x, to.y, 7.0, cream)
  })
}

// The balloons, the sleeper and the lost sock.
import browser
import ../rules/charge { Charge }
import ../rules/slide { Mark }
import ../rules/thing { Thing }
import ../rules/vector { Vector }
import ./brush { Brush, color_of, cream, gold, ink, shadow }
import ./cat { snore }

// A balloon is tied down, and only leans a little as the slipper pushes back on it.
pub fn balloon(brush: Brush, at: Vector, held: Charge, slipper: Mark, seconds: F64) {
  push = charge.push(held, slipper.charge, at - slipper.at)
  lean = push.with_length(min(push.length() / 130.0, 8.0))
  (rgb, deep) = if held > 0 { ("255 120 90", "#e2573f") } else { ("90 180 255", "#3592e6") }
  brush.glow(at, 120.0, rgb, 0.26)
  brush.upright(at + lean, () => {
    bob = (seconds * 1.4 + at.x).sin() * 1.5
    brush.oval(7.0, 14.0, 25.0, 23.0, shadow)
    brush.curve("M0 {30.0 + bob}q-8 9 0 15t-2 14", cream, 1.5)
    brush.shape("M0 {24.0 + bob}l-5 9h10Z", deep)
    brush.oval(0.0, bob, 27.0, 29.0, deep)
    brush.oval(-2.0, bob - 2.5, 23.5, 25.0, color_of(held))
    brush.curve("M-18 {bob - 8.0}q2 -10 11 -13", "rgb(255 255 255 / 0.75)", 3.5)
    brush.sign(held > 0, Vector { y: bob }, 9.5, ink)
  })
}

// A band of dashes that flow toward a balloon that pulls, and away from one that pushes.
pub fn tug(brush: Brush, at: Vector, held: Charge, slipper: Mark, seconds: F64) {
  strength = charge.push(slipper.charge, held, slipper.at - at).length()
  if strength < 40.0 { return }
  brush.faded(min(strength / 450.0, 0.85), () => {
    brush.pen.set_line_dash([2.0, 12.0])
    brush.pen.line_dash_offset = seconds * (if slipper.charge * held > 0 { -60.0 } else { 60.0 })
    brush.polyline([at, slipper.at], color_of(held), min(2.0 + strength / 250.0, 6.0))
  })
}

pub fn sleeper(brush: Brush, bed: Thing, is_pleased: Bool, seconds: F64) {
  brush.placed(bed.at + Vector { y: -54.0 }, 0.0, () => {
    brush.disc(0.0, -3.0, 21.0, "#4a2c22")
    brush.disc(0.0, 3.0, 18.0, "#e3a983")
    brush.shape("M-19 0Q-16 -22 4 -19Q20 -16 19 0Q6 -3 0 -10Q-7 -2 -19 0Z", "#4a2c22")
    for x in [-7.0, 7.0] {
      brush.disc(x * 1.6, 10.0, 3.2, "#ee8f83")
      brush.curve(
        if is_pleased { "M{x - 3.5} 5q3.5 -6 7 0" } else { "M{x - 3.5} 3q3.5 4 7 0" },
        ink,
        1.8,
      )
    }

    if is_pleased {
      brush.shape("M-6 11a6 6 0 0 0 12 0Z", "#8a3038")
    } else {
      brush.disc(0.0, 13.0, 2.0, "#8a3038")
      snore(brush, Vector { x: 26.0, y: -14.0 }, seconds + 1.3)
    }
  })
}

pub fn sock(brush: Brush, at: Vector, angle: F64) {
  brush.placed(at, angle, () => {
    brush.curve("M-4 -12V9H11", ink, 15.0)
    brush.curve("M-4 -12V9H11", "#9be3b5", 12.0)
    brush.disc(11.0, 9.0, 6.0, gold)
    brush.box(-4.0, -15.0, 13.0, 7.0, cream, corner: 2.0)
    for y in [-6.0, 0.0] { brush.box(-4.0, y, 12.0, 2.5, "#3f9a6b") }
  })
}

// The boards or flagstones, the walls, and what lies flat on the floor.
import browser
import math { tau }
import ../rules/charge { Carpet }
import ../rules/level { Building }
import ../rules/room { height, mat_radius, width }
import ../rules/thing { Thing }
import ../rules/vector { Vector }
import ../rules/verdict { neat_radius }
import ./brush { Brush, cream, gold, scatter, shadow }
import ./camera { wall }

const board_width = 40.0
const board_length = 240.0
const course = 75.0

pub fn boards(brush: Brush) {
  for row in 0..15 {
    y = (F64(row) + 0.5) * board_width
    for column in 0..5 {
      x = (F64(column) - scatter(row) + 0.5) * board_length
      tone = scatter(row * 7 + column + 100)
      brush.box(x, y, board_length, board_width, "#43302f")
      brush.box(x, y, board_length - 1.5, board_width - 1.5, "hsl(20 25% {31.0 + tone * 4.0}%)")
      grain = y + (tone - 0.5) * 24.0
      brush.line(x - 90.0 * tone, grain, x + 70.0, grain, "rgb(50 25 20 / 0.13)", 1.0)
    }
  }
}

// The cottage's floor, whose courses are cut into stones of uneven length.
pub fn flagstones(brush: Brush) {
  brush.box(width / 2.0, height / 2.0, width, height, "#2e3533")
  for row in 0..8 {
    y = (F64(row) + 0.5) * course
    var left = -scatter(row + 20) * 80.0, stone = row * 20
    while left < width {
      (length, tone) = (80.0 + scatter(stone + 300) * 70.0, scatter(stone + 500))
      color = "hsl({130.0 + tone * 70.0} 8% {29.0 + scatter(stone + 700) * 6.0}%)"
      brush.box(left + length / 2.0, y, length - 4.0, course - 4.0, color, corner: 7.0 + tone * 9.0)
      brush.oval(
        left + length * (0.25 + tone * 0.5),
        y + 30.0 * tone - 15.0,
        15.0,
        7.0,
        "rgb(255 255 255 / 0.025)",
      )
      left += length
      stone += 1
    }
  }
}

pub fn walls(brush: Brush, building: Building) {
  outside = if building == :cottage { "#c9a04e" } else { "#4f8079" }
  for (inset, color, thickness) in [
    (2.0, "rgb(20 10 30 / 0.14)", 22.0),
    (0.0, "rgb(20 10 30 / 0.2)", 10.0),
    (-wall / 2.0, "#e9d8b8", wall),
    (-wall + 5.0, outside, 14.0),
  ] {
    brush.curve("M{inset} {inset}H{width - inset}V{height - inset}H{inset}Z", color, thickness)
  }

  if building == :cottage { thatch_and_timbers(brush) }
}

// Each wall is drawn from its corner, with the outside toward the top.
fn thatch_and_timbers(brush: Brush) {
  for side, (x, y, length) in [
    (0.0, 0.0, width),
    (width, 0.0, height),
    (width, height, width),
    (0.0, height, height),
  ] {
    brush.placed(Vector { x, y }, F64(side) * tau / 4.0, () => {
      for post in 0..=count_in(length, 120.0) {
        brush.box(F64(post) * 120.0, -5.0, 20.0, 10.0, "#4a2f1d")
      }

      for straw in -4..count_in(length, 4.0) + 4 {
        (along, lean) = (F64(straw) * 4.0, scatter(straw + side * 300))
        color = if straw % 2 == 0 { "#8f6a2a" } else { "#e6c676" }
        brush.line(along, -wall, along + lean * 4.0 - 2.0, -12.0 + lean * 4.0, color, 1.5)
      }
    })
  }
}

pub fn rug(brush: Brush, thing: Thing, carpet: Carpet) {
  size = thing.size
  (border, pile) = if carpet == :wool { ("#d9705c", "#a8433f") } else { ("#5b9bd8", "#2d5c9c") }
  brush.placed(thing.at, 0.0, () => {
    brush.box(1.0, 2.0, size.x + 2.0, size.y + 2.0, shadow, corner: 4.0)
    brush.box(0.0, 0.0, size.x, size.y, border, corner: 3.0)
    brush.box(0.0, 0.0, size.x - 10.0, size.y - 10.0, pile)
    brush.pen.clip()
    if carpet == :wool { knit(brush, size) } else { sheen(brush, size) }
    signs(brush, size, carpet == :wool, border)
    brush.upright(Vector {}, () => {
      brush.box(0.0, 0.0, 62.0, 20.0, pile, corner: 6.0)
      brush.write(carpet.name.upper_ascii(), Vector { y: 1.0 }, 13.0, "rgb(255 244 220 / 0.75)")
    })
  })
}

fn knit(brush: Brush, size: Vector) {
  var stitches = ""
  for row in 0..count_in(size.y, 9.0) + 1 {
    stitches.add("M{-size.x / 2.0} {F64(row) * 9.0 - size.y / 2.0}")
    stitches.add("l6 5l6 -5".repeat(count_in(size.x, 12.0) + 1))
  }

  brush.curve(stitches, "rgb(70 10 20 / 0.2)", 2.0)
}

fn sheen(brush: Brush, size: Vector) {
  for stripe in 0..count_in(size.x + size.y, 10.0) {
    x = F64(stripe) * 10.0 - size.x / 2.0
    brush.line(x, -size.y / 2.0, x - size.y, size.y / 2.0, "rgb(190 225 255 / 0.1)", 2.0)
  }
}

// A grid of the sign that this rug gives, with a gap in the middle for its name.
fn signs(brush: Brush, size: Vector, is_plus: Bool, color: Str) {
  (columns, rows) = (count_in(size.x, 48.0), count_in(size.y, 48.0))
  for row in 0..rows {
    for column in 0..columns {
      at = Vector {
        x: size.x * ((F64(column) + 0.5) / F64(columns) - 0.5),
        y: size.y * ((F64(row) + 0.5) / F64(rows) - 0.5),
      }

      if at.length() > 40.0 { brush.sign(is_plus, at, 6.0, color) }
    }
  }
}

fn count_in(length: F64, spacing: F64) -> Int { (length / spacing).to_int_clamped(1, 1000) }

pub fn mat(brush: Brush, at: Vector) {
  brush.placed(at, 0.0, () => {
    brush.disc(1.0, 3.0, mat_radius + 1.0, shadow)
    for tuft in 0..40 {
      tip = Vector.at_angle(F64(tuft) * tau / 40.0) * (mat_radius - 3.0)
      brush.disc(tip.x, tip.y, 4.6, cream)
    }

    brush.disc(0.0, 0.0, mat_radius - 2.0, cream)
    brush.ring(0.0, 0.0, 37.0, "#f4dfae", 9.0)
    brush.disc(0.0, 0.0, neat_radius, gold)
    brush.upright(Vector {}, () => {
      brush.shape("M3 -11A11 11 0 1 0 11 4A9 9 0 0 1 3 -11Z", "#d99a2b")
    })
  })
}

// The furniture and the metal. Each is drawn around the origin, lying lengthwise along x.
import math { pi, tau }
import ../rules/room
import ../rules/thing { Thing }
import ../rules/vector { Vector }
import ./brush { Brush, cream, gold, ink, scatter, shadow }

const steel = "#c3cedb"
const dark_steel = "#7b889c"
const shine = "#f4f9ff"
const wood = "#b98453"
const dark_wood = "#7d5333"

pub fn draw(brush: Brush, thing: Thing) {
  (at, size) = (thing.at, thing.size)
  brush.box(at.x + 3.0, at.y + 5.0, size.x + 2.0, size.y + 2.0, shadow, corner: thing.kind.corner)
  (length, depth) = (max(size.x, size.y), min(size.x, size.y))
  brush.placed(at, facing(thing), () => match thing.kind {
    :doorknob => doorknob(brush)
    :radiator => radiator(brush, length, depth)
    :bucket => bucket(brush)
    :robot => robot(brush)
    :bed => bed(brush, length, depth)
    :sofa => sofa(brush, length, depth)
    :shelf => shelf(brush, length, depth)
    :chest => chest(brush, length, depth)
    :plant => plant(brush)
    :wool | :nylon | :plus | :minus | :cat => {}
  })
}

// A doorknob has its back to the nearest wall, and other things only stand up or lie down.
fn facing(thing: Thing) -> F64 {
  if thing.kind != :doorknob {
    return if thing.size.y > thing.size.x { pi / 2.0 } else { 0.0 }
  }

  (x, y) = (thing.at.x, thing.at.y)
  walls = [(y, 0.0), (room.width - x, pi / 2.0), (room.height - y, pi), (x, -pi / 2.0)]
  walls.min_by(wall => wall.0)?.1 else 0.0
}

fn doorknob(brush: Brush) {
  brush.box(-42.0, -29.0, 140.0, 22.0, dark_wood)
  brush.box(-42.0, -26.0, 124.0, 16.0, "#c9564b", corner: 2.0)
  for x in [-76.0, -36.0] { brush.box(x, -26.0, 32.0, 7.0, "#a33f3a", corner: 2.0) }
  brush.glow(Vector {}, 44.0, "255 209 102", 0.35)
  brush.box(0.0, -18.0, 22.0, 5.0, "#c98f22", corner: 2.0)
  brush.box(0.0, -13.0, 9.0, 10.0, "#c98f22")
  brush.disc(0.0, 0.0, 13.0, "#c98f22")
  brush.disc(-1.0, -1.0, 10.5, gold)
  brush.disc(-4.0, -4.0, 3.5, "#fffbe8")
}

fn radiator(brush: Brush, length: F64, depth: F64) {
  brush.box(0.0, 0.0, length, depth - 10.0, dark_steel, corner: 6.0)
  fins = (length / 14.0).to_int_clamped(1, 100)
  for fin in 0..fins {
    x = length * ((F64(fin) + 0.5) / F64(fins) - 0.5)
    brush.box(x, 0.0, 10.5, depth, steel, corner: 5.0)
    brush.line(x - 1.5, 6.0 - depth / 2.0, x - 1.5, depth / 2.0 - 8.0, shine, 2.0)
  }
}

fn bucket(brush: Brush) {
  brush.disc(0.0, 0.0, 24.0, steel)
  brush.disc(0.0, 0.0, 19.5, dark_steel)
  brush.disc(1.5, 2.0, 14.0, "#9aa8bb")
  brush.curve("M-20 -8A22 22 0 0 1 -6 -21", shine, 2.5)
  brush.curve("M-22 3Q0 22 22 -3", "#4d566b", 3.0)
}

fn robot(brush: Brush) {
  brush.upright(Vector {}, () => {
    brush.line(0.0, -20.0, 0.0, -27.0, dark_steel, 3.0)
    brush.disc(0.0, -28.0, 3.5, gold)
    brush.box(0.0, 0.0, 44.0, 44.0, dark_steel, corner: 12.0)
    brush.box(0.0, -1.5, 40.0, 38.0, steel, corner: 10.0)
    for x in [-9.0, 9.0] {
      brush.disc(x, -6.0, 6.0, shine)
      brush.disc(x, -6.0, 2.8, ink)
    }

    brush.box(0.0, 9.0, 22.0, 7.0, shine, corner: 2.0)
    brush.curve("M-5 6v6M0 6v6M5 6v6", dark_steel, 1.5)
  })
}

fn bed(brush: Brush, length: F64, depth: F64) {
  brush.box(0.0, 0.0, length, depth, wood, corner: 12.0)
  brush.box(3.0, 0.0, length - 20.0, depth - 12.0, "#e8e2f2", corner: 8.0)
  brush.box(-58.0, 0.0, 38.0, 76.0, "#ffffff", corner: 13.0)
  brush.box(30.0, 0.0, 118.0, depth - 6.0, "#7d68b8", corner: 9.0)
  brush.oval(22.0, 0.0, 48.0, 28.0, "#8d79c6")
  brush.box(-24.0, 0.0, 16.0, depth - 6.0, "#b9abe4", corner: 5.0)
  for dot in 0..12 {
    y = F64(dot % 4) * 24.0 - 42.0 + F64(dot / 4 % 2) * 12.0
    brush.disc(F64(dot / 4) * 32.0 + 4.0, y, 3.0, gold)
  }
}

fn sofa(brush: Brush, length: F64, depth: F64) {
  brush.box(0.0, 0.0, length, depth, "#4c7a55", corner: 18.0)
  seat = (length - 44.0) / 2.0
  for side in [-1.0, 1.0] {
    brush.box(side * (seat / 2.0 + 1.0), 9.0, seat - 2.0, depth - 26.0, "#76a878", corner: 9.0)
    brush.box(side * (length / 2.0 - 11.0), 4.0, 18.0, depth - 14.0, "#5f9066", corner: 9.0)
  }

  brush.placed(Vector { x: 20.0 - seat }, 0.4, () => {
    brush.box(0.0, 0.0, 32.0, 32.0, "#e9c46a", corner: 8.0)
    brush.disc(0.0, 0.0, 2.5, "#c79a35")
  })
}

fn shelf(brush: Brush, length: F64, depth: F64) {
  brush.box(0.0, 0.0, length, depth, wood, corner: 4.0)
  brush.box(0.0, 0.0, length - 10.0, depth - 10.0, "#54371f")
  covers = ["#e9c46a", "#76a878", "#b9abe4", "#efe3c8", "#4f8079", "#c98bb0"]
  books = ((length - 12.0) / 13.0).to_int_clamped(1, 100)
  for book in 0..books {
    x = (length - 12.0) * ((F64(book) + 0.5) / F64(books) - 0.5)
    tall = depth - 14.0 - scatter(book + 3) * 10.0
    cover = covers[(scatter(book + 40) * 6.0).to_int_clamped(0, 5)]
    brush.box(x, (depth - 12.0 - tall) / 2.0, 11.5, tall, cover, corner: 1.5)
    brush.line(x - 3.0, 10.0, x + 3.0, 10.0, shadow, 2.0)
  }
}

fn chest(brush: Brush, length: F64, depth: F64) {
  brush.box(0.0, 0.0, length, depth, dark_wood, corner: 8.0)
  for plank in [-1.0, 0.0, 1.0] {
    brush.box(
      0.0,
      plank * (depth - 8.0) / 3.0,
      length - 8.0,
      (depth - 14.0) / 3.0,
      wood,
      corner: 3.0,
    )
  }

  brush.upright(Vector {}, () => {
    brush.box(0.0, 0.0, 56.0, 24.0, cream, corner: 6.0)
    brush.write("TOYS", Vector { y: 1.0 }, 14.0, dark_wood)
  })
}

fn plant(brush: Brush) {
  brush.disc(0.0, 0.0, 32.0, "#c0764f")
  brush.disc(0.0, 0.0, 26.0, "#3f2a22")
  for leaf in 0..13 {
    (color, reach) = if leaf < 8 { ("#4c8a55", 18.0) } else { ("#7fbd76", 11.0) }
    brush.placed(Vector {}, F64(leaf) * tau / (if leaf < 8 { 8.0 } else { 5.0 }), () => {
      brush.oval(reach, 0.0, reach * 0.85, 6.5, color)
      brush.line(3.0, 0.0, reach * 1.5, 0.0, "rgb(20 50 25 / 0.35)", 1.0)
    })
  }
}

// The numbers on a trail and on its bolts.
import ../rules/charge { Charge, signed }
import ../rules/room { Room }
import ../rules/slide { Mark }
import ../rules/vector { Vector }
import ./brush { Brush, color_of, ink }
import ./effects { landing_point }

pub const radius = 13.0

// A bolt's number is this far along it, which clears a slipper that stops where it sparked.
const along_a_bolt = 42.0

// `home` is the place that it belongs to.
pub data Number { charge: Charge, home: Vector }

spec fn changes_at(marks: [Mark], i: Int) -> Bool {
  1 <= i < marks.size and marks[i].charge != marks[i - 1].charge
}

spec fn is_on_trail(number: Number, mark: Mark) -> Bool {
  number.charge == mark.charge and identical(number.home, mark.at)
}

spec fn is_on_bolt(number: Number, mark: Mark) -> Bool {
  mark.spark is not none and number.charge == mark.gathered()
}

// A trail's numbers, in the order that they came. A bolt has the charge that it carried, which the
// trail itself may not show, since the last unit can come in the same tick.
pub fn numbers_on(place: Room, marks: [Mark]) -> List<Number> {
  // There's one wherever the charge changed and one for each spark, and no other.
  claim every i, mark in marks {
    if changes_at(marks, i) {
      any number in result { is_on_trail(number, mark) }
    }
  }

  claim every mark in marks {
    if mark.spark is not none {
      any number in result { is_on_bolt(number, mark) }
    }
  }

  claim every number in result {
    any i, mark in marks {
      is_on_bolt(number, mark) or (changes_at(marks, i) and is_on_trail(number, mark))
    }
  }

  var found = List<Number>()
  for i, mark in marks {
    if landing_point(place, mark) is some(end) {
      home = mark.at + (end - mark.at).with_length(along_a_bolt)
      found.push(Number { charge: mark.gathered(), home })
    }

    if i > 0 and mark.charge != marks[i - 1].charge {
      found.push(Number { charge: mark.charge, home: mark.at })
    }
  }

  found
}

spec fn is_spot(at: Vector, spots: [Vector], i: Int) -> Bool {
  0 <= i < spots.size and identical(at, spots[i])
}

// `spots` are for the whole slide that `marks` begins, so that no number moves as it goes on.
pub fn draw(brush: Brush, place: Room, marks: [Mark], spots: [Vector]) {
  spec numbers = numbers_on(place, marks)

  // Each is written at its spot, on a bead of its own color, and nothing else is.
  claim every i, number in numbers {
    Brush.write(text: signed(number.charge), at: spots[i]) called
  }

  claim before Brush.write(_, text, at) {
    any i, number in numbers { is_spot(at, spots, i) and text == signed(number.charge) }
  }

  claim before Brush.disc(_, x, y, _, color) {
    any i, number in numbers {
      is_spot(Vector { x, y }, spots, i) and (color == ink or color == color_of(number.charge))
    }
  }

  // Each is at its home, or has a line back to it.
  claim every i, number in numbers {
    (spot, home) = (spots[i], number.home)
    spot == home or Brush.line(x1: spot.x, y1: spot.y, x2: home.x, y2: home.y) called
  }

  // No line is painted once a number has been.
  claim before Brush.stroke(_) { not bead called }
  claim never uses Brush.curve

  shown = numbers_on(place, marks)
  for i, number in shown {
    if spots[i] != number.home { tie(brush, spots[i], number) }
  }

  for i, number in shown { bead(brush, spots[i], number.charge) }
}

fn tie(brush: Brush, spot: Vector, number: Number) {
  brush.line(spot.x, spot.y, number.home.x, number.home.y, ink, 3.5)
  brush.line(spot.x, spot.y, number.home.x, number.home.y, color_of(number.charge), 1.5)
}

fn bead(brush: Brush, at: Vector, shown: Charge) {
  brush.disc(at.x, at.y, radius, ink)
  brush.disc(at.x, at.y, 11.5, color_of(shown))
  brush.write(signed(shown), at, 12.5, ink)
}

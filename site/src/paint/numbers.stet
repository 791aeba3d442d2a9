// The numbers on a trail and on its bolts.
import ../rules/charge { Charge, signed }
import ../rules/room { Room }
import ../rules/slide { Mark }
import ../rules/vector { Vector }
import ./brush { Brush, color_of, ink }
import ./effects { landing_point }

// A bolt's number is this far along it, which clears a slipper that stops where it sparked.
const along_a_bolt = 42.0

// `home` is the place that it belongs to.
pub data Number { charge: Charge, home: Vector }

spec fn changes_at(marks: [Mark], i: Int) -> Bool {
  1 <= i < marks.size and marks[i].charge != marks[i - 1].charge
}

spec fn is_on_trail(number: Number, mark: Mark) -> Bool {
  number.charge == mark.charge and identical(number.home, mark.at)
}

spec fn is_on_bolt(number: Number, mark: Mark) -> Bool {
  mark.spark is not none and number.charge == mark.gathered()
}

// A trail's numbers, in the order that they came. A bolt has the charge that it carried, which the
// trail itself may not show, since the last unit can come in the same tick.
pub fn numbers_on(place: Room, marks: [Mark]) -> List<Number> {
  // There's one wherever the charge changed and one for each spark, and no other.
  claim every i, mark in marks {
    if changes_at(marks, i) {
      any number in result { is_on_trail(number, mark) }
    }
  }

  claim every mark in marks {
    if mark.spark is not none {
      any number in result { is_on_bolt(number, mark) }
    }
  }

  claim every number in result {
    any i, mark in marks {
      is_on_bolt(number, mark) or (changes_at(marks, i) and is_on_trail(number, mark))
    }
  }

  var found = List<Number>()
  for i, mark in marks {
    if landing_point(place, mark) is some(end) {
      home = mark.at + (end - mark.at).with_length(along_a_bolt)
      found.push(Number { charge: mark.gathered(), home })
    }

    if i > 0 and mark.charge != marks[i - 1].charge {
      found.push(Number { charge: mark.charge, home: mark.at })
    }
  }

  found
}

pub fn draw(brush: Brush, place: Room, marks: [Mark]) {
  spec numbers = numbers_on(place, marks)

  // Each is written on a bead of its own color, and nothing else is.
  claim every number in numbers {
    Brush.write(text: signed(number.charge), at: number.home) called
  }

  claim before Brush.write(_, text, at) {
    any number in numbers { identical(at, number.home) and text == signed(number.charge) }
  }

  claim before Brush.disc(_, x, y, _, color) {
    any number in numbers {
      identical(Vector { x, y }, number.home) and (color == ink or color == color_of(number.charge))
    }
  }

  for number in numbers_on(place, marks) { bead(brush, number.home, number.charge) }
}

fn bead(brush: Brush, at: Vector, shown: Charge) {
  brush.disc(at.x, at.y, 13.0, ink)
  brush.disc(at.x, at.y, 11.5, color_of(shown))
  brush.write(signed(shown), at, 12.5, ink)
}

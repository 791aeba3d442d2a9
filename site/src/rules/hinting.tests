import ../testing/slides { hint_in }
import ./level { Level }

const aim = Shove { bearing: 90, strength: 30 }

fn aims_in(level: Level) -> List<(Int, Int)> {
  List.filled_by(4, i => {
    given = Hinted { hint: hint_in(level), presses: i + 1 }.applied_to(aim)
    (Int(given.bearing), Int(given.strength))
  })
}

test "the presses give the pieces if there are any, then the direction, and then the strength" {
  expect aims_in(:landing) == [(76, 30), (76, 50), (76, 50), (76, 50)]
  expect aims_in(:porch) == [(90, 30), (71, 30), (71, 42), (71, 42)]
}

test "an aim that happens to be the hint's isn't confirmed before that clue is given" {
  hint = hint_in(:porch)
  expect [1, 2, 3].map(presses => Hinted { hint, presses }.followed(hint.basket, hint.shove))
    == [some(Clue.pieces), some(:direction), some(:strength)]
}

test "a clue is no longer followed once the aim or a piece strays from it" {
  hint = hint_in(:porch)
  hinted = Hinted { hint, presses: 3 }
  expect hinted.followed(hint.basket, hint.shove.nudged(0, 1)) == :direction
  expect hinted.followed(hint.basket, hint.shove.nudged(1, 0)) == :pieces
  expect hinted.followed(hint.basket.putting_back(0), hint.shove) is none
}

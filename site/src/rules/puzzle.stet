// A room as it's set for a player: its basket, with every piece still in, and any hint.
import ./basket { Basket, Portable, Refusal, Spot, is_same_set, keeps_pins }
import ./room { Room }
import ./shove { Shove }
import ./slide { trail_of }
import ./thing { Thing }
import ./verdict { verdict_on }

// Every piece laid out, and a shove that then delivers the slipper.
pub type Hint { pub readonly basket: Basket, pub readonly shove: Shove }
  claim every piece in @basket.pieces { piece.spot is not none }
  claim verdict_on(@basket.room(), trail_of(@basket.room(), @shove)) == :delivered

fn checked_hint(laid: Basket, shove: Shove) -> Hint? {
  proved require every piece in laid.pieces { piece.spot is not none }

  works = verdict_on(laid.room(), trail_of(laid.room(), shove)) == :delivered
  if works { Hint { basket: laid, shove } } else { none }
}

// This hint for a basket whose pinned pieces stay as they lie. It's none if one of them is in the
// way of another's spot, or if the shove would no longer deliver.
pub fn Hint.around_pins(self, basket: Basket) -> Hint? {
  require basket.pieces.size == @basket.pieces.size
  claim if result is some(hint) {
    keeps_pins(hint.basket, basket) and hint.shove == @shove and every i, piece in basket.pieces {
      piece.is_pinned or hint.basket.pieces[i].spot == @basket.pieces[i].spot
    }
  }

  // With nothing pinned, it's never refused.
  spec is_loose = is_same_set(basket, @basket) and basket.pieces.all(piece => not piece.is_pinned)
  claim if is_loose { result is not none }

  // The loose pieces are all lifted first, since one may lie on another's spot.
  var laid = basket
  for index, piece in basket.pieces {
    invariant keeps_pins(laid, basket)
    invariant every i in 0..index { basket.pieces[i].is_pinned or laid.pieces[i].spot is none }

    if piece.is_pinned { continue }
    laid = laid.putting_back(index) catch _ { panic("it isn't pinned") }
  }

  for index, piece in basket.pieces {
    invariant keeps_pins(laid, basket)
    invariant every i, it in basket.pieces {
      it.is_pinned or laid.pieces[i].spot == if i < index { @basket.pieces[i].spot } else { none }
    }

    if piece.is_pinned { continue }
    spot = @basket.pieces[index].spot else panic("a hint lays every piece")
    laid = laid.laying(index, spot) catch _ { return none }
  }

  prove if is_loose {
    identical(laid.pieces.map(it => it.thing()), @basket.pieces.map(it => it.thing()))
  }

  prove if laid.room() returns mine {
    if @basket.room() returns usual {
      if is_loose { identical(mine, usual) }
    }
  }

  checked_hint(laid, @shove)
}

// The pinned pieces that don't lie as this hint would lay them.
pub fn Hint.strays_in(self, basket: Basket) -> List<Portable> {
  require basket.pieces.size == @basket.pieces.size

  basket.positions_out()
    .filter(i => basket.pieces[i].is_pinned and basket.pieces[i].spot != @basket.pieces[i].spot)
    .map(i => basket.pieces[i].kind)
}

pub type Puzzle { pub readonly basket: Basket, pub readonly hint: Hint? }
  claim every piece in @basket.pieces { piece.spot is none }
  claim if @hint is some(hint) { is_same_set(hint.basket, @basket) }

// `answer` has the basket's pieces where the room's builder laid them. That and the shove become
// the hint, unless a spot is forbidden or the shove misses.
pub fn Puzzle.new(own: Room, answer: [Thing], shove: Shove) -> Puzzle {
  claim identical(result.basket.own, own) and result.basket.pieces.size == answer.size

  basket = basket_for(own, answer)
  laid = lay_out(basket, answer) catch _ { return Puzzle { basket, hint: none } }
  Puzzle { basket, hint: checked_hint(laid, shove) }
}

// Why an answer's pieces can't lie where they do.
pub fn refusal_of(own: Room, answer: [Thing]) -> Refusal? {
  _ = lay_out(basket_for(own, answer), answer) catch refusal { return refusal }
  none
}

fn basket_for(own: Room, answer: [Thing]) -> Basket {
  Basket(own, answer.map(thing => Portable(thing.kind)))
}

fn lay_out(basket: Basket, answer: [Thing]) -> Basket {
  require answer.size == basket.pieces.size
  claim if succeeds {
    is_same_set(result, basket) and every piece in result.pieces { piece.spot is not none }
  }

  var laid = basket
  for index, thing in answer {
    (some(x), some(y)) = (thing.at.x.to_int(), thing.at.y.to_int())
      else fail Refusal { kind: thing.kind, obstacle: :wall }

    laid = laid.laying(index, Spot { x, y, is_turned: thing.size.x != thing.kind.width })
  }

  laid
}

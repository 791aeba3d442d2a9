// The basket's pieces, and the buttons for the one that's selected.
import browser
import icons { Icon }
import ./arranging
import ./game
import ./paint/token
import ./rules/basket { Refusal }

// An unseen copy of this keeps the note's box one size, so that no note moves the room. See
// `.steady` in layout.css.
const longest_note = Refusal { kind: :minus, obstacle: :mat }.reason()

live note = if arranging.refusal is some(reason) {
  reason
} else if arranging.thing is some(thing) {
  if arranging.is_pinned {
    "The {thing.kind.label} is pinned."
  } else {
    "Drag the {thing.kind.label} where you want it."
  }
} else if game.basket.pieces.any(piece => piece.spot is none) {
  "Press a piece in the basket to lay it out."
} else if game.basket.pieces.all(piece => piece.is_pinned) {
  "Every piece is pinned. Select one to unpin it."
} else {
  "The basket is empty. Drag a piece to move it."
}

pub view BasketBar() {
  <section class="basket" aria-label="Basket">
    <div class="wicker">
      for index, piece in game.basket.pieces key index {
        is_out = piece.spot is not none
        <button
          class="plain"
          class.out={is_out}
          aria-label="{if is_out { "Select" } else { "Take out" }} the {piece.kind.label}"
          aria-description={if piece.is_pinned { some("Pinned") } else { none }}
          aria-current={is_out and arranging.selected == index}
          on.click={arranging.pick(index)}
        >
          <canvas
            key={piece.kind.name}
            width="96"
            height="96"
            on.mount={await token.show(element, piece.kind)}
          ></canvas>
          if piece.is_pinned { <span class="pin"><Icon name={icons.pin}/></span> }
        </button>
      }
    </div>
    <div class="note steady">
      <p id="basket-note" class.refused={arranging.refusal is not none} aria-live="polite">
        {@note}
      </p>
      <span data-spare={longest_note}></span>
    </div>
    <button
      class="icon"
      aria-label="Turn"
      data-tip="Turn"
      disabled={not arranging.can_turn}
      on.click={arranging.turn()}
    >
      <Icon name={icons.rotate_cw}/>
    </button>
    <button
      class="icon"
      aria-label="Put back"
      data-tip="Put back"
      disabled={not arranging.can_move}
      on.click={arranging.put_back()}
    >
      <Icon name={icons.undo_2}/>
    </button>
    <button
      class="icon"
      aria-label="Pin"
      data-tip={if arranging.is_pinned { "Unpin" } else { "Pin" }}
      aria-pressed={arranging.is_pinned}
      disabled={arranging.thing is none}
      on.click={arranging.toggle_pin()}
    >
      <Icon name={icons.pin}/>
    </button>
  </section>
}

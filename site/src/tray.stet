// The playroom's tray of things to add, and its buttons for the piece that's selected.
import browser
import icons { Icon }
import ./paint/token
import ./playroom
import ./rules/layout { most_things }
import ./rules/thing { Kind }

live is_full = playroom.plan.things.size == most_things

live note = match playroom.selected {
  some(:slipper) => "The slipper"
  some(:bed) => "The bed"
  some(:thing(_)) if playroom.removed is none => "The only cat"
  some(:thing(index)) => "The {playroom.plan.things[index].kind.label}"
  none => "Nothing selected"
}

fn ranked(name: Str, rank: Size?) -> Text {
  if rank is some(it) { "{name}, no. {it + 1} in the basket" } else { name }
}

// An unseen copy of this keeps the note's box one size, so that no selection moves the room. See
// `.steady` in layout.css.
const longest_note = ranked("The {Kind.minus.label}", 0)

pub view Tray() {
  <section class="tray" aria-label="Things">
    <div class="kinds">
      for kind in Kind.all if kind != :bed {
        <button
          aria-label="Add a {kind.label}"
          data-tip="Add a {kind.label}"
          disabled={@is_full}
          on.click={playroom.add(kind)}
        >
          <canvas width="96" height="96" on.mount={await token.show(element, kind)}></canvas>
        </button>
      }
      <small id="count">"{playroom.plan.things.size}/{most_things}"</small>
    </div>
    <div class="selection">
      <div class="note steady">
        <span id="selected" aria-live="polite">{ranked(@note, playroom.rank)}</span>
        <span data-spare={longest_note}></span>
      </div>
      <button
        class="icon"
        aria-label="Mark for the basket"
        data-tip="Mark for the basket"
        aria-pressed={playroom.rank is not none}
        disabled={playroom.remarked is none}
        on.click={playroom.toggle_mark()}
      >
        <Icon name={icons.tag}/>
      </button>
      <button
        class="icon"
        aria-label="Turn"
        data-tip="Turn"
        disabled={playroom.turned is none or playroom.turned == playroom.plan}
        on.click={playroom.turn()}
      >
        <Icon name={icons.rotate_cw}/>
      </button>
      <button
        class="icon"
        aria-label="Remove"
        data-tip="Remove"
        disabled={playroom.removed is none}
        on.click={playroom.remove()}
      >
        <Icon name={icons.trash}/>
      </button>
    </div>
  </section>
}

// The keyboard.
import browser
import widgets/shortcuts { Command }
import ./arranging
import ./game
import ./hand { Move }
import ./moving
import ./pulling
import ./rules/vector { Vector }

pub type Act = shove | nudge(turn: i32, harder: i32) | cancel | make(Move) | shift(Vector) | pin

const for_playing: List<Command<Act>> = [
  Command { id: :shove, label: "Shove", keys: "space" },
  Command { id: :nudge(-1, 0), label: "Turn left", keys: "left" },
  Command { id: :nudge(1, 0), label: "Turn right", keys: "right" },
  Command { id: :nudge(0, 1), label: "Harder", keys: "up" },
  Command { id: :nudge(0, -1), label: "Softer", keys: "down" },
  Command { id: :cancel, label: "Drop a pull", keys: "escape" },
]

const for_moving: List<Command<Act>> = [
  Command { id: :make(:select_next(true)), label: "Select the next piece", keys: "n" },
  Command { id: :make(:select_next(false)), label: "Select the previous piece", keys: "p" },
  Command { id: :shift(Vector { x: -10.0 }), label: "Move the piece left", keys: "shift+left" },
  Command { id: :shift(Vector { x: 10.0 }), label: "Move the piece right", keys: "shift+right" },
  Command { id: :shift(Vector { y: -10.0 }), label: "Move the piece up", keys: "shift+up" },
  Command { id: :shift(Vector { y: 10.0 }), label: "Move the piece down", keys: "shift+down" },
  Command { id: :make(:turn), label: "Turn the piece", keys: "t" },
]

const for_building: List<Command<Act>> = [
  Command { id: :make(:remove), label: "Remove the piece", keys: "delete" },
  Command { id: :make(:remove), label: "Remove it, on a Mac", keys: "backspace" },
]

const for_a_basket: List<Command<Act>> = [
  Command { id: :pin, label: "Pin or unpin the piece", keys: "l" },
  Command { id: :make(:remove), label: "Put the piece back", keys: "delete" },
  Command { id: :make(:remove), label: "Put it back, on a Mac", keys: "backspace" },
]

pub live commands = if game.is_building {
  for_playing + for_moving + for_building
} else if game.has_basket {
  for_playing + for_moving + for_a_basket
} else {
  for_playing
}

var listener = shortcuts.Listener()

// The button that a click or a tap left the focus on, until the keyboard moves it. A dialog only
// borrows the focus, so nothing that happens in one counts.
var clicked: HTMLButtonElement? = none

fn focused_button() -> HTMLButtonElement? { document.active_element?.as<HTMLButtonElement>() }

// This listens on the way down, since a click on a notice doesn't come back up.
pub fn watch_clicks() { document.on_click(event => note_click(event), capture: true) }

fn note_click(event: browser.PointerEvent) {
  // A key that presses a button makes a click too, with a `detail` of 0.
  if event.detail > 0 and event.target?.as<Element>()?.closest("dialog") is none {
    @clicked = focused_button()
  }
}

// A button that was only clicked gives up the focus to Space. Preventing the key's default wouldn't
// do, since a button that has just been tapped is still pressed when Space comes up.
fn let_go_of_clicked(key: Str) {
  // A notice that's clicked away hands the focus back to where it was.
  if @clicked?.is_connected == false { @clicked = focused_button() }
  if key == "Tab" or @clicked?.matches(":focus") == false { @clicked = none }
  if key == " " and @clicked.take() is some(button) { button.blur() }
}

pub fn press(event: KeyEvent) {
  let_go_of_clicked(event.key)
  if belongs_to_a_control(event) { return }
  act = @listener.press(event, @commands) else return
  match act {
    :shove => if not event.repeat { game.shove() }
    :nudge(turn, harder) => game.nudge(turn, harder)
    :cancel => pulling.cancel()
    :make(move) => moving.make(move)
    :shift(step) => moving.shift(step)
    :pin => if not event.repeat { arranging.toggle_pin() }
  }
}

// A button that has the focus keeps Space, and a slider keeps the plain arrows.
fn belongs_to_a_control(event: KeyEvent) -> Bool {
  match document.active_element?.tag_name else "" {
    "BUTTON" => event.key == " "
    "INPUT" => event.key.starts_with("Arrow") and not event.shift
    else => false
  }
}

// The keyboard.
import browser
import widgets/shortcuts { Command }
import ./game
import ./playroom
import ./pulling
import ./rules/vector { Vector }

pub type Act =
  | shove
  | nudge(turn: i32, harder: i32)
  | cancel
  | select(is_onward: Bool)
  | shift(Vector)
  | remove

const for_playing: List<Command<Act>> = [
  Command { id: :shove, label: "Shove", keys: "space" },
  Command { id: :nudge(-1, 0), label: "Turn left", keys: "left" },
  Command { id: :nudge(1, 0), label: "Turn right", keys: "right" },
  Command { id: :nudge(0, 1), label: "Harder", keys: "up" },
  Command { id: :nudge(0, -1), label: "Softer", keys: "down" },
  Command { id: :cancel, label: "Drop a pull", keys: "escape" },
]

const for_building: List<Command<Act>> = [
  Command { id: :select(true), label: "Select the next piece", keys: "n" },
  Command { id: :select(false), label: "Select the previous piece", keys: "p" },
  Command { id: :shift(Vector { x: -10.0 }), label: "Move the piece left", keys: "shift+left" },
  Command { id: :shift(Vector { x: 10.0 }), label: "Move the piece right", keys: "shift+right" },
  Command { id: :shift(Vector { y: -10.0 }), label: "Move the piece up", keys: "shift+up" },
  Command { id: :shift(Vector { y: 10.0 }), label: "Move the piece down", keys: "shift+down" },
  Command { id: :remove, label: "Remove the piece", keys: "delete" },
  Command { id: :remove, label: "Remove it, on a Mac", keys: "backspace" },
]

pub live commands = if game.is_building { for_playing + for_building } else { for_playing }

var listener = shortcuts.Listener()

pub fn press(event: KeyEvent) {
  if belongs_to_a_control(event) { return }
  act = @listener.press(event, @commands) else return
  match act {
    :shove => if not event.repeat { game.shove() }
    :nudge(turn, harder) => game.nudge(turn, harder)
    :cancel => pulling.cancel()
    :select(is_onward) => playroom.select(is_onward)
    :shift(step) => playroom.shift(step)
    :remove => playroom.remove()
  }
}

// A button that has the focus keeps Space, and a slider keeps the arrows.
fn belongs_to_a_control(event: KeyEvent) -> Bool {
  match document.active_element?.tag_name else "" {
    "BUTTON" => event.key == " "
    "INPUT" => event.key.starts_with("Arrow")
    else => false
  }
}

// The game's notices, of which only the latest shows.
import widgets/toasts

// Only a toast that has a button goes when its caller is stopped. style.css hides that button.
pub action show(text: Text, kind: toasts.Kind = :info) {
  restart if running

  _ = await toasts.show_with_button(text, "", kind: kind, duration: 5s)
}

pub fn take_away() { show.stop() }

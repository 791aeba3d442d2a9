// A phone that's held sideways, where the panel scrolls past the room.
import test_tabs { BrowserTab, css, wait }
import ./arranging { is_in_view }
import ./helpers { choose_room, headline, open_on_touch_screen }

with test_tabs

fn shows_the_answer(tab: BrowserTab, width: Int, height: Int) -> Bool {
  [".stage", ".outcome"].all(part => is_in_view(tab, part, width, height))
}

test "the words of each hint, the verdict and Next room are in view with Shove and the room" {
  set_time_limit(120s)
  (width, height) = each((844, 390), (667, 375))
  tab = open_on_touch_screen(width, height)
  for (room, hints) in [("Landing", 2), ("Dairy", 3)] {
    choose_room(tab, room)
    tab.scroll_by(css("html"), 0.0, 2000.0)
    for _ in 0..hints {
      tab.tap("Hint")
      expect tab.has_text(css(".outcome p"), " work") and shows_the_answer(tab, width, height)
    }

    tab.tap("Shove")
    wait(6s)
    expect headline(tab) == "Delivered!" and shows_the_answer(tab, width, height)
    expect [".next", ".buttons"].all(part => is_in_view(tab, part, width, height))
  }
}

// A phone that's held sideways, where the panel scrolls past the room.
import test_tabs { BrowserTab, css, wait }
import ./testing/page { choose_room, headline, is_in_view, open_on_touch_screen, status }

with test_tabs

fn shows_the_answer(tab: BrowserTab, width: Int, height: Int) -> Bool {
  [".stage", ".outcome"].all(part => is_in_view(tab, part, width, height))
}

test "the words of each hint, the verdict and Next room are in view with Shove and the room" {
  set_time_limit(120s)
  (width, height) = each((844, 390), (667, 375))
  tab = open_on_touch_screen(width, height)
  for (room, hints) in [("Landing", 2), ("Dairy", 3)] {
    choose_room(tab, room)
    tab.scroll_by(css("html"), 0.0, 2000.0)
    for _ in 0..hints {
      tab.tap("Hint")
      expect status(tab).contains(" work") and shows_the_answer(tab, width, height)
    }

    tab.tap("Shove")
    wait(6s)
    expect headline(tab) == "Delivered!" and shows_the_answer(tab, width, height)
    expect [".next", ".buttons"].all(part => is_in_view(tab, part, width, height))
  }
}

// Some of these have lost height to the browser's own bars.
const phones = [(568, 320), (667, 331), (667, 375), (740, 360), (844, 300), (844, 390), (932, 430)]

// A pull can be made at any of these points, since the room is always there.
test "the whole room and the answer are in view, however far the page is scrolled" {
  set_time_limit(240s)
  tab = open_on_touch_screen(844, 390)
  room = each("Landing", "Dairy", "Playroom")
  if room == "Playroom" { tab.tap(room) } else { choose_room(tab, room) }
  for (width, height) in phones {
    tab.resize(width, height)
    for down in [-2000.0, 150.0, 150.0, 2000.0] {
      tab.scroll_by(css("html"), 0.0, down)
      expect shows_the_answer(tab, width, height)
    }

    expect [".buttons", ".readout"].all(part => is_in_view(tab, part, width, height))
    expect not tab.bounding_box(css(".outcome")).overlaps(tab.bounding_box(css(".buttons")))
  }
}

test "the next room opens with its basket in view, wherever Next room was pressed" {
  set_time_limit(120s)
  tab = open_on_touch_screen(667, 375)
  choose_room(tab, "Dairy")
  for button in ["Hint", "Hint", "Hint", "Shove"] { tab.tap(button) }
  wait(6s)
  expect not is_in_view(tab, ".basket", 667, 375)
  tab.tap("Next room")
  expect is_in_view(tab, ".basket", 667, 375)
}

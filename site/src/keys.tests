import test_tabs { BrowserTab, css, open_blank_tab, wait }
import ./rules/basket { Spot }
import ./rules/shove { Shove }
import ./rules/vector { Vector }
import ./testing/canvas { click_in_room, room_canvas }
import ./testing/page {
  headline, is_sliding, note, open_first_playroom, open_game, open_room, play, saved_balloon,
  saved_spots, shown_aim, status,
}

with test_tabs

fn tab_to(tab: BrowserTab, button: Str) {
  for _ in 0..40 {
    tab.press("tab")
    if tab.is_focused(button) { return }
  }

  panic("Tab doesn't reach {button}")
}

test "the arrows aim, and Space shoves" {
  tab = open_game()
  for key in ["left", "left", "left", "right", "down", "down", "up"] { tab.press(key) }
  expect shown_aim(tab) == ["88°", "29"]
  tab.press("space")
  wait(4s)
  expect headline(tab) != ""
}

test "a slider keeps its arrows, and a button keeps Space" {
  tab = open_game()
  tab.press_in("Strength", "right")
  tab.press_in("Strength up", "space")
  wait(4s)
  expect shown_aim(tab) == ["90°", "32"] and headline(tab) == ""
}

test "Space tries the direction that a click on Hint gave, and doesn't give the strength away" {
  tab = open_game()
  tab.click("Hint")
  tab.press("space")
  wait(4s)
  expect shown_aim(tab) == ["76°", "30"] and headline(tab) == "Not on the mat."
}

test "Space shoves after a click on Playroom, and after one that adds a thing" {
  set_time_limit(120s)
  tab = open_game()
  for (button, count) in [("Playroom", "5/24"), ("Add a doorknob", "6/24")] {
    tab.click(button)
    expect not is_sliding(tab)
    tab.press("space")
    expect is_sliding(tab) and tab.texts(css("#count")) == [count]
  }
}

test "a button that's reached with Tab takes Space each time" {
  tab = open_game()
  tab_to(tab, "Hint")
  tab.press("space")
  tab.press("space")
  expect shown_aim(tab) == ["76°", "50"] and status(tab).contains("This one works.")
}

// The name of every button that Tab comes to. Playroom is put last, since it changes the rest.
fn buttons_in(tab: BrowserTab) -> List<Text> {
  var names = List<Text>()
  for _ in 0..40 {
    tab.press("tab")
    if tab.count(css("button:focus")) == 0 { continue }
    name = tab.name_of(css("button:focus"))
    if not names.has(name) { names.push(name) }
  }

  all_but_playroom = names.filter(name => name != "Playroom")
  all_but_playroom + ["Playroom"]
}

// All that any button changes.
fn settings(tab: BrowserTab) -> List<Text> {
  tab.texts(css(".brief h2, .dial b, #count, dialog h2, .toast"))
    + ["{tab.attribute("Mute", "aria-pressed") else ""} {tab.stored(:local, "playroom") else ""}"]
}

// Aiming ends a slide.
fn skip_slide(tab: BrowserTab) {
  tab.press("left")
  tab.press("right")
}

test "after any button is clicked or tapped, Space shoves and does nothing else" {
  set_time_limit(240s)
  (is_building, is_tapped) = (each(false, true), each(false, true))
  tab = open_blank_tab()
  if is_tapped { tab.add_touch_screen() }
  tab.set_frame_rate(5)
  tab.visit("/")
  if is_building {
    tab.click("Playroom")
    tab.click("Add a sofa")
  }

  buttons = buttons_in(tab)
  expect buttons.size == if is_building { 25 } else { 10 }
  for button in buttons {
    if tab.is_disabled(button) { tab.click("Add a sofa") }
    if is_tapped { tab.tap(button) } else { tab.click(button) }
    if tab.count(css("dialog")) > 0 { tab.press("escape") }
    if button == "Shove" { skip_slide(tab) }

    // Its notice may lie over the next button.
    if button == "Share" { wait(6s) }
    expect not is_sliding(tab)
    before = settings(tab)
    tab.press("space")
    expect is_sliding(tab) and settings(tab) == before
    skip_slide(tab)
  }
}

test "however a dialog is closed, its opener takes Space again just if the keyboard reached it" {
  set_time_limit(120s)
  tab = open_game()
  for is_clicked in [true, false] {
    for closer in ["escape", "space", "click"] {
      if is_clicked { tab.click("How to play") } else { tab.press_in("How to play", "space") }
      expect tab.is_focused("Close")
      if closer == "click" { tab.click("Close") } else { tab.press(closer) }
      expect tab.count(css("dialog")) == 0 and not is_sliding(tab)
      tab.press("space")
      expect is_sliding(tab) == is_clicked and tab.is_visible("Close") != is_clicked
      tab.press("escape")
      tab.press("tab")
      skip_slide(tab)
    }
  }
}

test "a button in a dialog takes Space even after it's clicked" {
  tab = open_first_playroom()
  tab.click("Share")
  tab.click("Copy")
  tab.set_clipboard("something else")
  tab.press("space")
  expect tab.copied() == tab.value("Link") and not is_sliding(tab)
}

test "Space goes by whether the keyboard or a click came to a button last" {
  tab = open_game()
  tab.click("Strength up")
  tab.press("tab")
  tab.press("shift+tab")
  tab.press("space")
  tab.press("space")
  expect shown_aim(tab) == ["90°", "33"] and not is_sliding(tab)

  // Enter still presses a button that was clicked, and a Space that's held down doesn't.
  tab.click("Strength up")
  tab.press("enter")
  tab.key_down("space")
  tab.key_repeat("space")
  tab.key_up("space")
  expect shown_aim(tab) == ["90°", "35"] and is_sliding(tab)
}

test "Space shoves after a notice is clicked away" {
  tab = open_first_playroom()
  tab.type("Strength", "10")
  if each(false, true) { tab.click("Share") } else { tab.press_in("Share", "space") }
  tab.click(css(".toast button"))
  tab.press("space")
  expect is_sliding(tab)
}

test "Space shoves after a click on a button that then goes away, or is disabled" {
  set_time_limit(120s)
  tab = open_game()
  play(tab, Shove { bearing: 76, strength: 50 })
  tab.click("Next room")
  tab.press("space")
  expect is_sliding(tab)

  tab.click("Playroom")
  while tab.is_enabled("Add a wool rug") { tab.click("Add a wool rug") }
  tab.press("space")
  expect is_sliding(tab) and tab.texts(css("#count")) == ["24/24"]
}

test "after a slider is clicked, Shift and an arrow moves the piece, and an arrow alone the slider" {
  set_time_limit(120s)
  tab = open_room("Apple Loft")
  tab.click("Hint")
  tab.click("Strength")
  tab.press("n")
  tab.press("shift+right")
  expect saved_spots(tab)[0] == Spot { x: 210, y: 390 } and shown_aim(tab) == ["90°", "51"]
  tab.press("right")
  expect saved_spots(tab)[0] == Spot { x: 210, y: 390 } and shown_aim(tab) == ["90°", "52"]

  tab.press("l")
  tab.click("Shove")
  wait(6s)
  verdict = headline(tab)
  tab.press_in("Strength", "shift+right")
  expect saved_spots(tab)[0] == Spot { x: 210, y: 390 } and shown_aim(tab) == ["90°", "52"]
  expect verdict != "" and headline(tab) == verdict
  expect note(tab) == "The wool rug is pinned, so unpin it first."
}

test "after Direction is clicked in the playroom, Shift and an arrow moves the balloon" {
  tab = open_first_playroom()
  click_in_room(tab, 470.0, 340.0)
  tab.click("Direction")
  aim = shown_aim(tab)
  tab.press("shift+up")
  expect saved_balloon(tab) == Vector { x: 470.0, y: 330.0 } and shown_aim(tab) == aim
}

test "each moving key moves the piece and nothing else, whatever has the focus" {
  set_time_limit(240s)
  is_building = each(false, true)
  tab = open_room("Porch")
  tab.click(if is_building { "Playroom" } else { "Hint" })
  var at = if is_building { Vector { x: 470.0, y: 340.0 } } else { Vector { x: 590.0, y: 400.0 } }
  click_in_room(tab, at.x, at.y)
  for control in [room_canvas, "Strength up", "Direction", "Strength", "Replay"] {
    // Replay can have the focus only after a slide, and is disabled again by the first move.
    play(tab, Shove { bearing: 90, strength: 5 })
    tab.focus(control)
    for (key, x, y) in [("up", 0, -10), ("right", 10, 0), ("down", 0, 10), ("left", -10, 0)] {
      tab.press("shift+{key}")
      at += Vector { x: F64(x), y: F64(y) }
      expect shown_aim(tab) == ["90°", "5"]
      expect if is_building {
        saved_balloon(tab) == at
      } else {
        saved_spots(tab)[0].map(spot => Vector { x: F64(spot.x), y: F64(spot.y) }) == at
      }
    }
  }
}

test "where no piece can be moved, a slider keeps its arrows with Shift too" {
  tab = open_game()
  tab.press_in("Strength", "shift+right")
  expect shown_aim(tab) == ["90°", "31"]
}

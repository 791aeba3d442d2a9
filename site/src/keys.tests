import test_tabs { BrowserTab, css, wait }
import ./helpers { headline, open_game, shown_aim }

with test_tabs

const status = css(".outcome p")

fn is_sliding(tab: BrowserTab) -> Bool { tab.texts(status) == ["Sliding…"] }

fn tab_to(tab: BrowserTab, button: Str) {
  for _ in 0..40 {
    tab.press("tab")
    if tab.is_focused(button) { return }
  }

  panic("Tab doesn't reach {button}")
}

test "the arrows aim, and Space shoves" {
  tab = open_game()
  for key in ["left", "left", "left", "right", "down", "down", "up"] { tab.press(key) }
  expect shown_aim(tab) == ["88°", "29"]
  tab.press("space")
  wait(4s)
  expect headline(tab) != ""
}

test "a slider keeps its arrows, and a button keeps Space" {
  tab = open_game()
  tab.press_in("Strength", "right")
  tab.press_in("Strength up", "space")
  wait(4s)
  expect shown_aim(tab) == ["90°", "32"] and headline(tab) == ""
}

test "Space tries the direction that a click on Hint gave, and doesn't give the strength away" {
  tab = open_game()
  tab.click("Hint")
  tab.press("space")
  wait(4s)
  expect shown_aim(tab) == ["76°", "30"] and headline(tab) == "Not on the mat."
}

test "Space shoves after a click on Playroom, and after one that adds a thing" {
  set_time_limit(120s)
  tab = open_game()
  for (button, count) in [("Playroom", "5/24"), ("Add a doorknob", "6/24")] {
    tab.click(button)
    expect not is_sliding(tab)
    tab.press("space")
    expect is_sliding(tab) and tab.texts(css("#count")) == [count]
  }
}

test "a button that's reached with Tab takes Space each time" {
  tab = open_game()
  tab_to(tab, "Hint")
  tab.press("space")
  tab.press("space")
  expect shown_aim(tab) == ["76°", "50"] and tab.has_text(status, "This one works.")
}

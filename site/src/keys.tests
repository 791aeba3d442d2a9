import test_tabs { wait }
import ./helpers { headline, open_game, shown_aim }

with test_tabs

test "the arrows aim, and Space shoves" {
  tab = open_game()
  for key in ["left", "left", "left", "right", "down", "down", "up"] { tab.press(key) }
  expect shown_aim(tab) == ["88°", "29"]
  tab.press("space")
  wait(4s)
  expect headline(tab) != ""
}

test "a slider keeps its arrows, and a button keeps Space" {
  tab = open_game()
  tab.press_in("Strength", "right")
  tab.press_in("Strength up", "space")
  wait(4s)
  expect shown_aim(tab) == ["90°", "32"] and headline(tab) == ""
}

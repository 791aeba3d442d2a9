import test_tabs { css, wait }
import ./rules/shove { Shove }
import ./testing/page { headline, is_sliding, open_game, play, set_aim, shown_aim, status }
import ./testing/rooms { whirl }

with test_tabs

const goals = css(".goals li")

test "a delivery ticks off every goal" {
  tab = open_game()
  expect tab.texts(goals) == ["Stop on the bedside mat", "Spare the cat"]
  play(tab, Shove { bearing: 76, strength: 45 })
  expect headline(tab) == "Delivered!"
  expect tab.texts(goals) == ["Stop on the bedside mat (met)", "Spare the cat (met)"]
}

test "a slide that falls short misses only the mat" {
  tab = open_game()
  play(tab, Shove { bearing: 76, strength: 20 })
  expect headline(tab) == "Not on the mat."
  expect tab.texts(goals) == ["Stop on the bedside mat (missed)", "Spare the cat (met)"]
}

test "the cat is crossed out when it's zapped, and the verdict waits for the end" {
  tab = open_game()
  set_aim(tab, Shove { bearing: 90, strength: 40 })
  tab.click("Shove")
  wait(1s)
  expect tab.texts(goals) == ["Stop on the bedside mat", "Spare the cat"]
  wait(1s)
  expect tab.texts(goals) == ["Stop on the bedside mat", "Spare the cat (missed)"]
  expect headline(tab) == ""
  wait(2s)
  expect headline(tab) == "You zapped the cat!"
}

test "a slide that never stops is judged after twenty seconds" {
  set_time_limit(120s)
  heap = "_minus.560.160".repeat(8)
  tab = open_game(address: "/?room=90.30_110.100_896.100_wool.300.100_cat.500.500{heap}")
  tab.click("Shove")
  wait(19500ms)
  expect is_sliding(tab)
  wait(1s)
  expect headline(tab) == "It never stopped."
}

test "a slipper that's cut off as it passes over the mat isn't delivered" {
  set_time_limit(120s)
  tab = open_game(address: "/?room={whirl}")
  play(tab, Shove { bearing: 141, strength: 89 })
  wait(15s)
  expect headline(tab) == "It never stopped." and status(tab).contains("Try less charge")
  expect tab.texts(goals) == ["Stop on the bedside mat (missed)", "Spare the cat (met)"]
}

test "a second press of Shove doesn't start the slide again" {
  tab = open_game()
  set_aim(tab, Shove { bearing: 76, strength: 45 })
  tab.click("Shove")
  wait(2s)
  tab.press_in("Shove", "enter")
  wait(1s)
  expect headline(tab) == "Delivered!"
}

test "the first hint gives the direction, the second the strength, and the next room starts over" {
  tab = open_game()
  tab.click("Hint")
  expect shown_aim(tab) == ["76°", "30"] and status(tab).contains("This direction works.")
  tab.click("Hint")
  expect status(tab).contains("This one works.")

  // The words go as soon as they're no longer true.
  tab.click("Direction up")
  expect status(tab).contains("Press anywhere")
  tab.click("Hint")
  tab.click("Shove")
  wait(4s)
  tab.click("Next room")
  tab.click("Hint")
  expect shown_aim(tab) == ["98°", "30"]
}

test "the keys don't reach the game while the help is open" {
  tab = open_game()
  tab.click("How to play")
  expect tab.is_visible("Turn left")
  tab.press("left")
  tab.press("escape")
  expect not tab.is_visible("Turn left") and shown_aim(tab) == ["90°", "30"]
}

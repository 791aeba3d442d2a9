import test_tabs { BrowserTab, css }
import ./basket_bar { open_room, press_pin_for, saved_spots }
import ./helpers { drag_in_room, shown_aim }
import ./rules/basket { Spot }

with test_tabs

const unpin = "The hint won't work with what's pinned. Unpin the minus balloon to take it."

fn shows_only(tab: BrowserTab, words: Str) -> Bool {
  tab.count(css(".toast")) == 1 and tab.has_text(css(".toast"), words)
}

fn pin_the_balloon_astray(tab: BrowserTab) {
  tab.click("Hint")
  drag_in_room(tab, (590.0, 400.0), (530.0, 350.0))
  tab.pointer_up()
  tab.click("Pin")
}

test "three refused hints leave one notice, which goes when the hint is given" {
  set_time_limit(120s)
  tab = open_room("Porch")
  pin_the_balloon_astray(tab)
  for _ in 0..3 { tab.click("Hint") }
  expect shows_only(tab, unpin)
  press_pin_for(tab, "minus balloon")
  tab.click("Hint")
  expect saved_spots(tab) == [some(Spot { x: 590, y: 400 })] and shown_aim(tab)[0] == "71°"
  expect tab.count(css(".toast")) == 0
}

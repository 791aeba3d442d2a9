import test_tabs { BrowserTab, css, wait }
import ./rules/basket { Spot }
import ./testing/canvas { click_in_room, drag_in_room }
import ./testing/page {
  choose_room, open_playroom, open_room, press_pin_for, saved_spots, selection, shown_aim,
  store_playroom, take_hints,
}
import ./testing/rooms { gift }

with test_tabs

const unpin = "The hint won't work with what's pinned. Unpin the minus balloon to take it."

fn shows_only(tab: BrowserTab, words: Str) -> Bool {
  tab.count(css(".toast")) == 1 and tab.has_text(css(".toast"), words)
}

fn pin_the_balloon_astray(tab: BrowserTab) {
  tab.click("Hint")
  drag_in_room(tab, (590.0, 400.0), (530.0, 350.0))
  tab.pointer_up()
  tab.click("Pin")
}

test "three refused hints leave one notice, which goes when the hint is given" {
  set_time_limit(120s)
  tab = open_room("Porch")
  pin_the_balloon_astray(tab)
  take_hints(tab, 3)
  expect shows_only(tab, unpin)
  press_pin_for(tab, "minus balloon")
  tab.click("Hint")
  expect saved_spots(tab) == [some(Spot { x: 590, y: 400 })] and shown_aim(tab)[0] == "71°"
  expect tab.count(css(".toast")) == 0
}

test "a notice goes when the room is left, by any way out, and otherwise after five seconds" {
  set_time_limit(120s)
  tab = open_room("Porch")
  pin_the_balloon_astray(tab)
  tab.click("Hint")
  wait(4s)
  tab.click("Hint")
  wait(4s)
  expect shows_only(tab, unpin)
  match each("rooms", "playroom", "stay") {
    "rooms" => choose_room(tab, "Snug")
    "playroom" => tab.click("Playroom")
    else => wait(2s)
  }

  expect tab.count(css(".toast")) == 0
}

test "any notice takes the place of the one before, and Share's goes once it shares" {
  set_time_limit(120s)
  tab = open_room("Porch")
  pin_the_balloon_astray(tab)
  tab.visit("/?room=damaged")
  expect shows_only(tab, "That link is damaged")
  tab.click("Hint")
  expect shows_only(tab, unpin)

  store_playroom(tab, gift.replace("780.480", "786.60"))
  tab.click("Playroom")
  for _ in 0..2 { tab.press_in("Share", "enter") }
  click_in_room(tab, 786.0, 60.0)
  tab.press("shift+up")
  expect shows_only(tab, "Your friend couldn't lay")
  tab.type("Strength", "10")
  tab.press_in("Share", "enter")
  expect shows_only(tab, "First find a shove")
  tab.type("Strength", "56")
  tab.press_in("Share", "enter")
  expect tab.is_visible("Link") and tab.count(css(".toast")) == 0
}

test "a notice stays when another tab changes the playroom" {
  tab = open_playroom()
  tab.type("Strength", "10")
  tab.click("Share")
  store_playroom(tab, gift)
  expect selection(tab) == "5/24 Nothing selected" and shows_only(tab, "First find a shove")
}

// Pins, as a player meets them.
import test_tabs { BrowserTab, css, wait }
import ./rules/basket { Spot }
import ./testing/canvas {
  click_in_room, drag_in_room, has_balloon_at, has_pin, has_pinned_balloon_at, has_slipper_at,
  has_tag, point_in_room, room_canvas,
}
import ./testing/page {
  choose_room, headline, in_basket, is_sliding, note, open_game, open_gift, open_room,
  pins_in_basket, play_the_hint, press_pin_for, saved_spots, send_back, shown_aim, shown_charge,
  status, take_hints, tally,
}

with test_tabs

test "a pinned piece wears a pin in place of its tag, and its place in the basket shows one" {
  set_time_limit(120s)
  tab = open_room("Apple Loft")
  for (wool, pins) in [
    (`{"x":420,"y":200}`, [true, false, false]),
    (`{"x":420,"y":200}`, [false, false, true]),
    ("null", [false, true, false]),
  ] {
    spots = wool + `,{"x":270,"y":260},{"x":650,"y":360}`
    saved = `"spots":[` + spots + `],"pins":[` + pins.map(it => "{it}").join(",") + "]"
    tab.store(:local, "baskets", `{"rooms":[{"level":"loft",` + saved + "}]}")
    expect pins_in_basket(tab) == pins and has_pin(tab, 504.0, 254.0) == pins[0]
    expect has_tag(tab, 504.0, 254.0) == (wool != "null" and not pins[0])
    for (x, y, is_pinned) in [(270.0, 260.0, pins[1]), (650.0, 360.0, pins[2])] {
      expect has_pinned_balloon_at(tab, x, y) == is_pinned
        and has_balloon_at(tab, x, y) != is_pinned
    }
  }
}

test "a rug whose tag is under the sofa wears its pin in a corner that shows" {
  tab = open_room("Apple Loft")
  saved = `"spots":[{"x":200,"y":390}],"pins":[true]`
  tab.store(:local, "baskets", `{"rooms":[{"level":"loft",` + saved + "}]}")
  expect has_pin(tab, 284.0, 336.0)
}

test "a balloon that was saved before there were pins opens where it was, unpinned" {
  tab = open_room("Porch")
  spots = `"spots":[{"x":590,"y":400,"is_turned":false}]`
  tab.store(:local, "baskets", `{"rooms":[{"level":"porch",` + spots + "}]}")
  tab.reload()
  expect has_balloon_at(tab, 590.0, 400.0) and pins_in_basket(tab) == [false]
}

fn is_delivered_at(tab: BrowserTab, x: F64, y: F64, charge: Str) -> Bool {
  wait(6s)
  headline(tab) == "Delivered!" and shown_charge(tab) == charge and has_slipper_at(tab, x, y)
}

test "a drag from a pinned rug aims, and the same drag moves it once it's unpinned" {
  set_time_limit(120s)
  tab = open_room("Apple Loft")
  tab.click("Hint")
  press_pin_for(tab, "wool rug")
  drag_in_room(tab, (150.0, 430.0), (93.0, 466.0))
  tab.pointer_up()
  expect saved_spots(tab)[0] == Spot { x: 200, y: 390 } and shown_aim(tab) == ["58°", "28"]
  expect is_delivered_at(tab, 781.0, 301.0, "+7")

  press_pin_for(tab, "wool rug")
  drag_in_room(tab, (150.0, 430.0), (93.0, 466.0))
  tab.pointer_up()
  expect saved_spots(tab)[0] == Spot { x: 143, y: 426 } and status(tab).starts_with("To aim")
}

test "L pins the selected piece, and then no key moves it, turns it or puts it back" {
  set_time_limit(120s)
  tab = open_room("Apple Loft")
  tab.press("l")
  expect tab.is_disabled("Pin") and pins_in_basket(tab) == [false, false, false]
  tab.click("Hint")
  laid = saved_spots(tab)
  for (index, name) in [(0, "wool rug"), (1, "plus balloon")] {
    tab.press("n")
    for key in ["shift+right", "shift+up", "t", "delete", "backspace"] {
      tab.press("l")
      expect note(tab) == "The {name} is pinned." and pins_in_basket(tab)[index]
      expect tab.attribute("Pin", "aria-pressed") == "true"
      expect tab.is_disabled("Turn") and tab.is_disabled("Put back")
      tab.press(key)
      expect note(tab) == "The {name} is pinned, so unpin it first." and saved_spots(tab) == laid
      tab.press("l")
      expect note(tab) == "Drag the {name} where you want it." and not tab.is_disabled("Put back")
    }
  }

  tab.press("p")
  tab.press("shift+right")
  expect saved_spots(tab)[0] == Spot { x: 210, y: 390 }
}

test "a piece that's pinned in the middle of a drag stays where it has got to" {
  tab = open_room("Porch")
  tab.click("Hint")
  drag_in_room(tab, (590.0, 400.0), (590.0, 300.0))
  tab.press("l")
  point_in_room(tab, 590.0, 200.0)
  tab.pointer_up()
  expect has_pinned_balloon_at(tab, 590.0, 300.0) and shown_aim(tab) == ["90°", "30"]
}

test "the keys still work once L has disabled the button that has the focus" {
  tab = open_gift()
  tab.click("Take out the wool rug")
  tab.click("Turn")
  for is_pinned in [true, false] {
    tab.press("l")
    wait(500ms)
    expect pins_in_basket(tab)[0] == is_pinned
  }
}

test "Space shoves after a click on Pin, and leaves the pin in" {
  tab = open_gift()
  tab.click("Take out the wool rug")
  tab.click("Pin")
  tab.press("space")
  expect is_sliding(tab) and pins_in_basket(tab)[0]
}

test "the landing and the playroom have no pins" {
  tab = open_game()
  if each(false, true) {
    tab.click("Playroom")
    tab.click("Add a wool rug")
    tab.click("Mark for the basket")

    // Any key would bring up the tooltip of a button that kept the focus.
    tab.focus(room_canvas)
  }

  before = tab.screen()
  tab.press("l")
  expect tab.count(css("[aria-label=Pin]")) == 0 and tab.screen() == before
}

fn spots_at(points: [(Int, Int)]) -> List<Spot?> { points.map(((x, y)) => some(Spot { x, y })) }

test "a pin outlasts a reload, and Hint lays the other pieces round it" {
  set_time_limit(120s)
  tab = open_room("Apple Loft")
  tab.click("Hint")
  drag_in_room(tab, (650.0, 360.0), (660.0, 360.0))
  tab.pointer_up()
  tab.click("Pin")
  send_back(tab, "wool rug")
  send_back(tab, "plus balloon")
  tab.reload()
  expect has_pinned_balloon_at(tab, 660.0, 360.0) and in_basket(tab) == 2

  laid = spots_at([(200, 390), (270, 260), (660, 360)])
  take_hints(tab, 3)
  expect saved_spots(tab) == laid and pins_in_basket(tab) == [false, false, true]
  expect shown_aim(tab) == ["58°", "28"] and status(tab) == "This one works. Press Shove."
  tab.click("Shove")
  expect is_delivered_at(tab, 788.0, 302.0, "+7")
  send_back(tab, "wool rug")
  expect in_basket(tab) == 1
  tab.click("Hint")
  expect saved_spots(tab) == laid
}

test "Hint leaves a friend's pinned pieces as they lie, and a reload forgets them" {
  set_time_limit(120s)
  tab = open_gift()
  tab.click("Hint")
  tab.click("Select the wool rug")
  tab.click("Turn")
  tab.click("Pin")
  drag_in_room(tab, (780.0, 480.0), (100.0, 100.0))
  tab.pointer_up()
  tab.click("Pin")
  send_back(tab, "minus balloon")
  take_hints(tab, 2)
  expect has_balloon_at(tab, 470.0, 340.0) and shown_aim(tab) == ["86°", "56"]
  expect has_pin(tab, 344.0, 534.0) and has_pin(tab, 115.0, 115.0)
  tab.click("Shove")
  expect is_delivered_at(tab, 816.0, 227.0, "+5")
  tab.reload()
  expect in_basket(tab) == 3 and pins_in_basket(tab) == [false, false, false]
  expect tab.stored(:local, "baskets") is none
}

test "a hint that a pinned piece would spoil or block is refused, and changes nothing" {
  set_time_limit(120s)
  (x, y) = each((850, 60), (280, 260))
  tab = open_room("Apple Loft")
  tab.click("Hint")
  press_pin_for(tab, "wool rug")
  send_back(tab, "plus balloon")
  drag_in_room(tab, (650.0, 360.0), (F64(x), F64(y)))
  tab.pointer_up()
  tab.click("Pin")
  tab.click("Shove")
  tab.click("Hint")
  expect tab.is_visible(
    "The hint won't work with what's pinned. Unpin the minus balloon to take it."
  )
  expect not tab.bounding_box(css(".toast")).overlaps(tab.bounding_box(css(".controls")))
  expect saved_spots(tab) == [some(Spot { x: 200, y: 390 }), none, some(Spot { x, y })]
  expect is_sliding(tab) and shown_aim(tab) == ["90°", "30"]

  // That press wasn't counted, so this one gives only the direction.
  press_pin_for(tab, "minus balloon")
  tab.click("Hint")
  expect saved_spots(tab) == spots_at([(200, 390), (270, 260), (650, 360)])
  expect shown_aim(tab) == ["58°", "30"] and status(tab).starts_with("This direction works.")
}

test "pinning and unpinning leave a slide, its verdict and the aim alone" {
  set_time_limit(120s)
  tab = open_room("Porch")
  take_hints(tab, 3)
  tab.click("Shove")
  wait(600ms)
  press_pin_for(tab, "minus balloon")
  expect is_sliding(tab) and pins_in_basket(tab) == [true]
  expect is_delivered_at(tab, 785.0, 432.0, "+6")
  tab.click("Pin")
  expect pins_in_basket(tab) == [false] and shown_aim(tab) == ["71°", "42"]
  tab.type("Replay", "0")
  expect headline(tab) == "Delivered!" and shown_charge(tab) == "0"
  expect has_slipper_at(tab, 130.0, 430.0)
}

test "two tabs follow each other's pins, and only a piece that moves skips the other's slide" {
  set_time_limit(120s)
  (first, second) = (open_room("Porch"), open_room("Porch"))
  take_hints(first, 3)
  press_pin_for(first, "minus balloon")
  expect pins_in_basket(second) == [true] and has_pinned_balloon_at(second, 590.0, 400.0)
  first.press("delete")
  first.click("Shove")
  wait(600ms)
  press_pin_for(second, "minus balloon")
  expect is_sliding(first) and pins_in_basket(first) == [false]
  expect note(first) == "Drag the minus balloon where you want it."
  expect first.count(css(".stars .won")) == 0
  second.click("Put back")
  expect in_basket(first) == 1 and first.texts(css(".stars .won")) == ["Deliver it (won)"]
}

test "a piece that another tab pins is let go of by the pointer that holds it" {
  set_time_limit(120s)
  (first, second) = (open_room("Porch"), open_room("Porch"))
  first.click("Hint")
  drag_in_room(first, (590.0, 400.0), (590.0, 300.0))
  press_pin_for(second, "minus balloon")
  point_in_room(first, 590.0, 200.0)
  first.pointer_up()
  expect saved_spots(first) == spots_at([(590, 300)]) and pins_in_basket(first) == [true]
  expect note(first) == "The minus balloon is pinned."
}

test "with every piece pinned, the page says so, and Hint names the two that are astray" {
  set_time_limit(120s)
  tab = open_room("Apple Loft")
  tab.click("Hint")
  for (from, to) in [((270.0, 260.0), (150.0, 100.0)), ((650.0, 360.0), (850.0, 60.0))] {
    drag_in_room(tab, from, to)
    tab.pointer_up()
  }

  for name in ["wool rug", "plus balloon", "minus balloon"] { press_pin_for(tab, name) }
  click_in_room(tab, 500.0, 450.0)
  expect note(tab) == "Every piece is pinned. Select one to unpin it."
  expect status(tab) == "To aim, press anywhere but on a loose piece, pull back, and let go."
  tab.click("Hint")
  strays = "the plus balloon and the minus balloon"
  expect tab.is_visible("The hint won't work with what's pinned. Unpin {strays} to take it.")
  expect shown_aim(tab) == ["90°", "30"]
}

test "choosing the same room again keeps its pin and its star, and starts the hints over" {
  set_time_limit(120s)
  tab = open_room("Porch")
  play_the_hint(tab)
  press_pin_for(tab, "minus balloon")
  choose_room(tab, "Porch")
  expect has_pinned_balloon_at(tab, 590.0, 400.0) and tally(tab) == "★ 1/54"
  expect shown_aim(tab) == ["90°", "30"] and tab.is_disabled("Replay")
  for (aim, words) in [
    ("90° 30", "The pieces work here. Find the shove, or take another hint."),
    ("71° 30", "This direction works. Find the strength, or take another hint."),
    ("71° 42", "This one works. Press Shove."),
  ] {
    tab.click("Hint")
    expect shown_aim(tab).join(" ") == aim and status(tab) == words
  }

  before = tab.screen()
  tab.click("Hint")
  expect tab.screen() == before and has_pinned_balloon_at(tab, 590.0, 400.0)
}

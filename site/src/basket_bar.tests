// Pins, as a player meets them.
import json
import test_tabs { BrowserTab, css, wait }
import ./arranging { has_balloon_at, has_slipper_at, in_basket, note, open_gift, send_back }
import ./helpers {
  choose_room, drag_in_room, has_pin, has_tag, headline, open_game, point_in_room, shown_aim,
  shown_charge,
}
import ./playroom { forecast }
import ./rules/basket { Spot }
import ./rules/furnishing { Furnishing }

with test_tabs

fn open_room(name: Str) -> BrowserTab {
  tab = open_game()
  choose_room(tab, name)
  tab
}

// Whether each of the basket's places shows a pin.
fn pins_in_basket(tab: BrowserTab) -> List<Bool> {
  List.filled_by(tab.count(css(".wicker button")), i => {
    tab.count(css(".wicker button:nth-child({i + 1}) .pin svg")) == 1
  })
}

fn has_pinned_balloon_at(tab: BrowserTab, x: F64, y: F64) -> Bool {
  has_pin(tab, x + 19.0, y + 19.0, layer: "#room") and not has_balloon_at(tab, x, y)
}

test "a pinned piece wears a pin in place of its tag, and its place in the basket shows one" {
  set_time_limit(120s)
  tab = open_room("Apple Loft")
  for (wool, pins) in [
    (`{"x":420,"y":200}`, [true, false, false]),
    (`{"x":420,"y":200}`, [false, false, true]),
    ("null", [false, true, false]),
  ] {
    spots = wool + `,{"x":270,"y":260},{"x":650,"y":360}`
    saved = `"spots":[` + spots + `],"pins":[` + pins.map(it => "{it}").join(",") + "]"
    tab.store(:local, "baskets", `{"rooms":[{"level":"loft",` + saved + "}]}")
    expect pins_in_basket(tab) == pins and has_pin(tab, 504.0, 254.0) == pins[0]
    expect has_tag(tab, 504.0, 254.0) == (wool != "null" and not pins[0])
    for (x, y, is_pinned) in [(270.0, 260.0, pins[1]), (650.0, 360.0, pins[2])] {
      expect has_pinned_balloon_at(tab, x, y) == is_pinned
        and has_balloon_at(tab, x, y) != is_pinned
    }
  }
}

test "a rug whose tag is under the sofa wears its pin in a corner that shows" {
  tab = open_room("Apple Loft")
  saved = `"spots":[{"x":200,"y":390}],"pins":[true]`
  tab.store(:local, "baskets", `{"rooms":[{"level":"loft",` + saved + "}]}")
  expect has_pin(tab, 284.0, 336.0)
}

test "a balloon that was saved before there were pins opens where it was, unpinned" {
  tab = open_room("Porch")
  spots = `"spots":[{"x":590,"y":400,"is_turned":false}]`
  tab.store(:local, "baskets", `{"rooms":[{"level":"porch",` + spots + "}]}")
  tab.reload()
  expect has_balloon_at(tab, 590.0, 400.0) and pins_in_basket(tab) == [false]
}

// Pins a piece that's out, or unpins it.
fn press_pin_for(tab: BrowserTab, name: Str) {
  tab.click("Select the {name}")
  tab.click("Pin")
}

// Where the pieces lie in the cottage room that was changed last, as the browser has saved them.
fn saved_spots(tab: BrowserTab) -> List<Spot?> {
  furnishing = json.decode<Furnishing>(tab.stored(:local, "baskets") else panic("nothing saved"))
  furnishing.rooms.last()?.spots else []
}

fn is_delivered_at(tab: BrowserTab, x: F64, y: F64, charge: Str) -> Bool {
  wait(6s)
  headline(tab) == "Delivered!" and shown_charge(tab) == charge and has_slipper_at(tab, x, y)
}

test "a drag from a pinned rug aims, and the same drag moves it once it's unpinned" {
  set_time_limit(120s)
  tab = open_room("Apple Loft")
  tab.click("Hint")
  press_pin_for(tab, "wool rug")
  drag_in_room(tab, (150.0, 430.0), (93.0, 466.0))
  tab.pointer_up()
  expect saved_spots(tab)[0] == Spot { x: 200, y: 390 } and shown_aim(tab) == ["58°", "28"]
  expect is_delivered_at(tab, 781.0, 301.0, "+7")

  press_pin_for(tab, "wool rug")
  drag_in_room(tab, (150.0, 430.0), (93.0, 466.0))
  tab.pointer_up()
  expect saved_spots(tab)[0] == Spot { x: 143, y: 426 } and forecast(tab).starts_with("To aim")
}

test "L pins the selected piece, and then no key moves it, turns it or puts it back" {
  set_time_limit(120s)
  tab = open_room("Apple Loft")
  tab.press("l")
  expect tab.is_disabled("Pin") and pins_in_basket(tab) == [false, false, false]
  tab.click("Hint")
  laid = saved_spots(tab)
  for (index, name) in [(0, "wool rug"), (1, "plus balloon")] {
    tab.press("n")
    for key in ["shift+right", "shift+up", "t", "delete", "backspace"] {
      tab.press("l")
      expect note(tab) == "The {name} is pinned." and pins_in_basket(tab)[index]
      expect tab.attribute("Pin", "aria-pressed") == "true"
      expect tab.is_disabled("Turn") and tab.is_disabled("Put back")
      tab.press(key)
      expect note(tab) == "The {name} is pinned, so unpin it first." and saved_spots(tab) == laid
      tab.press("l")
      expect note(tab) == "Drag the {name} where you want it." and not tab.is_disabled("Put back")
    }
  }

  tab.press("p")
  tab.press("shift+right")
  expect saved_spots(tab)[0] == Spot { x: 210, y: 390 }
}

test "a piece that's pinned in the middle of a drag stays where it has got to" {
  tab = open_room("Porch")
  tab.click("Hint")
  drag_in_room(tab, (590.0, 400.0), (590.0, 300.0))
  tab.press("l")
  point_in_room(tab, 590.0, 200.0)
  tab.pointer_up()
  expect has_pinned_balloon_at(tab, 590.0, 300.0) and shown_aim(tab) == ["90°", "30"]
}

test "the keys still work once L has disabled the button that has the focus" {
  tab = open_gift()
  tab.click("Take out the wool rug")
  tab.click("Turn")
  for is_pinned in [true, false] {
    tab.press("l")
    wait(500ms)
    expect pins_in_basket(tab)[0] == is_pinned
  }
}

test "Space shoves after a click on Pin, and leaves the pin in" {
  tab = open_gift()
  tab.click("Take out the wool rug")
  tab.click("Pin")
  tab.press("space")
  expect forecast(tab) == "Sliding…" and pins_in_basket(tab)[0]
}

test "the landing and the playroom have no pins" {
  tab = open_game()
  if each(false, true) {
    tab.click("Playroom")
    tab.click("Add a wool rug")
    tab.click("Mark for the basket")

    // Any key would bring up the tooltip of a button that kept the focus.
    tab.focus(helpers.room_canvas)
  }

  before = tab.screen()
  tab.press("l")
  expect tab.count(css("[aria-label=Pin]")) == 0 and tab.screen() == before
}

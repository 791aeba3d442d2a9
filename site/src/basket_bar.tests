// Pins, as a player meets them.
import test_tabs { BrowserTab, css }
import ./arranging { has_balloon_at }
import ./helpers { choose_room, has_pin, has_tag, open_game }

with test_tabs

fn open_room(name: Str) -> BrowserTab {
  tab = open_game()
  choose_room(tab, name)
  tab
}

// Whether each of the basket's places shows a pin.
fn pins_in_basket(tab: BrowserTab) -> List<Bool> {
  List.filled_by(tab.count(css(".wicker button")), i => {
    tab.count(css(".wicker button:nth-child({i + 1}) .pin svg")) == 1
  })
}

fn has_pinned_balloon_at(tab: BrowserTab, x: F64, y: F64) -> Bool {
  has_pin(tab, x + 19.0, y + 19.0, layer: "#room") and not has_balloon_at(tab, x, y)
}

test "a pinned piece wears a pin in place of its tag, and its place in the basket shows one" {
  set_time_limit(120s)
  tab = open_room("Apple Loft")
  for (wool, pins) in [
    (`{"x":420,"y":200}`, [true, false, false]),
    (`{"x":420,"y":200}`, [false, false, true]),
    ("null", [false, true, false]),
  ] {
    spots = wool + `,{"x":270,"y":260},{"x":650,"y":360}`
    saved = `"spots":[` + spots + `],"pins":[` + pins.map(it => "{it}").join(",") + "]"
    tab.store(:local, "baskets", `{"rooms":[{"level":"loft",` + saved + "}]}")
    expect pins_in_basket(tab) == pins and has_pin(tab, 504.0, 254.0) == pins[0]
    expect has_tag(tab, 504.0, 254.0) == (wool != "null" and not pins[0])
    for (x, y, is_pinned) in [(270.0, 260.0, pins[1]), (650.0, 360.0, pins[2])] {
      expect has_pinned_balloon_at(tab, x, y) == is_pinned
        and has_balloon_at(tab, x, y) != is_pinned
    }
  }
}

test "a rug whose tag is under the sofa wears its pin in a corner that shows" {
  tab = open_room("Apple Loft")
  saved = `"spots":[{"x":200,"y":390}],"pins":[true]`
  tab.store(:local, "baskets", `{"rooms":[{"level":"loft",` + saved + "}]}")
  expect has_pin(tab, 284.0, 336.0)
}

test "a balloon that was saved before there were pins opens where it was, unpinned" {
  tab = open_room("Porch")
  spots = `"spots":[{"x":590,"y":400,"is_turned":false}]`
  tab.store(:local, "baskets", `{"rooms":[{"level":"porch",` + spots + "}]}")
  tab.reload()
  expect has_balloon_at(tab, 590.0, 400.0) and pins_in_basket(tab) == [false]
}

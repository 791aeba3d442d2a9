// The room keeps still under the player's hand.
import test_tabs { BoundingBox, BrowserTab, css, wait }
import ./rules/basket { Spot }
import ./rules/level { Level }
import ./rules/shove { Shove }
import ./rules/vector { Vector }
import ./testing/canvas { click_in_room, drag_in_room, on_canvas, room_canvas }
import ./testing/page {
  choose_room, headline, lies_inside, note, open_game, open_on_touch_screen, open_room, play,
  press_pin_for, saved_balloon, saved_spots, shown_aim, store_deliveries,
}

with test_tabs

// Where a point of the room is in the window, as the room lies now.
fn in_window(tab: BrowserTab, x: F64, y: F64) -> Vector {
  (box, (across, down)) = (tab.bounding_box(room_canvas), on_canvas(tab, x, y))
  Vector { x: box.x + across, y: box.y + down }
}

// A hand goes to a point of the window, wherever the room has got to.
fn point_in_window(tab: BrowserTab, at: Vector) {
  box = tab.bounding_box(room_canvas)
  tab.point_at(room_canvas, at.x - box.x, at.y - box.y)
}

fn drag_in_window(tab: BrowserTab, from: Vector, to: Vector) {
  point_in_window(tab, from)
  tab.pointer_down()
  for step in 1..=4 { point_in_window(tab, from + (to - from) * (F64(step) / 4.0)) }
  tab.pointer_up()
}

const feeble = Shove { bearing: 90, strength: 1 }

test "after a miss, a pull shoves as it was pulled, and the room hasn't moved" {
  set_time_limit(120s)
  tab = open_room("Apple Loft")
  tab.resize(1280, 720)
  tab.click("Hint")
  at_first = tab.bounding_box(room_canvas)
  press_pin_for(tab, "wool rug")
  play(tab, feeble)
  expect headline(tab) == "Not on the mat."
  after_the_miss = tab.bounding_box(room_canvas)
  drag_in_window(tab, in_window(tab, 150.0, 430.0), in_window(tab, 93.0, 466.0))
  expect shown_aim(tab) == ["58°", "28"]
  wait(6s)
  expect headline(tab) == "Delivered!"
  expect after_the_miss == at_first and tab.bounding_box(room_canvas) == at_first
}

test "after a miss, a level drag moves a rug level" {
  set_time_limit(120s)
  tab = open_room("Apple Loft")
  tab.resize(1280, 720)
  tab.click("Hint")
  play(tab, feeble)
  from = in_window(tab, 150.0, 430.0)
  drag_in_window(tab, from, from + Vector { x: 4.0 })
  expect saved_spots(tab)[0] == Spot { x: 205, y: 390 }
}

test "on a tablet, a touch on a marked balloon leaves it where it is" {
  set_time_limit(120s)
  tab = open_on_touch_screen(1024, 768)
  tab.tap("Playroom")
  click_in_room(tab, 470.0, 340.0)
  tab.tap("Mark for the basket")
  click_in_room(tab, 600.0, 540.0)

  balloon = in_window(tab, 470.0, 340.0)
  (x, y) = on_canvas(tab, 470.0, 340.0)
  tab.finger_down(room_canvas, x, y)
  box = tab.bounding_box(room_canvas)
  tab.finger_move(room_canvas, balloon.x + 1.0 - box.x, balloon.y - box.y)
  tab.finger_up()
  tab.reload()
  expect saved_balloon(tab).distance_to(Vector { x: 470.0, y: 340.0 }) <= 2.0
}

// Phones, tablets and laptops, and each way that the page is laid out.
const windows = [
  (320, 568), (390, 844), (568, 320), (667, 375), (844, 390), (660, 600), (768, 1024), (1024, 768),
  (1280, 640), (1280, 720), (1440, 900),
]

// Where the room, the controls and the whole page are in each window. A page that's scrolled down
// would take the room with it if it got shorter, or if the browser followed a control that moved.
fn layouts(tab: BrowserTab) -> List<BoundingBox> {
  tab.scroll_by(css("html"), 0.0, -2000.0)
  windows.flat_map(((width, height)) => {
    tab.resize(width, height)
    expect lies_inside(tab, ".outcome p", ".outcome")
    tab.bounding_boxes(css("body, #room, .controls"))
  })
}

fn open_with(is_touched: Bool) -> BrowserTab {
  if is_touched { open_on_touch_screen(1440, 900) } else { open_game() }
}

test "no hint, verdict or note moves the room, in any window" {
  set_time_limit(240s)
  tab = open_with(each(false, true))
  store_deliveries(tab, ["porch", "scullery", "snug", "pantry", "loft"])
  choose_room(tab, "Dairy")
  at_first = layouts(tab)
  for _ in 0..3 {
    tab.click("Hint")
    expect layouts(tab) == at_first
  }

  for (aim, words) in [
    (Level.dairy.blueprint().shove, "Home, sweet home!"),
    (Level.dairy.blueprint().shove, "Delivered!"),
    (feeble, "Not on the mat."),
    (Shove { bearing: 74, strength: 20 }, "You bumped the cat!"),
  ] {
    play(tab, aim)
    expect headline(tab) == words and layouts(tab) == at_first
  }

  drag_in_room(tab, (530.0, 390.0), (780.0, 400.0))
  tab.pointer_up()
  expect note(tab).ends_with("the ring round the mat.") and layouts(tab) == at_first
  tab.click("Pin")
  expect note(tab).ends_with("is pinned.") and layouts(tab) == at_first
}

test "no selection or forecast moves the playroom, in any window" {
  set_time_limit(240s)
  tab = open_with(each(false, true))
  tab.click("Playroom")
  at_first = layouts(tab)
  for piece in ["The slipper", "The bed", "The wool rug", "The minus balloon"] {
    tab.press("n")
    expect tab.texts(css("#selected")) == [piece] and layouts(tab) == at_first
  }

  tab.click("Mark for the basket")
  expect layouts(tab) == at_first
  tab.type("Strength", "1")
  expect layouts(tab) == at_first
}

type Held = nothing | basket_piece | playroom_thing

// The page can't stop the wheel or a window's edge from moving the room in the middle of a drag.
test "a drag goes only as far as the pointer, even if the room is moved under it" {
  set_time_limit(120s)
  (held, is_scrolled) = (each(Held.all), each(false, true))
  tab = open_room("Porch")
  tab.resize(1280, 600)
  tab.click(if held == :playroom_thing { "Playroom" } else { "Hint" })
  tab.scroll_by(css("html"), 0.0, -2000.0)
  (x, y) = if held == :basket_piece { (590.0, 400.0) } else { (470.0, 340.0) }
  (from, to) = (in_window(tab, x, y), in_window(tab, x, y - 60.0))
  point_in_window(tab, from)
  tab.pointer_down()

  at_the_press = tab.bounding_box(room_canvas)
  if is_scrolled { tab.scroll_by(room_canvas, 0.0, 40.0) } else { tab.resize(1100, 700) }
  expect tab.bounding_box(room_canvas) != at_the_press
  point_in_window(tab, to)
  tab.pointer_up()
  match held {
    :nothing => expect shown_aim(tab) == ["180°", "25"]
    :basket_piece => expect saved_spots(tab)[0] == Spot { x: 590, y: 340 }
    :playroom_thing => expect saved_balloon(tab) == Vector { x: 470.0, y: 280.0 }
  }
}

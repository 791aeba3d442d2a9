// The room keeps still under the player's hand.
import test_tabs { BrowserTab, wait }
import ./basket_bar { open_room, press_pin_for, saved_spots }
import ./helpers {
  click_in_room, headline, on_canvas, open_on_touch_screen, play, room_canvas, shown_aim,
}
import ./rules/basket { Spot }
import ./rules/link
import ./rules/shove { Shove }
import ./rules/vector { Vector }

with test_tabs

// Where a point of the room is in the window, as the room lies now.
fn in_window(tab: BrowserTab, x: F64, y: F64) -> Vector {
  (box, (across, down)) = (tab.bounding_box(room_canvas), on_canvas(tab, x, y))
  Vector { x: box.x + across, y: box.y + down }
}

// A hand goes to a point of the window, wherever the room has got to.
fn point_in_window(tab: BrowserTab, at: Vector) {
  box = tab.bounding_box(room_canvas)
  tab.point_at(room_canvas, at.x - box.x, at.y - box.y)
}

fn drag_in_window(tab: BrowserTab, from: Vector, to: Vector) {
  point_in_window(tab, from)
  tab.pointer_down()
  for step in 1..=4 { point_in_window(tab, from + (to - from) * (F64(step) / 4.0)) }
  tab.pointer_up()
}

const feeble = Shove { bearing: 90, strength: 1 }

test "after a miss, a pull shoves as it was pulled, and the room hasn't moved" {
  set_time_limit(120s)
  tab = open_room("Apple Loft")
  tab.resize(1280, 720)
  tab.click("Hint")
  at_first = tab.bounding_box(room_canvas)
  press_pin_for(tab, "wool rug")
  play(tab, feeble)
  expect headline(tab) == "Not on the mat."
  after_the_miss = tab.bounding_box(room_canvas)
  drag_in_window(tab, in_window(tab, 150.0, 430.0), in_window(tab, 93.0, 466.0))
  expect shown_aim(tab) == ["58°", "28"]
  wait(6s)
  expect headline(tab) == "Delivered!"
  expect after_the_miss == at_first and tab.bounding_box(room_canvas) == at_first
}

test "after a miss, a level drag moves a rug level" {
  set_time_limit(120s)
  tab = open_room("Apple Loft")
  tab.resize(1280, 720)
  tab.click("Hint")
  play(tab, feeble)
  from = in_window(tab, 150.0, 430.0)
  drag_in_window(tab, from, from + Vector { x: 4.0 })
  expect saved_spots(tab)[0] == Spot { x: 205, y: 390 }
}

fn saved_balloon(tab: BrowserTab) -> Vector {
  text = tab.stored(:local, "playroom") else panic("nothing saved")
  design = link.read(text.replace("\"", "")) else panic("unread")
  design.layout.things.first_where(it => it.kind == :minus)?.at else panic("no balloon")
}

test "on a tablet, a touch on a marked balloon leaves it where it is" {
  set_time_limit(120s)
  tab = open_on_touch_screen(1024, 768)
  tab.tap("Playroom")
  click_in_room(tab, 470.0, 340.0)
  tab.tap("Mark for the basket")
  click_in_room(tab, 600.0, 540.0)

  balloon = in_window(tab, 470.0, 340.0)
  (x, y) = on_canvas(tab, 470.0, 340.0)
  tab.finger_down(room_canvas, x, y)
  box = tab.bounding_box(room_canvas)
  tab.finger_move(room_canvas, balloon.x + 1.0 - box.x, balloon.y - box.y)
  tab.finger_up()
  tab.reload()
  expect saved_balloon(tab).distance_to(Vector { x: 470.0, y: 340.0 }) <= 2.0
}

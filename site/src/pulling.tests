import test_tabs { css, wait }
import ./testing/canvas { drag_in_room, point_in_room, room_canvas }
import ./testing/page { headline, open_game, play, shown_aim }

with test_tabs

test "a pull aims the other way, and letting go shoves" {
  tab = open_game()

  // This is 124 long, and 14° below the horizontal.
  drag_in_room(tab, (500.0, 300.0), (380.0, 330.0))
  expect shown_aim(tab) == ["76°", "52"]
  tab.pointer_up()
  wait(4s)
  expect headline(tab) == "Delivered!"
}

test "a pull that's dropped or taken back shoves nothing, and leaves the aim as it was" {
  tab = open_game()
  drag_in_room(tab, (500.0, 300.0), (380.0, 330.0))
  if each(true, false) { tab.press("escape") } else { point_in_room(tab, 503.0, 302.0) }
  tab.pointer_up()
  wait(6s)
  expect headline(tab) == "" and shown_aim(tab) == ["90°", "30"]
}

test "a tap on the room leaves a finished slide alone" {
  tab = open_game()
  play(tab, Shove { bearing: 76, strength: 45 })
  tab.click(room_canvas)
  expect headline(tab) == "Delivered!"
}

test "a second finger neither aims nor shoves, and an interrupted touch is dropped" {
  tab = open_game()
  tab.finger_down(room_canvas, 400.0, 200.0)
  tab.finger_move(room_canvas, 400.0, 300.0)
  tab.finger_down(room_canvas, 600.0, 200.0, finger: 2)
  tab.finger_move(room_canvas, 700.0, 200.0, finger: 2)
  tab.finger_up(finger: 2)
  expect shown_aim(tab)[0] == "0°"
  tab.cancel_touch()
  wait(6s)
  expect headline(tab) == "" and shown_aim(tab) == ["90°", "30"]
}

test "on a phone the page fits, and pulling down sends the slipper up the turned room" {
  tab = open_game()
  tab.resize(360, 740)
  expect not tab.overflows_horizontally(css("html"))
  tab.finger_down(room_canvas, 150.0, 200.0)
  tab.finger_move(room_canvas, 150.0, 260.0)
  expect shown_aim(tab)[0] == "90°"
  tab.finger_move(room_canvas, 210.0, 260.0)
  expect shown_aim(tab)[0] == "45°"
}

// Where moving a piece in the playroom differs from moving one of a basket's.
import test_tabs
import ./rules/basket { Spot }
import ./rules/vector { Vector }
import ./testing/canvas { drag_in_room, has_tag, on_canvas, point_in_room, room_canvas }
import ./testing/page {
  headline, mark_at, note, open_first_playroom, open_game, open_room, play_the_hint, saved_balloon,
  saved_playroom, saved_spots, selection,
}

with test_tabs

test "in the playroom, P starts at the last thing, and a sofa can be turned and removed" {
  tab = open_first_playroom()
  tab.press("p")
  expect selection(tab) == "5/24 The bucket"
  tab.click("Add a sofa")
  expect saved_playroom(tab).ends_with("_bucket.780.480_sofa.540.480")
  tab.press("t")
  expect saved_playroom(tab).ends_with("_bucket.780.480_sofa.540.480.t")
  tab.press("delete")
  expect saved_playroom(tab).ends_with("_bucket.780.480")
  expect selection(tab) == "5/24 Nothing selected"
}

test "T does nothing to a basket's balloon, and leaves the verdict on show" {
  tab = open_room("Porch")
  play_the_hint(tab)
  tab.press("p")
  tab.press("t")
  expect saved_spots(tab) == [some(Spot { x: 590, y: 400, is_turned: false })]
  expect headline(tab) == "Delivered!" and note(tab) == "Drag the minus balloon where you want it."
}

test "a marked balloon stops short of the slipper with no reason given, but may go on the cat" {
  set_time_limit(120s)
  tab = open_first_playroom()
  mark_at(tab, 470.0, 340.0)
  drag_in_room(tab, (470.0, 340.0), (110.0, 400.0))
  before = tab.screen()
  point_in_room(tab, 110.0, 470.0)
  expect saved_balloon(tab) == Vector { x: 110.0, y: 400.0 } and tab.screen() == before
  point_in_room(tab, 250.0, 170.0)
  tab.pointer_up()
  expect saved_balloon(tab) == Vector { x: 250.0, y: 170.0 }
  tab.click("Share")
  expect tab.is_visible(
    "Your friend couldn't lay a marked thing there. The minus balloon can't overlap the cat."
  )
}

test "the keys stop a basket's bucket short of another, and the page says why" {
  set_time_limit(120s)
  buckets = "90.51_110.100_896.100_cat.800.500_bucket.300.400_bucket.500.400_basket.1.2"
  tab = open_game(address: "/?room={buckets}")
  tab.click("Hint")
  tab.press("p")
  for _ in 0..15 { tab.press("shift+left") }
  expect has_tag(tab, 365.0, 415.0) and note(tab) == "Drag the bucket where you want it."
  tab.press("shift+left")
  expect has_tag(tab, 365.0, 415.0) and note(tab) == "The bucket can't overlap another."
}

// arranging.tests shows that a basket's pieces ignore that finger.
test "in the playroom, a second finger can drag a thing during a pull" {
  tab = open_first_playroom()
  (bare, balloon) = (on_canvas(tab, 600.0, 540.0), on_canvas(tab, 470.0, 340.0))
  aside = on_canvas(tab, 470.0, 100.0)
  tab.finger_down(room_canvas, bare.0, bare.1)
  tab.finger_down(room_canvas, balloon.0, balloon.1, finger: 2)
  tab.finger_move(room_canvas, aside.0, aside.1, finger: 2)
  expect saved_balloon(tab) == Vector { x: 470.0, y: 100.0 }
}

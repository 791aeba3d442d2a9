import test_tabs { BrowserTab, TestColor, css, wait }
import ./paint/spacing { spots_for }
import ./rules/link
import ./rules/shove { Shove }
import ./rules/slide { trail_of }
import ./rules/vector { Vector }
import ./testing/canvas {
  click_in_room, color_in_room, drag_in_room, has_balloon_at, has_slipper_at, has_tag, next_picture,
  on_canvas, point_in_room, room_canvas, tags,
}
import ./testing/page {
  choose_room, headline, in_basket, is_in_view, is_sliding, note, open_game, open_gift, open_room,
  open_sharp_game, play, send_back, set_aim, shown_aim, shown_charge, status, store_playroom,
  take_hints,
}
import ./testing/reading { read_bead }
import ./testing/rooms { builders_shove, gift }

with test_tabs

test "pieces do nothing in the basket, and one that's pressed comes out to be dragged" {
  set_time_limit(120s)
  tab = open_gift()
  expect in_basket(tab) == 3 and not has_slipper_at(tab, 910.0, 409.0)
  play(tab, builders_shove)
  expect headline(tab) == "Not on the mat." and shown_charge(tab) == "0"
  expect has_slipper_at(tab, 910.0, 409.0)

  // It comes out at (540, 480).
  tab.click("Take out the wool rug")
  drag_in_room(tab, (560.0, 500.0), (310.0, 470.0))
  tab.pointer_up()
  expect in_basket(tab) == 2 and tags(tab) == [true, false, false, false]
  expect shown_aim(tab) == ["86°", "56"] and not status(tab).contains("would")
  play(tab, builders_shove)
  expect shown_charge(tab) == "+6" and has_slipper_at(tab, 910.0, 409.0)
}

test "each hint lays the pieces again, and a rug can be turned where it lies" {
  set_time_limit(120s)
  tab = open_gift()
  tab.click("Hint")
  tab.click("Hint")
  send_back(tab, "minus balloon")
  expect in_basket(tab) == 1 and not has_balloon_at(tab, 470.0, 340.0)
  expect not status(tab).contains("works")
  tab.click("Hint")
  expect in_basket(tab) == 0 and has_balloon_at(tab, 470.0, 340.0)
  tab.click("Shove")
  wait(5s)
  expect headline(tab) == "Delivered!" and shown_charge(tab) == "+6"
  expect has_slipper_at(tab, 787.0, 218.0)

  // Selecting a piece leaves the verdict on show.
  click_in_room(tab, 780.0, 480.0)
  expect tab.is_disabled("Turn") and headline(tab) == "Delivered!"
  click_in_room(tab, 290.0, 500.0)
  tab.click("Turn")
  expect not status(tab).contains("works")
  play(tab, builders_shove)
  expect headline(tab) == "Delivered!" and shown_charge(tab) == "+5"
  expect has_slipper_at(tab, 816.0, 227.0)
}

test "every hint lets go of the selected piece, even one that has nothing more to tell" {
  tab = open_gift()
  take_hints(tab, 3)
  tab.press("n")
  expect note(tab) == "Drag the wool rug where you want it."
  tab.click("Hint")
  expect note(tab) == "The basket is empty. Drag a piece to move it."
}

// What's painted where the gift's slide gathers its charge, and where it sparks.
fn patches(tab: BrowserTab) -> List<TestColor> {
  picture = next_picture(tab)
  picture.grid(200.0, 450.0, 62, 4, 3.0) + picture.grid(676.0, 420.0, 30, 18, 3.0)
}

test "the faded trail keeps its numbers and its bolt when the pieces are put back" {
  set_time_limit(240s)
  whole = link.read_puzzle(gift)?.hint?.basket else panic("no hint")
  place = whole.putting_back(1).room()
  marks = trail_of(place, builders_shove)
  spark = marks.first_where(mark => mark.spark is not none) else panic("no spark")
  expect spark.at.distance_to(Vector { x: 689.0, y: 430.0 }) < 1.0

  tab = open_sharp_game(address: "/?room={gift}")
  tab.click("Hint")
  send_back(tab, "minus balloon")
  play(tab, builders_shove)
  spots = spots_for(place, marks)
  expect spots.map(spot => read_bead(tab, spot)).join(" ") == "+1 +2 +3 +4 +5 +6 +6 0"

  // This aims away from the trail, so that no dots lie over it.
  set_aim(tab, Shove { bearing: 0, strength: 10 })
  before = patches(tab)
  expect spots.all(spot => color_in_room(tab, spot.x, spot.y + 9.0).a > 100)
  send_back(tab, "bucket")
  send_back(tab, "wool rug")
  expect in_basket(tab) == 3
  expect patches(tab) == before
}

test "a balloon stays at its last allowed spot, and the page says why" {
  set_time_limit(120s)
  tab = open_gift()
  tab.click("Hint")
  point_in_room(tab, 470.0, 340.0)
  tab.pointer_down()
  for (x, step, y, reason) in [
    (646.0, 1.0, 190.0, "has to stay outside the ring round the mat."),
    (314.0, -1.0, 170.0, "can't overlap the cat."),
    (160.0, -1.0, 470.0, "has to be clear of the slipper."),
    (728.0, 1.0, 480.0, "can't overlap the bucket."),
  ] {
    point_in_room(tab, x, y)
    expect note(tab) == "Drag the minus balloon where you want it."
    point_in_room(tab, x + step, y)
    expect note(tab) == "The minus balloon {reason}"
    point_in_room(tab, x + step * 50.0, y)
    expect has_balloon_at(tab, x, y)
  }

  point_in_room(tab, 5.0, 300.0)
  tab.pointer_up()
  point_in_room(tab, 400.0, 300.0)
  expect has_balloon_at(tab, 28.0, 300.0) and shown_aim(tab) == ["90°", "30"]
}

test "dragging from the cat aims, even with a piece's rug under it" {
  tab = open_gift()
  tab.click("Hint")
  drag_in_room(tab, (290.0, 450.0), (250.0, 170.0))
  tab.pointer_up()
  drag_in_room(tab, (250.0, 170.0), (250.0, 290.0))
  expect shown_aim(tab) == ["0°", "50"] and has_tag(tab, 334.0, 224.0)
  expect color_in_room(tab, 250.0, 150.0).a == 255 and color_in_room(tab, 265.0, 290.0).a == 0
}

test "a refused move doesn't skip a slide, and one that's allowed does" {
  tab = open_gift()
  tab.click("Hint")
  tab.click("Shove")
  drag_in_room(tab, (470.0, 340.0), (250.0, 170.0))
  expect is_sliding(tab)
  point_in_room(tab, 470.0, 300.0)
  expect status(tab).starts_with("To aim")
}

test "a finger drags a piece, and a second finger neither aims nor takes one" {
  tab = open_gift()
  tab.click("Hint")
  (balloon, rug) = (on_canvas(tab, 470.0, 340.0), on_canvas(tab, 290.0, 450.0))
  (aside, bare) = (on_canvas(tab, 470.0, 100.0), on_canvas(tab, 600.0, 520.0))
  tab.finger_down(room_canvas, balloon.0, balloon.1)
  tab.finger_down(room_canvas, bare.0, bare.1, finger: 2)
  tab.finger_move(room_canvas, rug.0, rug.1, finger: 2)
  tab.finger_move(room_canvas, aside.0, aside.1)
  tab.cancel_touch()
  expect has_balloon_at(tab, 470.0, 100.0) and shown_aim(tab) == ["90°", "30"]

  tab.finger_down(room_canvas, bare.0, bare.1)
  tab.finger_down(room_canvas, rug.0, rug.1, finger: 2)
  tab.finger_move(room_canvas, aside.0, aside.1, finger: 2)
  expect has_tag(tab, 374.0, 504.0)
}

test "a link from before baskets has none, and two hints deliver" {
  tab = open_game(address: "/?room=86.56_110.470_896.190_wool.290.450_minus.470.340_cat.250.170")
  expect tab.count(css(".basket")) == 0
  tab.click("Hint")
  tab.click("Hint")
  tab.click("Shove")
  wait(5s)
  expect headline(tab) == "Delivered!" and has_slipper_at(tab, 787.0, 218.0)
}

test "the landing has no basket, and two hints give the whole shove" {
  tab = open_game()
  tab.click("Hint")
  tab.click("Hint")
  expect tab.count(css(".basket")) == 0 and shown_aim(tab) == ["76°", "50"]
}

test "the keys select, move, turn and put back the pieces that are out" {
  set_time_limit(120s)
  tab = open_gift()
  tab.press("n")
  tab.press("shift+up")
  tab.press("delete")
  expect note(tab) == "Press a piece in the basket to lay it out."
  tab.press_in("Take out the minus balloon", "enter")
  tab.press_in("Take out the wool rug", "enter")
  for (key, name) in [("n", "minus balloon"), ("n", "wool rug"), ("p", "minus balloon")] {
    tab.press(key)
    expect note(tab) == "Drag the {name} where you want it."
  }

  tab.click("Hint")
  tab.press("n")
  tab.press("shift+right")
  tab.press("t")
  expect has_tag(tab, 354.0, 534.0)
  tab.press("p")
  for _ in 0..20 { tab.press("shift+up") }
  expect has_tag(tab, 795.0, 345.0) and note(tab).ends_with("outside the ring round the mat.")
  tab.press("delete")
  expect in_basket(tab) == 1 and shown_aim(tab) == ["90°", "30"]
}

// The ring is shaded inside, and ends 140 from the mat's middle at (786, 190).
fn shows_ring(tab: BrowserTab) -> Bool {
  color_in_room(tab, 786.0, 54.0).a > 0 and color_in_room(tab, 786.0, 45.0).a == 0
}

test "the ring shows while a balloon or a bucket is being moved, for a friend or a builder" {
  set_time_limit(120s)
  tab = open_gift()
  tab.click("Hint")
  if each(false, true) {
    store_playroom(tab, gift)
    tab.click("Playroom")
  }

  for (x, y, is_shown) in [(290.0, 450.0, false), (470.0, 340.0, true), (780.0, 480.0, true)] {
    drag_in_room(tab, (x, y), (x, y + 10.0))
    expect shows_ring(tab) == is_shown
    tab.pointer_up()
    expect not shows_ring(tab)
    tab.press("shift+up")
    expect shows_ring(tab) == is_shown
    wait(2s)
    expect not shows_ring(tab)
  }
}

const phones = [(360, 640), (375, 667), (390, 664), (390, 844), (412, 915), (667, 375), (844, 390)]

test "on a phone, upright or sideways, the basket is in view along with the whole room" {
  set_time_limit(120s)
  tab = open_gift()
  for room in ["", "Scullery", "Pantry", "Dairy", "Apple Loft"] {
    if room != "" { choose_room(tab, room) }
    for (width, height) in phones {
      tab.resize(width, height)
      tab.scroll_by(css("html"), 0.0, -2000.0)
      expect [".stage", ".basket"].all(part => is_in_view(tab, part, width, height))
      expect is_in_view(tab, "[aria-label=Pin]", width, height)
      expect not tab.overflows_horizontally(css("html"))
    }
  }
}

test "on a laptop, the basket leaves Shove in view" {
  tab = open_room("Dairy")
  for (width, height) in [(1024, 768), (1280, 720), (1280, 800), (1366, 768), (1440, 900)] {
    tab.resize(width, height)
    expect [".stage", ".basket", ".controls"].all(part => is_in_view(tab, part, width, height))
  }
}

test "on a phone's turned room, a finger takes a piece out and drags it" {
  tab = open_gift()
  tab.resize(390, 844)
  tab.tap("Take out the wool rug")

  // The rug is at (540, 480), and the room's x runs up the screen.
  scale = tab.bounding_box(room_canvas).width / 644.0
  tab.finger_down(room_canvas, 502.0 * scale, 442.0 * scale)
  tab.finger_move(room_canvas, 472.0 * scale, 692.0 * scale)
  tab.finger_up()
  tab.resize(1280, 800)
  expect has_tag(tab, 374.0, 504.0)
}

test "the help explains the basket and its pins, and lists its keys where there is one" {
  tab = open_gift()
  tab.click("How to play")
  expect tab.is_visible("Some rooms have a basket.") and tab.is_visible("Put the piece back")
  expect tab.is_visible("A pin keeps a piece where it lies.")
  expect tab.is_visible("Pin or unpin the piece")
}

test "Space shoves after a click on any of the basket's buttons, and does nothing else" {
  set_time_limit(120s)
  tab = open_gift()
  for (button, left) in [("Take out the wool rug", 2), ("Turn", 2), ("Put back", 3)] {
    tab.click(button)
    expect not is_sliding(tab)
    tab.press("space")
    expect is_sliding(tab) and in_basket(tab) == left
  }
}

// Twenty sofas, the cat and the bed leave no gap that's wide enough for a balloon.
fn crowded_room() -> Text {
  var text = "90.30_22.22_896.95_cat.81.36"
  for i in 0..21 {
    (x, y) = (68 + i % 7 * 137, 114 + i / 7 * 186 + (if i == 0 { 30 } else { 0 }))
    if i != 6 { text.add("_sofa.{x}.{y}") }
  }

  text + "_plus.480.300_bucket.480.300_wool.480.300_basket.21.22.23"
}

test "in the fullest room, a piece that has no spot stays in the basket, and the page says so" {
  set_time_limit(120s)
  tab = open_game(address: "/?room={crowded_room()}")
  tab.click("Take out the plus balloon")
  expect in_basket(tab) == 3 and note(tab) == "There's no room on the floor for the plus balloon."
  tab.click("Take out the wool rug")
  expect in_basket(tab) == 2
  tab.click("Pin")
  tab.press("delete")
  expect in_basket(tab) == 2 and note(tab) == "The wool rug is pinned, so unpin it first."
}

test "on a phone, the longest note leaves the basket in view too" {
  set_time_limit(120s)
  tab = open_gift()
  for (room, piece, from, to) in [
    ("", "minus balloon", (470.0, 340.0), (700.0, 190.0)),
    ("Dairy", "plus balloon", (530.0, 390.0), (780.0, 400.0)),
  ] {
    tab.resize(1280, 800)
    if room != "" { choose_room(tab, room) }
    tab.click("Hint")
    drag_in_room(tab, from, to)
    tab.pointer_up()
    expect note(tab) == "The {piece} has to stay outside the ring round the mat."
    for (width, height) in phones {
      tab.resize(width, height)
      tab.scroll_by(css("html"), 0.0, -2000.0)
      expect [".stage", ".basket"].all(part => is_in_view(tab, part, width, height))
    }
  }
}

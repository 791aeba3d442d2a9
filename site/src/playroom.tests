import test_tabs { BrowserTab, css, wait }
import ./testing/canvas { click_in_room, color_in_room, drag_in_room, point_in_room, tags }
import ./testing/page {
  choose_room, headline, mark_at, open_first_playroom, open_game, open_playroom, open_room, play,
  room_title, saved_playroom, selection, set_aim, shown_aim, status, tally,
}
import ./testing/rooms { corridor }

with test_tabs

test "the whole trail and its forecast follow a thing as it's dragged" {
  tab = open_playroom()
  expect status(tab) == "This shove would deliver the slipper."
  expect color_in_room(tab, 680.0, 100.0).b == 107

  // It's held by its edge, so its middle comes to (500, 200), which +6 can reach.
  drag_in_room(tab, (500.0, 430.0), (500.0, 230.0))
  expect status(tab) == "This shove would zap the cat."
  expect color_in_room(tab, 680.0, 100.0).b == 203
  tab.pointer_up()
  point_in_room(tab, 500.0, 500.0)
  wait(5s)
  expect status(tab) == "This shove would zap the cat." and shown_aim(tab) == ["90°", "51"]
}

test "a thing can be added, moved by the keys and removed, but the only cat stays" {
  tab = open_playroom()
  tab.click("Add a doorknob")
  expect selection(tab) == "3/24 The doorknob" and tab.is_disabled("Turn")
  tab.press("delete")
  expect selection(tab) == "2/24 Nothing selected"

  drag_in_room(tab, (500.0, 400.0), (500.0, 224.0))
  tab.pointer_up()
  tab.press("delete")
  expect selection(tab) == "2/24 The only cat" and tab.is_disabled("Remove")
  expect status(tab) == "This shove would deliver the slipper."
  tab.press("shift+up")
  expect status(tab) == "This shove would zap the cat."
}

test "a thing that was already there can be selected and removed with the keys alone" {
  tab = open_playroom()
  tab.press("n")
  tab.press("n")
  tab.press("n")
  expect selection(tab) == "2/24 The wool rug"
  tab.press("delete")
  expect selection(tab) == "1/24 Nothing selected"
}

test "the keys reach every piece in either direction, and move just that one" {
  // The slipper, the bed, the rug and the cat, before and after a step down.
  places = [
    ("110.100", "110.110"),
    ("896.100", "896.110"),
    ("300.100", "300.110"),
    ("500.400", "500.410"),
  ]

  (key, order) = each(("n", [0, 1, 2, 3]), ("p", [3, 2, 1, 0]))
  tab = open_playroom()
  for piece in order[..] + order {
    (before, after) = places[piece]
    tab.press(key)
    tab.press("shift+down")
    expect saved_playroom(tab) == corridor.replace(before, after)
    tab.press("shift+up")
  }
}

test "removing a thing in the middle of its drag moves nothing else" {
  tab = open_playroom()
  drag_in_room(tab, (300.0, 100.0), (310.0, 100.0))
  tab.press("delete")
  point_in_room(tab, 500.0, 100.0)
  tab.pointer_up()
  expect selection(tab) == "1/24 Nothing selected"
  expect status(tab) == "This shove would deliver the slipper."
}

test "a press picks up the balloon that shows, and not the sofa that's under it" {
  tab = open_playroom(text: corridor + "_minus.700.400_sofa.700.400")
  expect color_in_room(tab, 700.0, 388.0).b == 255
  drag_in_room(tab, (700.0, 388.0), (710.0, 388.0))
  expect selection(tab) == "4/24 The minus balloon"
}

test "a turned rug lies the other way" {
  tab = open_playroom()
  drag_in_room(tab, (300.0, 100.0), (300.0, 300.0))
  tab.pointer_up()
  expect color_in_room(tab, 330.0, 395.0, layer: "#backdrop").r < 130
  tab.click("Turn")
  expect color_in_room(tab, 330.0, 395.0, layer: "#backdrop").r > 130
  tab.press("t")
  expect color_in_room(tab, 330.0, 395.0, layer: "#backdrop").r < 130
}

test "the playroom and its aim are kept, and a delivery there wins no stars" {
  tab = open_playroom()
  tab.click("Add a tin robot")
  tab.press("delete")
  tab.click("Add a pot plant")
  play(tab, Shove { bearing: 90, strength: 45 })
  expect headline(tab) == "Delivered!" and tally(tab) == "★ 0/54"
  choose_room(tab, "Den")
  tab.reload()
  tab.click("Playroom")
  expect selection(tab) == "3/24 Nothing selected" and shown_aim(tab) == ["90°", "45"]
}

test "the first playroom works as it is, and the same button leads back to the house" {
  tab = open_room("Den")
  tab.click("Playroom")
  expect status(tab) == "This shove would deliver the slipper."
  tab.click("Playroom")
  expect room_title(tab) == "The Den"
}

test "a doorknob lands on a wall, and the forecast then says when it would be missed" {
  tab = open_first_playroom()
  tab.click("Add a doorknob")
  expect saved_playroom(tab).ends_with("_doorknob.540.582") and shown_aim(tab) == ["86°", "56"]
  expect status(tab) == "This shove would miss the doorknob."
  set_aim(tab, Shove { bearing: 25, strength: 30 })
  expect status(tab) == "This shove would bump the cat."
}

test "two tabs build one playroom, and neither undoes the other's work" {
  (first, second) = (open_playroom(), open_game())
  second.click("Playroom")
  first.click("Add a bucket")
  second.click("Add a sofa")
  first.click("Strength up")
  for tab in [first, second] {
    expect selection(tab).starts_with("4/24") and shown_aim(tab) == ["90°", "52"]
  }
}

const mark = "Mark for the basket"

test "a marked rug comes to the top, and three things can be marked, but never the cat" {
  set_time_limit(120s)
  tab = open_first_playroom()
  click_in_room(tab, 250.0, 170.0)
  expect selection(tab) == "5/24 The only cat" and tab.is_disabled(mark)

  // A new rug lands at (540, 480).
  tab.click("Add a nylon rug")
  drag_in_room(tab, (540.0, 480.0), (290.0, 450.0))
  tab.pointer_up()
  expect status(tab) == "This shove would miss the mat."
  for _ in 0..5 { tab.press("p") }
  tab.click(mark)
  expect selection(tab) == "6/24 The wool rug, no. 1 in the basket"
  expect status(tab) == "This shove would deliver the slipper."

  mark_at(tab, 470.0, 340.0)
  mark_at(tab, 780.0, 480.0)
  expect selection(tab) == "6/24 The bucket, no. 3 in the basket"
  click_in_room(tab, 600.0, 190.0)
  expect selection(tab) == "6/24 The nylon rug" and tab.is_disabled(mark)

  mark_at(tab, 290.0, 450.0)
  expect selection(tab) == "6/24 The wool rug" and status(tab) == "This shove would miss the mat."
}

test "marked things wear tags, and keep them and their order over a reload" {
  set_time_limit(120s)
  tab = open_first_playroom()
  expect tags(tab) == [false, false, false, false]
  mark_at(tab, 780.0, 480.0)
  expect tags(tab) == [false, false, false, true]
  mark_at(tab, 290.0, 450.0)
  mark_at(tab, 470.0, 340.0)
  tab.reload()
  tab.click("Playroom")
  expect tags(tab) == [true, false, true, true]
  click_in_room(tab, 290.0, 450.0)
  expect selection(tab) == "5/24 The wool rug, no. 2 in the basket"
  expect tab.attribute(mark, "aria-pressed") == "true"
}

import test_tabs { css, wait }
import ./testing/canvas { color_in_room, drag_in_room, tags }
import ./testing/page {
  choose_room, headline, in_basket, mark_at, open_first_playroom, open_game, open_playroom,
  open_room, play_the_hint, room_title, selection, shown_aim, shown_charge, status, take_hints,
  tally,
}
import ./testing/rooms { corridor, gift, whirl }

with test_tabs

test "a room that works is copied as a link" {
  tab = open_playroom()
  tab.click("Share")
  tab.click("Copy")
  expect tab.is_visible("Copied.") and tab.copied() == tab.value("Link")
  expect tab.value("Link").ends_with("/?room=46_{corridor}")
  tab.visit("/?room=46_{corridor}")
  expect room_title(tab) == "A Friend's Room"
}

test "a room can't be shared until a shove delivers the slipper" {
  tab = open_playroom()
  tab.type("Strength", "10")
  tab.click("Share")
  expect tab.count(css("dialog")) == 0 and tab.has_text(css(".toast"), "First find a shove")
}

test "a friend gets the room without its answer, and the builder's shove as the hint" {
  tab = open_game(address: "/?room={corridor}")
  expect room_title(tab) == "A Friend's Room" and shown_aim(tab) == ["90°", "30"]
  expect color_in_room(tab, 550.0, 100.0).a == 0
  tab.click("Hint")
  tab.click("Hint")
  tab.click("Shove")
  wait(4s)
  expect headline(tab) == "Delivered!" and tally(tab) == "★ 0/54"
}

test "a link whose shove misses has no hint" {
  tab = open_game(address: "/?room={corridor.replace("90.51", "90.5")}")
  expect room_title(tab) == "A Friend's Room" and not tab.is_visible("Hint")
}

test "a link whose shove never stops has no hint" {
  tab = open_game(address: "/?room={whirl}")
  expect room_title(tab) == "A Friend's Room" and not tab.is_visible("Hint")
}

test "a shove that never stops is forecast as such, and can't be shared" {
  tab = open_playroom(text: whirl)
  expect status(tab) == "This shove would never stop."
  tab.click("Share")
  expect tab.count(css("dialog")) == 0 and tab.has_text(css(".toast"), "First find a shove")
}

test "a reload stays in a friend's room, until the player has left it" {
  tab = open_game(address: "/?room={corridor}")
  tab.reload()
  expect room_title(tab) == "A Friend's Room"
  choose_room(tab, "Hall")
  tab.reload()
  expect room_title(tab) == "The Hall"
}

test "a damaged link says so, and opens the house" {
  tab = open_game(address: "/?room=90.51_110")
  expect tab.has_text(css(".toast"), "That link is damaged") and room_title(tab) == "The Landing"
}

test "a link that has lost its last digit is damaged too" {
  tab = open_playroom()
  tab.click("Share")
  query = tab.value("Link").cut('?').1 else panic("no query")
  tab.visit("/?{query[..query.size - 1]}")
  expect room_title(tab) == "The Landing" and tab.has_text(css(".toast"), "That link is damaged")
}

// A test can't serve the site from a folder, so another name for its page stands in for one.
test "a game that isn't at the top of its site stays put after a link, and shares from there" {
  tab = open_game(address: "/slipper.html?room={each(corridor, "damaged")}")
  tab.click("Playroom")
  expect tab.address() == "/slipper.html"
  tab.click("Share")
  expect tab.value("Link").contains("/slipper.html?")
}

test "a room with marks is shared, but not while a marked thing is on a forbidden spot" {
  set_time_limit(120s)
  tab = open_first_playroom()
  for (x, y) in [(290.0, 450.0), (470.0, 340.0), (780.0, 480.0)] { mark_at(tab, x, y) }
  tab.click("Share")
  expect tab.value("Link").ends_with("/?room=102_{gift}")
  tab.press("escape")

  drag_in_room(tab, (780.0, 480.0), (786.0, 60.0))
  tab.pointer_up()
  expect status(tab) == "This shove would deliver the slipper."
  tab.click("Share")
  expect tab.count(css("dialog")) == 0
  expect tab.has_text(css(".toast"), "The bucket has to stay outside the ring round the mat.")
  wait(6s)
  tab.press("shift+up")
  tab.click("Share")
  expect tab.value("Link").ends_with("_bucket.786.50_basket.0.1.4")
}

test "a friend starts with the marked things in the basket, and three hints lay them and aim" {
  set_time_limit(120s)
  tab = open_game(address: "/?room={gift}")
  expect tags(tab) == [false, false, false, false]
  for (aim, words) in [
    ("90° 30", "The pieces work here."),
    ("86° 30", "This direction works."),
    ("86° 56", "This one works."),
  ] {
    tab.click("Hint")
    expect shown_aim(tab).join(" ") == aim and status(tab).starts_with(words)
    expect tags(tab) == [true, false, true, true]
  }

  tab.click("Shove")
  wait(5s)
  expect headline(tab) == "Delivered!"
}

test "a link that's edited to a forbidden spot has no hint, and one with bad marks is damaged" {
  tab = open_game(address: "/?room={gift.replace("780.480", "786.60")}")
  expect room_title(tab) == "A Friend's Room" and not tab.is_visible("Hint")
  tab.visit("/?room={gift.replace("0.1.4", each("0.1.4.2", "3"))}")
  expect room_title(tab) == "The Landing" and tab.has_text(css(".toast"), "That link is damaged")
}

test "a friend's room leads to my own playroom, and that leads back to the room I was in" {
  set_time_limit(120s)
  tab = open_room("Dairy")
  tab.visit("/?room=90.51_110.100_896.100_cat.800.500")
  take_hints(tab, 2)
  tab.click("Shove")
  wait(6s)
  expect headline(tab) == "Delivered!" and tab.texts(css(".outcome button")) == ["All rooms"]

  tab.click("Playroom")
  expect selection(tab) == "5/24 Nothing selected" and shown_aim(tab) == ["86°", "56"]
  tab.click("Shove")
  wait(6s)
  expect headline(tab) == "Delivered!" and tab.count(css(".outcome button")) == 0
  tab.click("Playroom")
  expect room_title(tab) == "The Dairy"
}

// Its other example, the landing at 76° and 50, is in stage.tests.
test "the friend's link in README.md plays as it says" {
  set_time_limit(120s)
  tab = open_game(address: "/?room=102_{gift}")
  expect room_title(tab) == "A Friend's Room" and in_basket(tab) == 3
  play_the_hint(tab)
  expect headline(tab) == "Delivered!" and shown_charge(tab) == "+6"
}

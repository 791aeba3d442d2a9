import test_tabs { BrowserTab, css, wait }
import ./rules/level { Building }
import ./rules/shove { Shove }
import ./testing/canvas { color_in_room, drag_in_room, has_balloon_at, point_in_room }
import ./testing/page {
  choose_room, headline, in_basket, is_sliding, lies_inside, open_game, open_room, play,
  play_the_hint, room_title, send_back, set_aim, store_deliveries, take_hints, tally,
}

with test_tabs

const plain_delivery = Shove { bearing: 76, strength: 40 }
const with_the_sock = Shove { bearing: 43, strength: 90 }

test "the whole house can be played through, one room after another" {
  set_time_limit(120s)
  tab = open_game()
  for level in Building.house.levels() {
    expect room_title(tab) == level.blueprint().title
    play(tab, level.blueprint().shove)
    if level == :bedroom { break }
    expect headline(tab) == "Delivered!"
    tab.click("Next room")
  }

  expect headline(tab) == "Good night!"
  tab.click("Next room")
  expect room_title(tab) == "The Porch"
}

test "the cottage can be played through without the house, and has an ending of its own" {
  set_time_limit(180s)
  tab = open_room("Porch")
  for level in Building.cottage.levels() {
    expect room_title(tab) == level.blueprint().title
    play_the_hint(tab)
    if level == :loft { break }
    expect headline(tab) == "Delivered!"
    tab.click("Next room")
  }

  expect headline(tab) == "Home, sweet home!" and tally(tab) == "★ 6/54"
  tab.click("All rooms")
  expect tab.texts(css("dialog h2")) == ["The house", "The cottage"]
  expect tab.count(css("dialog canvas")) == 18
  expect tab.texts(css("dialog h2 + ol .name"))
    == ["13. Porch", "14. Scullery", "15. Snug", "16. Pantry", "17. Dairy", "18. Apple Loft"]
}

test "the cottage's ending comes with whichever delivery completes it, and not before" {
  set_time_limit(180s)
  tab = open_game()
  store_deliveries(tab, ["porch", "scullery", "pantry", "dairy"])
  for (name, words) in [
    ("Apple Loft", "Delivered!"),
    ("Snug", "Home, sweet home!"),
    ("Snug", "Delivered!"),
    ("Apple Loft", "Home, sweet home!"),
  ] {
    choose_room(tab, name)
    play_the_hint(tab)
    expect headline(tab) == words
  }
}

test "the last room alone doesn't end the game" {
  tab = open_room("Big Bedroom")
  play(tab, Level.bedroom.blueprint().shove)
  expect headline(tab) == "Delivered!"
}

test "stars add up over tries, and they and the room outlast a reload" {
  set_time_limit(120s)
  tab = open_game()
  play(tab, with_the_sock)
  expect tab.texts(css(".stars .won")) == ["Deliver it (won)", "Bring the sock (won)"]
  play(tab, plain_delivery)
  play(tab, Shove { bearing: 90, strength: 40 })
  expect tally(tab) == "★ 2/54"

  choose_room(tab, "Den")
  tab.reload()
  expect room_title(tab) == "The Den" and tally(tab) == "★ 2/54"
  expect tab.count(css(".stars .won")) == 0
  tab.click("Rooms")
  expect tab.is_visible("The Landing, 2 stars") and tab.is_visible("The Den, 0 stars")
}

test "a slide that's cut short by leaving counts in its own room, and leaves no trail in the next" {
  set_time_limit(120s)
  tab = open_game()
  set_aim(tab, plain_delivery)
  tab.click("Shove")
  wait(600ms)
  choose_room(tab, "Den")
  wait(5s)
  expect headline(tab) == "" and color_in_room(tab, 250.0, 380.0).a < 20
  tab.click("Rooms")
  expect tab.is_visible("The Landing, 1 star") and tab.is_visible("The Den, 0 stars")
}

test "two tabs keep each other's stars" {
  set_time_limit(120s)
  (first, second) = (open_game(), open_game())
  choose_room(second, "Hall")
  set_aim(first, with_the_sock)
  first.click("Shove")
  play(second, Shove { bearing: 37, strength: 85 })
  expect tally(first) == "★ 3/54" and tally(second) == "★ 3/54"
}

test "progress that can't be read starts the game afresh" {
  tab = open_game()
  tab.store(:local, "progress", `{"last_level": "dungeon"}`)
  tab.reload()
  expect room_title(tab) == "The Landing" and tally(tab) == "★ 0/54"
}

test "a cottage slide is judged as the pieces lay, and each room's pieces outlast a reload" {
  set_time_limit(120s)
  tab = open_game()
  store_deliveries(tab, ["landing", "nursery", "den", "hall", "attic"])
  expect tally(tab) == "★ 5/54"
  choose_room(tab, "Porch")
  take_hints(tab, 3)
  tab.click("Shove")
  wait(600ms)
  expect is_sliding(tab)
  send_back(tab, "minus balloon")
  expect tally(tab) == "★ 6/54" and tab.texts(css(".stars .won")) == ["Deliver it (won)"]
  tab.reload()
  expect in_basket(tab) == 1

  // It comes out at (660, 240).
  tab.click("Take out the minus balloon")
  drag_in_room(tab, (660.0, 240.0), (300.0, 200.0))
  tab.pointer_up()
  tab.reload()
  expect room_title(tab) == "The Porch" and has_balloon_at(tab, 300.0, 200.0)
  choose_room(tab, "Scullery")
  expect in_basket(tab) == 1
  choose_room(tab, "Porch")
  expect has_balloon_at(tab, 300.0, 200.0)
}

test "laying the pieces during a miss doesn't make it a delivery" {
  tab = open_room("Porch")
  set_aim(tab, Level.porch.blueprint().shove)
  tab.click("Shove")
  tab.click("Hint")
  wait(6s)
  expect in_basket(tab) == 0 and tally(tab) == "★ 0/54"
}

test "two tabs furnish the cottage together, and neither undoes the other's work" {
  set_time_limit(120s)
  (first, second) = (open_game(), open_game())
  choose_room(first, "Dairy")
  choose_room(second, "Snug")
  first.click("Take out the wool rug")
  second.click("Hint")
  choose_room(second, "Dairy")
  second.click("Take out the nylon rug")
  first.click("Take out the plus balloon")
  expect in_basket(first) == 0 and in_basket(second) == 0

  // The first tab is holding the piece that the second puts back.
  first.click("Hint")
  drag_in_room(first, (530.0, 390.0), (500.0, 300.0))
  send_back(second, "plus balloon")
  point_in_room(first, 480.0, 300.0)
  first.pointer_up()
  expect in_basket(first) == 1 and in_basket(second) == 1
  choose_room(first, "Snug")
  expect in_basket(first) == 0
}

test "saved pieces that are on the cat, or can't be read, are back in the basket" {
  tab = open_room("Porch")
  for (spot, count) in [(`{"x":450,"y":300}`, 0), (`{"x":450,"y":90}`, 1), (`{"x":0.5}`, 1)] {
    tab.store(:local, "baskets", `{"rooms":[{"level":"porch","spots":[` + spot + "]}]}")
    tab.reload()
    expect room_title(tab) == "The Porch" and in_basket(tab) == count
  }
}

test "a delivery without its doorknob wins nothing" {
  tab = open_room("Hall")
  play(tab, Shove { bearing: 85, strength: 45 })
  expect headline(tab) == "Mind the doorknob!" and tally(tab) == "★ 0/54"
  expect tab.texts(css("[data-standing=missed]")) == ["Zap the doorknob (missed)"]
}

test "muting outlasts a reload" {
  tab = open_game()
  expect tab.attribute("Mute", "aria-pressed") == "false"
  tab.click("Mute")
  tab.reload()
  expect tab.attribute("Mute", "aria-pressed") == "true"
}

test "clicking about at random breaks nothing" {
  set_time_limit(120s)
  tab = open_game()
  match each("house", "playroom", "cottage") {
    "playroom" => tab.click("Playroom")
    "cottage" => choose_room(tab, "Dairy")
    else => {}
  }

  tab.run_random_steps(60)
}

fn is_room_clear_of_the_words(tab: BrowserTab) -> Bool {
  board = tab.bounding_boxes(css(".stage, .readout"))
  words = tab.bounding_boxes(css(".brief, .goals, .tray, .outcome, .controls"))
  board.all(part => not words.any(other => part.overlaps(other)))
}

test "on half of a phone's screen, the room doesn't cover the words" {
  tab = open_game()
  tab.resize(412, 400)
  expect is_room_clear_of_the_words(tab)
}

test "in a window of any shape, the room is whole, of a size to play, and clear of the words" {
  set_time_limit(120s)
  tab = open_game()
  if each(false, true) { tab.click("Playroom") }
  for width in [320, 412, 544, 545, 568, 600, 740, 833, 1024, 1920] {
    for height in [320, 400, 513, 560, 740, 1080] {
      tab.resize(width, height)
      stage = tab.bounding_box(css(".stage"))
      (long, short) = (max(stage.width, stage.height), min(stage.width, stage.height))
      expect (long / short).is_near(1004.0 / 644.0, 0.01) and long >= 220.0
      expect is_room_clear_of_the_words(tab) and not tab.overflows_horizontally(css("html"))
    }
  }
}

test "on a phone that's held sideways, Next room lies inside its box, clear of the words" {
  set_time_limit(120s)
  tab = open_game()
  store_deliveries(tab, ["porch", "scullery", "pantry", "loft"])
  for (name, words) in [
    ("Dairy", "Delivered!"),
    ("Snug", "Home, sweet home!"),
    ("Landing", "Delivered!"),
  ] {
    choose_room(tab, name)
    play_the_hint(tab)
    for (width, height) in [(844, 390), (667, 375), (568, 320)] {
      tab.resize(width, height)
      expect headline(tab) == words and tab.is_visible("Next room")
      expect lies_inside(tab, ".next", ".outcome") and not tab.overflows_horizontally(css(".next"))
      expect not tab.overflows_horizontally(css(".outcome p"))
    }
  }
}

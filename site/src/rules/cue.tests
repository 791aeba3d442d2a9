import ../testing/rooms { test_room }
import ../testing/slides { slide_right }
import ./thing { Thing }

test "each unit is heard once, and then the spark and the cat" {
  things = [Thing(:wool, 240.0, 200.0).sized(80.0, 100.0), Thing(:cat, 500.0, 270.0)]
  trail = slide_right(things, 40)
  expect cues_in(test_room(things), trail) == [:gain(1), :gain(2), :zap(2), :meow]
}

test "a slipper that sticks to a balloon doesn't rattle" {
  things = [Thing(:wool, 300.0, 200.0), Thing(:minus, 600.0, 200.0)]
  expect cues_in(test_room(things), slide_right(things, 30)).count(it => it is :thud(_)) <= 4
}

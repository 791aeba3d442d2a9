import test_tabs { BrowserTab, TestColor, wait }
import ./paint/spacing { spots_for }
import ./rules/level { Level }
import ./rules/shove { Shove }
import ./rules/slide
import ./rules/vector { Vector }
import ./testing/canvas { color_in_room, drag_in_room, next_picture }
import ./testing/page { choose_room, open_sharp_game, play, set_aim, store_playroom }
import ./testing/reading { read_badge, read_bead }
import ./testing/rooms { builders_shove, design_in, gift, room_in }
import ./testing/slides { hint_in }

with test_tabs

fn at(x: F64, y: F64) -> Vector { Vector { x, y } }

test "the landing's trail counts from +1 to +8" {
  set_time_limit(120s)
  tab = open_sharp_game()
  play(tab, Shove { bearing: 76, strength: 50 })
  places = [
    at(341.3, 357.3),
    at(372.3, 349.6),
    at(405.8, 341.2),
    at(435.1, 333.9),
    at(466.7, 326.0),
    at(497.2, 318.4),
    at(529.7, 310.3),
    at(558.1, 303.2),
  ]

  expect places.map(place => read_bead(tab, place)).join(" ") == "+1 +2 +3 +4 +5 +6 +7 +8"
}

test "every charge reads as itself, on the trail and over the slipper" {
  set_time_limit(240s)
  (carpet, sign) = each(("wool", "+"), ("nylon", "−"))
  text = "90.45_110.100_896.400_{carpet}.300.100_{carpet}.410.100_bucket.700.200_cat.200.450"
  design = design_in(text)
  marks = slide.trail_of(design.layout.place, design.aim)
  tab = open_sharp_game(address: "/?room={text}")
  play(tab, design.aim)

  spark = marks.first_where(mark => mark.spark is not none) else panic("no spark")
  expect read_bead(tab, spark.at) == "0"
  ticks = List.filled_by(9, i => {
    marks.find_where(mark => mark.charge.abs() == i + 1) else panic("no such charge")
  })

  expected = List.filled_by(9, i => "{sign}{i + 1}")
  expect ticks.map(tick => read_bead(tab, marks[tick].at)) == expected
  for i, tick in ticks {
    tab.type("Replay", "{tick}")
    expect read_badge(tab, marks[tick].at) == expected[i]
  }
}

fn spots_in(level: Level, shove: Shove) -> List<Vector> {
  spots_for(level.room(), slide.trail_of(level.room(), shove))
}

// Whether a thin line leaves a disc on its way to a place.
fn is_tied(tab: BrowserTab, spot: Vector, home: Vector) -> Bool {
  way = (home - spot).with_length(1.0)
  (on, beside) = (spot + way * 20.0, spot + way * 20.0 + at(-way.y, way.x) * 4.0)
  color_in_room(tab, on.x, on.y).a == 255 and color_in_room(tab, beside.x, beside.y).a < 100
}

const there_and_back = Shove { bearing: 99, strength: 43 }

test "a trail that comes back along itself hides none of its numbers" {
  set_time_limit(120s)
  tab = open_sharp_game()
  choose_room(tab, "Library")
  play(tab, there_and_back)
  way_out = [at(213.6, 174.8), at(247.7, 180.2), at(277.5, 184.8), at(309.5, 189.6)]
  expect way_out.map(place => read_bead(tab, place)) == ["+1", "+2", "+3", "+4"]

  spots = spots_in(:library, there_and_back)
  expect spots[4..].map(spot => read_bead(tab, spot)) == ["+5", "+6", "+7", "+8", "+9"]
  expect every i, spot in spots { spots[..i].all(other => other.distance_to(spot) >= 26.0) }
  expect is_tied(tab, spots[8], at(214.1, 176.2))
}

test "a spark's 0 doesn't hide the last unit, and the trail doesn't cross the bolt's number" {
  set_time_limit(120s)
  shove = Shove { bearing: 125, strength: 38 }
  tab = open_sharp_game()
  choose_room(tab, "Laundry")
  play(tab, shove)
  (on_the_trail, on_the_bolt) = (at(390.6, 349.5), at(429.3, 371.1))
  expect [on_the_trail, on_the_bolt].map(place => read_bead(tab, place)) == ["−8", "−8"]

  spots = spots_in(:laundry, shove)
  expect spots.map(spot => read_bead(tab, spot)).join(" ") == "−1 −2 −3 −4 −5 −6 −7 −8 −8 0"
  expect is_tied(tab, spots[9], at(392.5, 350.8))
}

test "a number that stands aside stays put as the slide plays, is wound back and is left behind" {
  set_time_limit(120s)
  spots = spots_in(:library, there_and_back)
  (six, nine) = (spots[5], spots[8])
  tab = open_sharp_game()
  choose_room(tab, "Library")
  set_aim(tab, there_and_back)
  tab.click("Shove")

  // The +6 comes after 1.3 seconds, and the +9 after 2.1.
  wait(1600ms)
  expect read_bead(tab, six) == "+6"
  wait(4s)
  expect read_bead(tab, six) == "+6"
  tab.type("Replay", "10")
  expect read_bead(tab, six) == "+6" and read_bead(tab, nine) == "+9"
  tab.click("Strength down")
  expect color_in_room(tab, nine.x, nine.y + 9.0).a > 100
}

test "the playroom's numbers stand aside before the shove" {
  set_time_limit(120s)

  // This bounces off the chest, and comes back over the wool.
  text = "90.45_110.100_896.400_wool.300.100_chest.470.100_cat.200.450"
  design = design_in(text)
  spots = spots_for(design.layout.place, slide.trail_of(design.layout.place, design.aim))
  tab = open_sharp_game()
  store_playroom(tab, text)
  tab.click("Playroom")
  expect spots[8].y != 100.0 and read_bead(tab, spots[8]) == "+9"
}

test "a bolt's number can be read while the bolt flashes" {
  set_time_limit(120s)
  shove = Shove { bearing: 90, strength: 40 }
  marks = slide.trail_of(Level.landing.room(), shove)
  zap = marks.find_where(mark => mark.spark is not none) else panic("no spark")
  tab = open_sharp_game()
  play(tab, shove)
  tab.type("Replay", "{zap + 5}")
  toward_the_cat = (at(740.0, 490.0) - marks[zap].at).with_length(42.0)
  expect read_bead(tab, marks[zap].at + toward_the_cat) == "+8"
}

// Leaves the last trail on the floor, with the very same shove aimed along it.
fn aim_again(tab: BrowserTab) {
  tab.press("up")
  tab.press("down")
}

test "the last trail's numbers can be read on wool, through the arrow and the dots" {
  set_time_limit(120s)
  tab = open_sharp_game(address: "/?room={gift}")
  tab.click("Hint")
  play(tab, builders_shove)
  aim_again(tab)
  place = room_in(gift)
  spots = spots_for(place, slide.trail_of(place, builders_shove))
  expect spots[0].distance_to(at(210.0, 463.0)) < 2.0
    and spots[5].distance_to(at(370.0, 450.0)) < 2.0
  expect spots.map(spot => read_bead(tab, spot)).join(" ") == "+1 +2 +3 +4 +5 +6"
}

test "the last trail's numbers can be read on nylon and on a bolt" {
  set_time_limit(120s)
  shove = Shove { bearing: 112, strength: 48 }
  tab = open_sharp_game()
  choose_room(tab, "Laundry")
  play(tab, shove)
  aim_again(tab)
  expect spots_in(:laundry, shove).map(spot => read_bead(tab, spot)).join(" ")
    == "−1 −2 −3 −4 −5 −6 −7 −7 0"
}

// What's painted at points all over each number's disc.
fn faces_at(tab: BrowserTab, spots: [Vector]) -> List<TestColor> {
  picture = next_picture(tab)
  spots.flat_map(spot => List.filled_by(13, i => {
    picture.color_at(spot + Vector.at_angle(F64(i) * 2.4) * (F64(i).sqrt() * 3.0))
  }))
}

test "a number of the last trail looks as it did, whatever is aimed, pulled or selected over it" {
  set_time_limit(240s)
  level = each(Level.library, Level.snug, Level.dairy, Level.loft)
  tab = open_sharp_game()
  choose_room(tab, level.blueprint().title.replace("The ", ""))
  tab.click("Hint")
  play(tab, level.blueprint().shove)
  place = hint_in(level).basket.room()
  marks = slide.trail_of(place, level.blueprint().shove)

  // The slipper may cover a number, where it stops or where it starts.
  spots = spots_for(place, marks).filter(spot => {
    spot.distance_to(place.start) > 45.0 and spot.distance_to(marks[marks.size - 1].at) > 70.0
  })

  expect spots.size >= 4
  when_finished = faces_at(tab, spots)
  aim_again(tab)
  tab.press("n")
  expect faces_at(tab, spots) == when_finished
  set_aim(tab, level.blueprint().shove.nudged(2, 30))
  expect faces_at(tab, spots) == when_finished
  drag_in_room(tab, (place.start.x, place.start.y), (spots[2].x, spots[2].y))
  expect faces_at(tab, spots) == when_finished
}

test "the arrow's head shows on both sides of a row of numbers, and the line stays faded" {
  set_time_limit(120s)

  // The wool begins under the slipper, so there's a number every 32 along y = 100.
  tab = open_sharp_game(address: "/?room=90.45_110.100_896.400_wool.200.100_cat.200.450")
  play(tab, Shove { bearing: 90, strength: 45 })
  for strength in [10, 20, 30, 40, 50] {
    tab.type("Strength", "{strength}")
    barbs = 110.0 + 36.0 + F64(strength) * 1.1
    cream = TestColor { r: 255, g: 244, b: 220, a: 255 }
    expect [81.0, 119.0].all(y => color_in_room(tab, barbs, y) == cream)
  }

  expect 50 < color_in_room(tab, 600.0, 100.0).a < 220
}

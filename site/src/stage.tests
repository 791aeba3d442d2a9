import test_tabs { BrowserTab, TestColor, css, wait }
import ./rules/level { Level }
import ./rules/shove { Shove }
import ./rules/slide
import ./rules/vector { Vector }
import ./testing/canvas { Picture, color_in_room, next_picture }
import ./testing/page {
  choose_room, headline, is_sliding, open_game, open_room, open_sharp_game, play, set_aim,
  shown_charge,
}
import ./testing/rooms { cat_and_chest, design_in }

with test_tabs

const plus = TestColor { r: 255, g: 138, b: 107, a: 255 }
const minus = TestColor { r: 108, g: 197, b: 255, a: 255 }
const gold = TestColor { r: 255, g: 209, b: 102, a: 255 }
const empty = TestColor { r: 230, g: 220, b: 203, a: 255 }

// On the landing, this runs along y = 400 from x = 170 to 810. The wool is from 310 to 590, so the
// slipper has +1 at 342 and +8 from 566. That reaches the cat from 638.
const past_the_cat = Shove { bearing: 90, strength: 40 }

test "the wool is painted where it lies" {
  tab = open_game()
  on_rug = color_in_room(tab, 320.0, 400.0, layer: "#backdrop")
  off_rug = color_in_room(tab, 300.0, 400.0, layer: "#backdrop")
  expect on_rug.r > 130 and on_rug.g < 80 and off_rug.r < 130
}

test "the cottage has gray flagstones and thatch, where the house has brown boards and green walls" {
  tab = open_game()
  for (name, is_cottage) in [("Porch", true), ("Landing", false)] {
    choose_room(tab, name)
    floor = color_in_room(tab, 250.0, 110.0, layer: "#backdrop")
    wall = color_in_room(tab, 300.0, -18.0, layer: "#backdrop")
    expect (floor.g >= floor.r) == is_cottage and (wall.r > wall.g) == is_cottage
  }
}

test "the trail has the color of the charge at each point, and is wider for more" {
  tab = open_game()
  play(tab, past_the_cat)
  colors = [280.0, 359.0, 605.0, 720.0].map(x => color_in_room(tab, x, 400.0))
  expect colors == [empty, plus, plus, empty]
  expect color_in_room(tab, 605.0, 403.5) == plus
  expect color_in_room(tab, 359.0, 403.5) != plus
}

test "the trail doesn't run ahead of the slipper" {
  tab = open_game()
  set_aim(tab, past_the_cat)
  tab.click("Shove")
  wait(600ms)
  expect color_in_room(tab, 250.0, 400.0) == empty
  expect color_in_room(tab, 720.0, 400.0).a == 0
}

test "winding back shows the charge that the slipper had" {
  tab = open_game()
  expect tab.is_disabled("Replay")
  play(tab, past_the_cat)
  expect shown_charge(tab) == "0"

  // After three quarters of a second, it has gone 438 × 0.75 − 75 × 0.75², to x = 456.
  tab.type("Replay", "90")
  expect tab.value("Replay") == "90"
  expect shown_charge(tab) == "+4" and tab.count(css(".plus .lit")) == 4
  expect color_in_room(tab, 720.0, 400.0) == empty
}

test "the last try stays on the floor, faintly, while the next is aimed" {
  tab = open_game()
  play(tab, past_the_cat)
  tab.click("Direction down")
  ghost = color_in_room(tab, 605.0, 400.0)
  expect 50 < ghost.a < 220 and ghost.r > ghost.b + 50
  expect tab.is_disabled("Replay")
}

test "a second shove lays its own trail, in place of the first" {
  tab = open_game()
  play(tab, past_the_cat)
  play(tab, Shove { bearing: 90, strength: 18 })
  expect shown_charge(tab) == "+4" and color_in_room(tab, 605.0, 400.0).a == 0
}

// Whether the fur of a cat at this place stands out past its body.
fn is_bristling(tab: BrowserTab, x: F64, y: F64) -> Bool {
  List
    .filled_by(8, i => x - 10.0 + F64(i) * 3.0)
    .any(it => color_in_room(tab, it, y + 43.0).a == 255)
}

// Whether the golden eye of a bumped cat is open.
fn is_awake(tab: BrowserTab, x: F64, y: F64) -> Bool {
  color_in_room(tab, x - 21.0, y + 2.0) == gold
}

test "the cat's fur stands on end once it's zapped, and settles for the next try" {
  tab = open_game()
  expect not is_bristling(tab, 740.0, 490.0)
  play(tab, past_the_cat)
  expect is_bristling(tab, 740.0, 490.0)
  tab.click("Strength down")
  expect not is_bristling(tab, 740.0, 490.0)
}

test "a spark wakes only the cat that it jumped to" {
  tab = open_game(address: "/?room=90.30_110.100_896.100_wool.300.100_cat.500.200_cat.200.450")
  play(tab, Shove { bearing: 90, strength: 40 })
  expect is_bristling(tab, 500.0, 200.0) and not is_bristling(tab, 200.0, 450.0)
}

test "a cat that's hit along with a chest wakes and isn't spared, and that shove is no hint" {
  set_time_limit(120s)
  tab = open_game(address: "/?room={cat_and_chest}_cat.600.500")
  expect not tab.is_visible("Hint")
  play(tab, Shove { bearing: 281, strength: 93 })
  expect headline(tab) == "You bumped the cat!"
    and tab.texts(css(".goals li")).has("Spare the cat (missed)")
  expect is_awake(tab, 300.0, 300.0) and not is_awake(tab, 600.0, 500.0)
}

test "the ring round the slipper is as wide as a spark can reach" {
  tab = open_game()

  // This stops at x = 457 with +4, so the ring is 20 + 40 from its middle.
  play(tab, Shove { bearing: 90, strength: 18 })
  expect shown_charge(tab) == "+4"
  expect color_in_room(tab, 457.0, 456.0).a > 0 and color_in_room(tab, 457.0, 464.0).a == 0
}

test "a newcomer is shown where to stop, until their first shove" {
  tab = open_game()
  under_the_mat = List.filled_by(6, i => 770.0 + F64(i) * 5.0)
  expect under_the_mat.any(x => color_in_room(tab, x, 296.0).a == 255)
  play(tab, past_the_cat)
  tab.click("Strength down")
  expect under_the_mat.all(x => color_in_room(tab, x, 296.0).a == 0)
}

test "on nylon the trail turns blue, and the meter counts down" {
  // The nylon is from x = 190 to 410, which gives six units.
  tab = open_game(address: "/?room=90.30_110.100_896.100_nylon.300.100_cat.500.400")
  play(tab, Shove { bearing: 90, strength: 40 })
  expect color_in_room(tab, 500.0, 100.0) == minus
  expect shown_charge(tab) == "−6" and tab.count(css(".minus .lit")) == 6
}

// Whether each of a row of points, to either side of one in the room, is painted dark.
fn ink_across(tab: BrowserTab, at: Vector, offsets: [Int]) -> List<Bool> {
  offsets.map(offset => color_in_room(tab, at.x + F64(offset), at.y).r < 170)
}

test "a spark leaves a numbered bolt to its conductor, and a lone 0 on the trail" {
  tab = open_game()
  play(tab, past_the_cat)

  // The bolt runs from the slipper at (639, 400) to the cat's edge at (713, 466), with +8 on it.
  expect color_in_room(tab, 670.0, 436.0) == plus
  expect List.filled_by(25, i => 680.0 + F64(i)).any(x => color_in_room(tab, x, 447.0) == gold)

  marks = slide.trail_of(Level.landing.room(), past_the_cat)
  bead = marks.first_where(mark => mark.spark is not none)?.at else panic("no spark")
  expect ink_across(tab, bead, [-4, -3, -2]).has(true)
    and ink_across(tab, bead, [2, 3, 4]).has(true)
  expect not ink_across(tab, bead, [-8, -7, 7, 8]).has(true)
}

test "a unit that sparks away in the tick that brought it is still shown" {
  tab = open_room("Library")

  // This comes onto the nylon empty, and gets its first minus within reach of the cat.
  shove = Shove { bearing: 234, strength: 100 }
  marks = slide.trail_of(Level.library.room(), shove)
  expect marks.all(mark => mark.charge == 0)
  zap = marks.first_where(mark => mark.spark?.charge == -1) else panic("no spark")
  play(tab, shove)

  toward_the_cat = (Vector { x: 700.0, y: 350.0 } - zap.at).with_length(2.0)
  way = List.filled_by(25, i => zap.at + toward_the_cat * F64(i))
  expect way.any(point => color_in_room(tab, point.x, point.y) == minus)
}

test "the aiming dots have the color of the charge to come, and stop after 300" {
  set_time_limit(120s)
  (carpet, color) = each(("wool", "coral"), ("nylon", "blue"))

  // The carpet is from x = 190 to 410, which gives a unit near 222, 254 and so on.
  tab = open_sharp_game(address: "/?room=90.30_110.100_896.100_{carpet}.300.100_cat.500.400")
  set_aim(tab, Shove { bearing: 90, strength: 25 })
  picture = next_picture(tab)
  expect hues_along(picture, 197, 218) == ["cream"]
  expect hues_along(picture, 230, 330) == [color]
  expect hues_along(picture, 370, 405) == [color] and hues_along(picture, 418, 450) == []
}

// The hues, apart from ink, that are painted along y = 100.
fn hues_along(picture: Picture, from: Int, to: Int) -> List<Text> {
  var hues = List<Text>()
  for x in from..=to by 2 {
    seen = picture.color_at(Vector { x: F64(x), y: 100.0 })
    if seen.a == 0 or seen.g < 100 { continue }
    hue = if seen.r > seen.b + 50 {
      "coral"
    } else if seen.b > seen.r + 50 {
      "blue"
    } else {
      "cream"
    }

    if not hues.has(hue) { hues.push(hue) }
  }

  hues
}

test "a balloon wears the sign of its charge" {
  tab = open_game(address: "/?room=90.30_110.100_896.100_plus.300.400_minus.500.400_cat.700.400")

  // Only a plus has a stroke above its middle.
  expect color_in_room(tab, 300.0, 393.0).r < 60 and color_in_room(tab, 500.0, 393.0).b > 240
}

// How far along from `from` the strongest paint is, within one repeat of a band of dashes.
fn dash_along(picture: Picture, from: Vector, way: Vector) -> Int {
  opacities = List.filled_by(14, i => picture.color_at(from + way.with_length(F64(i))).a)
  List.filled_by(14, i => i).max_by(i => opacities[i]) else panic("no points")
}

test "the dashes flow away from a balloon that pushes, and toward one that pulls" {
  set_time_limit(120s)
  kind = each("plus", "minus")
  text = "90.40_110.100_896.100_wool.300.100_cat.800.500_{kind}.410.250"
  design = design_in(text)
  tab = open_game(address: "/?room={text}")
  play(tab, design.aim)
  tab.type("Replay", "90")
  tab.set_frame_rate(20)
  wait(500ms)

  // They move 3 in a twentieth of a second, and repeat every 14.
  balloon = Vector { x: 410.0, y: 250.0 }
  outward = slide.trail_of(design.layout.place, design.aim)[90].at - balloon
  from = balloon + outward.with_length(45.0)
  before = dash_along(Picture(tab), from, outward)
  wait(50ms)
  moved = (dash_along(Picture(tab), from, outward) - before).floor_mod(14)
  expect if kind == "plus" { 1 <= moved <= 5 } else { 9 <= moved <= 13 }
}

fn whole_room(tab: BrowserTab) -> List<TestColor> { Picture(tab).grid(0.0, 0.0, 33, 21, 30.0) }

// What's painted over the landing's cat.
fn snores(tab: BrowserTab) -> List<TestColor> { Picture(tab).grid(760.0, 434.0, 10, 12, 3.0) }

test "where less motion is asked for, a slide still plays, but there's no confetti or idling" {
  set_time_limit(240s)
  is_reduced = each(true, false)
  tab = open_game()
  tab.set_reduced_motion(is_reduced)
  set_aim(tab, Shove { bearing: 76, strength: 50 })
  tab.click("Shove")
  wait(1s)
  expect is_sliding(tab)
  wait(1600ms)
  expect headline(tab) == "Delivered!" and shown_charge(tab) == "+8"
  (room, cat) = (whole_room(tab), snores(tab))
  wait(700ms)
  expect (whole_room(tab) == room) == is_reduced and (snores(tab) == cat) == is_reduced

  // Nothing but confetti is painted this far above the mat.
  expect Picture(tab).grid(690.0, 50.0, 30, 12, 5.0).all(color => color.a == 0) == is_reduced
}

import ../testing/slides { hint_in, judge }
import ./shove { Shove }
import ./slide
import ./thing { Kind }
import ./verdict { Verdict, stars_for }

// The cottage's stars need pieces too, and are in cottage.tests.
table neat_shove(level: Level) -> Shove {
  :landing  => Shove { bearing: 73, strength: 52 }
  :nursery  => Shove { bearing: 99, strength: 81 }
  :den      => Shove { bearing: 62, strength: 51 }
  :sewing   => Shove { bearing: 127, strength: 74 }
  :hall     => Shove { bearing: 39, strength: 84 }
  :laundry  => Shove { bearing: 111, strength: 52 }
  :library  => Shove { bearing: 106, strength: 50 }
  :party    => Shove { bearing: 128, strength: 68 }
  :workshop => Shove { bearing: 114, strength: 48 }
  :guest    => Shove { bearing: 77, strength: 52 }
  :attic    => Shove { bearing: 151, strength: 57 }
  :bedroom  => Shove { bearing: 34, strength: 73 }
  else      => panic("not in the house")
}

table sock_shove(level: Level) -> Shove {
  :landing  => Shove { bearing: 46, strength: 75 }
  :nursery  => Shove { bearing: 57, strength: 62 }
  :den      => Shove { bearing: 57, strength: 52 }
  :sewing   => Shove { bearing: 127, strength: 94 }
  :hall     => Shove { bearing: 49, strength: 85 }
  :laundry  => Shove { bearing: 130, strength: 60 }
  :library  => Shove { bearing: 122, strength: 54 }
  :party    => Shove { bearing: 128, strength: 60 }
  :workshop => Shove { bearing: 146, strength: 67 }
  :guest    => Shove { bearing: 68, strength: 78 }
  :attic    => Shove { bearing: 156, strength: 60 }
  :bedroom  => Shove { bearing: 306, strength: 93 }
  else      => panic("not in the house")
}

fn hint_without(level: Level, kinds: [Kind]) -> Verdict {
  place = hint_in(level).basket.room()
  things = place.things.filter(it => not kinds.has(it.kind))
  judge(Room { ..place, things }, level.blueprint().shove)
}

test "each room's hint delivers the slipper, and so does a shove that's one step off" {
  hint = hint_in(each(Level.all))
  for turn in [i32(-1), 0, 1] {
    for harder in [i32(-1), 0, 1] {
      expect judge(hint.basket.room(), hint.shove.nudged(turn, harder)) == :delivered
    }
  }
}

test "every star can be won, but the hint doesn't give away the sock" {
  level = each(Building.house.levels())
  place = level.room()
  expect stars_for(place, slide.trail_of(place, neat_shove(level))).has(:neatness)
  expect stars_for(place, slide.trail_of(place, sock_shove(level))).has(:sock)
  expect not stars_for(place, slide.trail_of(place, level.blueprint().shove)).has(:sock)
}

test "each room has one cat, and a doorknob just if it asks for one" {
  place = each(Level.all).room()
  expect place.things.count(it => it.kind == :cat) == 1
  expect place.things.any(it => it.kind == :doorknob) == place.needs_doorknob
}

test "where there are balloons, the hint depends on them" {
  level = each(Level.all)
  if not hint_in(level).basket.room().things.any(it => it.kind.role is :balloon(_)) { return }
  expect hint_without(level, [:plus, :minus]) != :delivered
}

test "what a lesson says will save the slide really does" {
  expect hint_without(:laundry, [:bucket]) == :cat_zapped
  expect hint_without(:library, [:nylon]) == :cat_zapped
  expect hint_without(:attic, [:doorknob]) == :cat_zapped
  expect hint_without(:workshop, [:robot]) != :delivered
}

test "a slide in the house stops by itself, before time runs out" (level: Level, shove: Shove) {
  expect slide.trail_of(level.room(), shove).size < slide.most_ticks
}

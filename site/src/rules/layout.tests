fn moved(movable: Movable, x: F64, y: F64) -> Vector? {
  (try Layout.first().moving(movable, Vector { x, y })).bounds(movable).0
}

test "a piece stops at the walls, and can't be put on the slipper unless it's a rug" {
  expect moved(:thing(3), -50.0, 100.4) == Vector { x: 36.0, y: 100.0 }
  expect moved(:slipper, 480.0, 900.0) == Vector { x: 480.0, y: 580.0 }
  expect moved(:thing(3), 120.0, 470.0) is none and moved(:bed, 120.0, 470.0) is none
  expect moved(:slipper, 780.0, 470.0) is none
  expect moved(:thing(0), 120.0, 470.0) is not none
}

test "the slipper can't be put at a place that isn't a number" {
  expect moved(:slipper, 480.0, F64.nan()) is none and moved(:slipper, F64.nan(), 590.0) is none
}

test "a press picks up what's on top" {
  layout = Layout.first().moving(:thing(3), Vector { x: 600.0, y: 190.0 }) else panic("refused")
  points = [(110.0, 470.0), (600.0, 190.0), (510.0, 190.0), (786.0, 190.0), (480.0, 560.0)]
  expect points.map(((x, y)) => layout.movable_at(Vector { x, y }))
    == [some(:slipper), some(:thing(3)), some(:thing(2)), some(:bed), none]
}

test "a near miss picks up a solid thing, unless the press is on another" {
  things = [Thing(:cat, 300.0, 300.0), Thing(:plant, 370.0, 300.0)]
  layout = Layout.of(Vector { x: 50.0, y: 50.0 }, Thing(:bed, 896.0, 190.0), things)
  expect [255.0, 257.0, 335.0, 339.0].map(x => layout?.movable_at(Vector { x, y: 300.0 }))
    == [none, some(:thing(0)), some(:thing(0)), some(:thing(1))]
}

test "the last cat stays" {
  expect Layout.first().removing(3) is none
  expect Layout.first().adding(:cat)?.removing(3) is not none
}

test "a doorknob keeps to the nearest wall, and has to be zapped for as long as it's there" {
  layout = Layout.first().adding(:doorknob) else panic("refused")
  expect layout.place.needs_doorknob and layout.removing(5)?.place.needs_doorknob == false
  dragged = layout.moving(:thing(5), Vector { x: 800.0, y: 350.0 })
  expect dragged?.bounds(:thing(5)).0 == Vector { x: 942.0, y: 350.0 }
}

test "anything can be added until the room is full" (kinds: List<Kind>) {
  var layout = Layout.first()
  for kind in kinds + kinds {
    bigger = layout.adding(kind)
    expect (bigger is none) == (layout.place.things.size == 24)
    layout = bigger else return
  }
}

test "a doorknob can be added with the slipper by the wall, and the next goes somewhere else" {
  by_the_wall = Layout.first().moving(:slipper, Vector { x: 640.0, y: 580.0 })
  expect by_the_wall?.adding(:doorknob) is not none

  three = Layout.first().adding(:doorknob)?.adding(:doorknob)?.adding(:doorknob)
  expect three?.place.things[6].at != three?.place.things[7].at
}

test "wherever the slipper and the bed are, a new thing's middle is clear of everything solid" (
  slipper: (u8, u8),
  bed: (u8, u8),
) {
  (start, bed_at) = (point_for(slipper), point_for(bed))
  first = Layout.first().place.things
  roomy = Layout.of(start, Thing(:bed, bed_at.x, bed_at.y), first) else return
  for kind in Kind.all.filter(it => it != :bed) {
    var layout = roomy
    for _ in 0..3 {
      solids = [layout.place.bed] + layout.place.things.filter(it => it.is_solid())
      layout = layout.adding(kind) else panic("a {kind.label} was refused")
      added = layout.place.things[layout.place.things.size - 1]
      expect solids.all(it => not it.covers(added.at))
    }
  }
}

fn point_for(share: (u8, u8)) -> Vector {
  Vector { x: F64(share.0) / 255.0 * room.width, y: F64(share.1) / 255.0 * room.height }
}

fn with_marks(layout: Layout, indexes: [Size]) -> Layout? {
  var marked = layout
  for index in indexes { marked = try marked.toggling_mark(index) }
  marked
}

test "three rugs, balloons or buckets can be marked, but not a fourth, and never the cat" {
  expect with_marks(Layout.first(), [4, 0, 1])?.marked == [4, 0, 1]
  expect with_marks(Layout.first(), [4, 0, 1, 2]) is none
    and with_marks(Layout.first(), [3]) is none
  expect with_marks(Layout.first(), [4, 0, 1, 4, 2])?.marked == [0, 1, 2]
}

test "a marked rug lies over the others, even a newer one, and goes back when it's unmarked" {
  point = Vector { x: 290.0, y: 450.0 }
  covered = Layout.first().adding(:nylon)?.moving(:thing(5), point) else panic("refused")
  cases: List<(List<Size>, Size)> = [([0], 0), ([0, 0], 5), ([0, 5], 5), ([5, 0], 0)]
  for (indexes, top) in cases {
    layout = with_marks(covered, indexes) else panic("refused")
    expect layout.movable_at(point) == :thing(top)
    expect layout.place.carpet_at(point)?.name == layout.things[top].kind.name
  }

  newer = covered.toggling_mark(0)?.adding(:nylon)?.moving(:thing(6), point)
  expect newer?.place.carpet_at(point) == :wool
}

test "the marks stay with their things when another is removed" {
  layout = with_marks(Layout.first(), [4, 0, 1]) else panic("refused")
  expect layout.removing(2)?.marked == [3, 0, 1] and layout.removing(0)?.marked == [3, 0]
}

test "marked things count toward the 24" {
  var layout = with_marks(Layout.first(), [0, 1, 4]) else panic("refused")
  for _ in 0..19 { layout = layout.adding(:wool) else panic("refused") }
  expect layout.adding(:wool) is none and layout.marked == [0, 1, 4]
}
